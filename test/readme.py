#!/usr/bin/env python3
"""Runs the README's examples inside the package. slow/as_dependency.py runs them from outside."""

import pathlib
import subprocess
import tempfile

from support.examples import examples

pathlib.Path("tmp").mkdir(exist_ok=True)
with tempfile.TemporaryDirectory(dir="tmp") as folder:
    for program, output in examples():
        source = pathlib.Path(folder, "example.stet")
        source.write_text(program.replace("volcano/magma", "magma"))
        subprocess.run(["stet", "build", source, "-o", f"{folder}/example"], check=True)
        assert subprocess.check_output(["./example"], cwd=folder, text=True) == output
