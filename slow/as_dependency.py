#!/usr/bin/env python3
"""Adds the package to an empty program, and runs the README's examples there.

`stet add` proves the package for any caller's types and closures, which `stet prove` here doesn't.
"""

import pathlib
import subprocess
import sys
import tempfile

sys.path.insert(0, "test")
from support.examples import examples

package = pathlib.Path.cwd()

with tempfile.TemporaryDirectory() as folder:
    def run(*command):
        return subprocess.run(command, check=True, cwd=folder, stdout=subprocess.PIPE, text=True)

    run("stet", "new", ".", "tool", "empty")
    run("stet", "add", package, "volcano/magma")
    settings = pathlib.Path(folder, "package.stet")
    limits = settings.read_text().replace("  may run", "  may edit run.magma\n  may run")
    settings.write_text(limits)
    for program, output in examples():
        pathlib.Path(folder, "src/main.stet").write_text(program)
        run("stet", "build", "-o", "example")
        assert run("./example").stdout == output
