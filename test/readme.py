#!/usr/bin/env python3
"""Runs the README's examples inside the package. slow/as_dependency.py runs them from outside."""

import pathlib
import subprocess
import tempfile

OUTPUTS = [
    "step 120: true\n",
    "temperature: 64 x 64 x 32, 64-bit\nmelt: 64 x 64 x 32, 32-bit\nstep 120: true\n",
    "saved as 64-bit\nsaved as 32-bit\nthe same: true\n",
]

blocks = pathlib.Path("README.md").read_text().split("```stet\n")[1:]
pathlib.Path("tmp").mkdir(exist_ok=True)
with tempfile.TemporaryDirectory(dir="tmp") as folder:
    for block, output in zip(blocks, OUTPUTS, strict=True):
        source = pathlib.Path(folder, "example.stet")
        source.write_text(block.split("```")[0].replace("volcano/magma", "magma"))
        subprocess.run(["stet", "build", source, "-o", f"{folder}/example"], check=True)
        assert subprocess.check_output(["./example"], cwd=folder, text=True) == output
