#!/usr/bin/env python3
"""Adds the package to an empty program, and runs the README's examples there.

`stet add` proves the package for any caller's types and closures, which `stet prove` here doesn't.
"""

import pathlib
import subprocess
import tempfile

package = pathlib.Path.cwd()
blocks = (package / "README.md").read_text().split("```stet\n")[1:]

with tempfile.TemporaryDirectory() as folder:
    def run(*command):
        return subprocess.run(command, check=True, cwd=folder, stdout=subprocess.PIPE, text=True)

    run("stet", "new", ".", "tool", "empty")
    run("stet", "add", package, "volcano/magma")
    settings = pathlib.Path(folder, "package.stet")
    limits = settings.read_text().replace("  may run", "  may edit run.magma\n  may run")
    settings.write_text(limits)
    listed = "temperature: 64 x 64 x 32, 64-bit\nmelt: 64 x 64 x 32, 32-bit\n"
    restarted = "saved as 64-bit\nsaved as 32-bit\nthe same: true\n"
    outputs = ["step 120: true\n", listed + "step 120: true\n", restarted]
    for block, output in zip(blocks, outputs, strict=True):
        pathlib.Path(folder, "src/main.stet").write_text(block.split("```")[0])
        run("stet", "build", "-o", "example")
        assert run("./example").stdout == output
