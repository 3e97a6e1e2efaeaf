#!/usr/bin/env python3
"""Adds the package to an empty program, and runs the README's example there.

`stet add` proves the package for any caller's types and closures, which `stet prove` here doesn't.
"""

import pathlib
import subprocess
import tempfile

package = pathlib.Path.cwd()
example = (package / "README.md").read_text().split("```stet\n")[1].split("```")[0]

with tempfile.TemporaryDirectory() as folder:
    def run(*command):
        return subprocess.run(command, check=True, cwd=folder, stdout=subprocess.PIPE, text=True)

    run("stet", "new", ".", "tool", "empty")
    run("stet", "add", package, "volcano/magma")
    pathlib.Path(folder, "src/main.stet").write_text(example)
    settings = pathlib.Path(folder, "package.stet")
    limits = settings.read_text().replace("  may run", "  may edit run.magma\n  may run")
    settings.write_text(limits)
    run("stet", "build", "-o", "example")
    assert run("./example").stdout == "step 120: true\n"
