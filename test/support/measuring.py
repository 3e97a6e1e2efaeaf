"""Runs bench/memory.stet and bench/mixed.stet, for the scripts that check their memory."""

import contextlib
import os
import subprocess
import tempfile

MB = 1 << 20


class Bench:
    """A built benchmark, and the checkpoint that its calls save and read."""

    def __init__(self, folder):
        self.program, self.file = f"{folder}/bench", f"{folder}/checkpoint"

    def working_memory(self, call, *numbers):
        """Makes one call on four cores, and returns its working memory in bytes."""
        # A child's peak starts at its parent's, so a small shell stands between it and Python.
        shell = ["sh", "-c", '"$@"; exit $?', "sh"]
        command = [*shell, self.program, call, self.file, *map(str, numbers)]
        report = subprocess.check_output(command, env={**os.environ, "STET_CORES": "4"})
        used, ms = map(int, report.split())
        print(call, *numbers[:16], f"takes {used / MB:.1f} MB and {ms} ms", flush=True)
        return used


@contextlib.contextmanager
def built(source):
    with tempfile.TemporaryDirectory() as folder:
        bench = Bench(folder)
        subprocess.run(["stet", "build", source, "-o", bench.program], check=True)
        yield bench
