#!/usr/bin/env python3
"""Runs twenty million values through the built benchmark, and checks time, memory and size."""

import os
import subprocess
import tempfile

MAX_CPU_SECONDS = 6  # For packing and unpacking together.
BARE_PROGRAM_BYTES = 4 << 20
MAX_PERCENT = {"smooth64": 60, "smooth32": 25, "noise64": 100.2, "noise32": 100.2}


def run(bench, field, shape, *mode):
    """Checks one round trip, and returns its peak memory in bytes."""
    process = subprocess.Popen([bench, field, *map(str, shape), *mode], stdout=subprocess.PIPE)
    report = process.stdout.read().decode().strip()
    _, status, usage = os.wait4(process.pid, 0)
    print(field, shape, mode[0], report, f"{usage.ru_maxrss // 1024} MB", flush=True)
    assert status == 0, "the values didn't come back"
    assert usage.ru_utime < MAX_CPU_SECONDS, "too slow"
    assert float(report.split("%")[0]) < MAX_PERCENT[field], "too large"
    return usage.ru_maxrss * 1024


with tempfile.TemporaryDirectory() as folder:
    bench = f"{folder}/bench"
    subprocess.run(["stet", "build", "bench/main.stet", "-o", bench], check=True)

    for field in MAX_PERCENT:
        run(bench, field, (272, 272, 272), "whole")

    for shape in [(2, 2, 5_000_000), (1, 1, 20_000_000), (20_000_000, 1, 1)]:
        run(bench, "smooth64", shape, "whole")

    # A child's peak is never less than Python's own, so these planes are large enough to show.
    for field, value_bytes in [("smooth64", 8), ("smooth32", 4), ("noise64", 8), ("noise32", 4)]:
        peak = run(bench, field, (2000, 2000, 5), "stream", f"{folder}/checkpoint")
        assert peak < 2 * 2000 * 2000 * value_bytes + BARE_PROGRAM_BYTES, "over two planes"
