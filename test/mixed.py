#!/usr/bin/env python3
"""Checks the working memory of the calls for mixed widths, as bench/mixed.stet measures it.

That program also compares each selection's values with those that were saved.
"""

import os
import subprocess
import tempfile

MB = 1 << 20


def working_memory(call, grids, shape, requests=()):
    # A child's peak starts at its parent's, so a small shell stands between it and Python.
    numbers = map(str, [grids, *shape, *(number for request in requests for number in request)])
    command = ["sh", "-c", '"$@"; exit $?', "sh", program, call, file, *numbers]
    used, ms = map(int, subprocess.run(command, check=True, stdout=subprocess.PIPE).stdout.split())
    print(call, grids, shape, requests[:4], f"{used / MB:.1f} MB, {ms} ms", flush=True)
    return used


def check_large_file():
    """Eight grids have 503 MB of values."""
    shape = (256, 256, 160)
    for call in ["write", "write_with", "read_with", "list"]:
        assert working_memory(call, 8, shape) < 7 * MB
    assert working_memory("select", 8, shape, [(6, 150, 152)]) < 7 * MB
    assert working_memory("select", 8, shape, [(grid, 159, 160) for grid in range(8)]) < 7 * MB

    # Each large list that these return may end in a huge page that's only partly used.
    assert working_memory("read", 8, shape) < 16 * MB
    assert working_memory("select", 8, shape, [(grid, 0, 160) for grid in range(8)]) < 16 * MB
    assert working_memory("select", 8, shape, [(0, z, z + 7) for z in range(60)]) < 16 * MB
    assert working_memory("select", 8, shape, [(0, 3, 8)] * 300) < 16 * MB


def check_other_width():
    """The first grid is 64-bit and is requested as singles, and the second the other way round."""
    shape = (256, 256, 160)
    for grids in [1, 2]:
        working_memory("write_widened", grids, shape)
        assert working_memory("convert", grids, shape, [(grids - 1, 150, 152)]) < 7 * MB
        assert working_memory("convert", grids, shape, [(grids - 1, 0, 160)]) < 9 * MB


def check_two_planes(grids, shape):
    """It takes two planes of the widest grid that's requested, whatever else the file has."""
    plane, last = shape[0] * shape[1], (shape[2] - 1, shape[2])
    working_memory("write_with", grids, shape)
    assert working_memory("select", grids, shape, [(1, *last)]) < 2 * 4 * plane + 8 * MB
    requests = [(grid, *last) for grid in reversed(range(grids))]
    assert working_memory("select", grids, shape, requests) < 2 * 8 * plane + 8 * MB


def check_many_grids(shape):
    """Apart from their header, 500 grids take no more to save or restore than ten do."""
    calls = ["write", "read_with"]
    few = [working_memory(call, 10, shape) for call in calls]
    for call, used in zip(calls, few):
        assert working_memory(call, 500, shape) < used + 1.5 * MB


os.environ["STET_CORES"] = "4"
with tempfile.TemporaryDirectory() as folder:
    program, file = f"{folder}/mixed", f"{folder}/checkpoint"
    subprocess.run(["stet", "build", "bench/mixed.stet", "-o", program], check=True)
    check_large_file()
    check_other_width()
    for shape in [(256, 512, 1), (1797, 52, 2), (4096, 32, 1), (8000, 16, 1)]:
        check_many_grids(shape)
    check_two_planes(4, (2000, 2000, 3))
    check_two_planes(40, (500, 500, 3))
    check_two_planes(2, (30, 20, 30_000))
    check_two_planes(4, (4096, 64, 10))
    check_two_planes(2, (3_000_000, 1, 4))
    check_two_planes(2, (1, 2000, 5000))
