#!/usr/bin/env python3
"""Checks the working memory of the calls for mixed widths, as bench/mixed.stet measures it.

That program also compares each selection's values with those that were saved.
"""

from itertools import chain

from support.measuring import MB, built


def measure(call, grids, shape, requests=()):
    return bench.working_memory(call, grids, *shape, *chain(*requests))


def check_large_file():
    """Eight grids have 503 MB of values."""
    shape = (256, 256, 160)
    for call in ["write", "write_with", "read_with", "list"]:
        assert measure(call, 8, shape) < 7 * MB
    assert measure("select", 8, shape, [(6, 150, 152)]) < 7 * MB
    assert measure("select", 8, shape, [(grid, 159, 160) for grid in range(8)]) < 7 * MB

    # Each large list that these return may end in a huge page that's only partly used.
    assert measure("read", 8, shape) < 16 * MB
    assert measure("select", 8, shape, [(grid, 0, 160) for grid in range(8)]) < 16 * MB
    assert measure("select", 8, shape, [(0, z, z + 7) for z in range(60)]) < 16 * MB
    assert measure("select", 8, shape, [(0, 3, 8)] * 300) < 16 * MB


def check_other_width():
    """The first grid is 64-bit and is requested as singles, and the second the other way round."""
    shape = (256, 256, 160)
    for grids in [1, 2]:
        measure("write_widened", grids, shape)
        assert measure("convert", grids, shape, [(grids - 1, 150, 152)]) < 7 * MB
        assert measure("convert", grids, shape, [(grids - 1, 0, 160)]) < 9 * MB


def check_two_planes(grids, shape):
    """It takes two planes of the widest grid that's requested, whatever else the file has."""
    plane, last = shape[0] * shape[1], (shape[2] - 1, shape[2])
    measure("write_with", grids, shape)
    assert measure("select", grids, shape, [(1, *last)]) < 2 * 4 * plane + 8 * MB
    requests = [(grid, *last) for grid in reversed(range(grids))]
    assert measure("select", grids, shape, requests) < 2 * 8 * plane + 8 * MB


def check_many_grids(shape):
    """Apart from their header, 500 grids take no more to save or restore than ten do."""
    calls = ["write", "read_with"]
    few = [measure(call, 10, shape) for call in calls]
    for call, used in zip(calls, few):
        assert measure(call, 500, shape) < used + 1.5 * MB


with built("bench/mixed.stet") as bench:
    check_large_file()
    check_other_width()
    for shape in [(256, 512, 1), (1797, 52, 2), (4096, 32, 1), (8000, 16, 1)]:
        check_many_grids(shape)
    check_two_planes(4, (2000, 2000, 3))
    check_two_planes(40, (500, 500, 3))
    check_two_planes(2, (30, 20, 30_000))
    check_two_planes(4, (4096, 64, 10))
    check_two_planes(2, (3_000_000, 1, 4))
    check_two_planes(2, (1, 2000, 5000))
