#!/usr/bin/env python3
"""Checks the working memory of each call, as bench/memory.stet measures it."""

import math
import os
import random

from support.measuring import MB, built

# A field is a period, and the start and the end of the noise in it. This fills the most buffers.
NOISE = (1, 0, 1)


def measure(call, shape, portion=0, field=NOISE, bits=64):
    return bench.working_memory(call, bits, *shape, portion, *field)


def check_refusals():
    """A grid of 4 GB that's cut or damaged costs at most four times its sound part."""
    shape, sound = (1024, 1024, 512), 400 * 16_384
    measure("write_cut", shape, sound)
    assert os.path.getsize(bench.file) == 910_044
    assert measure("read_cut", shape) < 4 * 8 * sound
    with open(bench.file, "ab") as damaged:
        damaged.write(bytes(MB))
    assert measure("read_cut", shape) < 4 * 8 * sound


def check_buffers(shape, buffers):
    """Every call stays within its buffers, and a plane more if the grid is passed in portions."""
    plane, grid = shape[0] * shape[1], math.prod(shape)
    assert measure("write", shape) < buffers

    # The list that these return ends in a huge page that's only partly used, and may start in one.
    for call in ["pack", "read", "unpack"]:
        assert measure(call, shape) < buffers + 3 * MB

    for call in ["write_with", "read_with"]:
        assert measure(call, shape, grid) < buffers
        for portion in [4096, plane, 3 * plane + 1]:
            assert measure(call, shape, portion) < buffers + 8 * plane


def between(low, high):
    """Draws a number, with each order of magnitude as likely as another."""
    return round(low * (high / low) ** draws.random())


def check_drawn_grids():
    """A call's memory doesn't depend on the grid's size, its width of value, or what's in it."""
    for _ in range(25):
        nx, ny = between(30, 1000), between(30, 1000)
        shape = (nx, ny, between(2_000_000, 20_000_000) // (nx * ny))
        period = between(100_000, math.prod(shape))
        field = (period, *sorted(draws.sample(range(period), 2)))
        bits = draws.choice([32, 64])
        assert measure("write", shape, field=field, bits=bits) < 5 * MB
        for call in ["pack", "read", "unpack"]:
            assert measure(call, shape, field=field, bits=bits) < 9 * MB


def check_drawn_rows():
    """Nor does it depend much on the length of a row, whether or not the cores share those."""
    for _ in range(15):
        nx, ny = between(1000, 40_000), between(2, 100)
        shape = (nx, ny, 2 + 5_000_000 // (nx * ny))
        assert measure("write", shape) < 6 * MB
        assert measure("read", shape) < 9 * MB


def check_deep_noise():
    """A plane at a time or just the last, 1,400 planes of long rows take no more than 256 do."""
    used = {}
    for depth in [256, 1400]:
        shape = (4096, 32, depth)
        measure("write", shape)
        used[depth] = measure("read_with", shape, 4096 * 32), measure("select", shape)

    assert used[1400][0] < 9_000_000 and used[1400][1] < 10_000_000
    assert all(deep < shallow + MB for shallow, deep in zip(used[256], used[1400]))


def check_drawn_depths():
    """Whatever its planes, a grid that's twenty times as deep takes no more to save or restore."""
    # The allocator treats each size of row in its own way, so one is drawn from every doubling.
    for power in range(7, 15):
        nx = between(1 << power, 2 << power)
        ny = between(100_000, 300_000) // nx
        bits, depth = draws.choice([32, 64]), 3_000_000 // (nx * ny)
        calls = ["write_with", "read_with", "select"]
        shallow = [measure(call, (nx, ny, depth), nx * ny, bits=bits) for call in calls]
        for call, used in zip(calls, shallow):
            assert measure(call, (nx, ny, 20 * depth), nx * ny, bits=bits) < used + MB


draws = random.Random(1)
with built("bench/memory.stet") as bench:
    check_refusals()
    check_drawn_grids()
    check_drawn_rows()
    check_drawn_depths()
    check_deep_noise()

    # Each has some twenty million values, so memory that's kept for each block would show too.
    check_buffers((256, 256, 300), 4.5 * MB)
    check_buffers((30, 20, 30_000), 4.5 * MB)
    check_buffers((1000, 1000, 20), 6 * MB)  # The reader's batches are largest from here on.
    check_buffers((4096, 64, 70), 9 * MB)  # These are the longest rows that each core copies.

    # A dike of magma runs through the middle of each plane, and the rock around it is uniform.
    assert measure("pack", (1000, 1000, 20), field=(1_000_000, 450_000, 550_000)) < 9 * MB

    # The rooms that this grid outgrows are small enough for the allocator to keep them.
    check_buffers((272, 272, 200), 4.5 * MB)

    # Each core that writes has a copy of these rows, which are nearly a block long.
    check_buffers((16_000, 10, 125), 6 * MB)
