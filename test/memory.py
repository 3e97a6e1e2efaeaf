#!/usr/bin/env python3
"""Checks the working memory of each call, as bench/memory.stet measures it."""

import os
import subprocess
import tempfile

MB = 1 << 20


def working_memory(call, shape, portion=0):
    # A child's peak starts at its parent's, so a small shell stands between it and Python.
    command = ["sh", "-c", '"$@"; exit $?', "sh", program, call, *map(str, [*shape, portion]), file]
    used = int(subprocess.run(command, check=True, stdout=subprocess.PIPE).stdout)
    print(call, shape, portion, f"{used / MB:.1f} MB", flush=True)
    return used


def check_refusals():
    """A grid of 4 GB that's cut or damaged costs at most four times its sound part."""
    shape, sound = (1024, 1024, 512), 400 * 16_384
    working_memory("write_cut", shape, sound)
    assert os.path.getsize(file) == 910_044
    assert working_memory("read_cut", shape) < 4 * 8 * sound
    with open(file, "ab") as damaged:
        damaged.write(bytes(MB))
    assert working_memory("read_cut", shape) < 4 * 8 * sound


with tempfile.TemporaryDirectory() as folder:
    program, file = f"{folder}/memory", f"{folder}/checkpoint"
    subprocess.run(["stet", "build", "bench/memory.stet", "-o", program], check=True)
    check_refusals()
