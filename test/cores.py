#!/usr/bin/env python3
"""Runs bench/load.stet on one core and on all, since `stet test` runs parallel loops in order.

It runs it without AVX-512 too, as most machines would. The load checks that its values come back.
This also checks that all the runs leave the same bytes.
"""

import filecmp
import os
import subprocess
import tempfile

with tempfile.TemporaryDirectory() as folder:
    load = f"{folder}/load"
    subprocess.run(["stet", "build", "bench/load.stet", "-o", load], check=True)
    subprocess.run([load, f"{folder}/one"], check=True, env={**os.environ, "STET_CORES": "1"})
    subprocess.run([load, f"{folder}/all"], check=True)
    assert filecmp.cmp(f"{folder}/one", f"{folder}/all", shallow=False), "the bytes differ"

    subprocess.run(["stet", "build", "bench/load.stet", "--no-avx512", "-o", load], check=True)
    subprocess.run([load, f"{folder}/narrow"], check=True)
    assert filecmp.cmp(f"{folder}/narrow", f"{folder}/all", shallow=False), "the bytes differ"
