#!/usr/bin/env python3
"""Moves a folder of 4,000 different 256x256 textures, and times the update with --borrow."""
import filecmp
import os
import random
import subprocess
import time
from pathlib import Path

COUNT = 4000
SIDE = 256


def texpatch(arguments):
    """Returns the lines that a command prints, and how long it takes."""
    start = time.monotonic()
    output = subprocess.check_output([os.environ["PROGRAM"], *arguments.split()], text=True)
    seconds = time.monotonic() - start
    print(f"{arguments.split()[0]}: {seconds:.2f} s")
    return output.splitlines(), seconds


# These are hard to tell apart. Half are noise, which even their own blocks fit badly, and the
# others share a background, and differ only in a part of one row.
rng = random.Random(0)
background = rng.randbytes(3 * SIDE * SIDE)
Path("art/old").mkdir(parents=True)
for n in range(COUNT):
    samples = bytearray(rng.randbytes(len(background)) if n % 2 else background)
    start = 3 * SIDE * rng.randrange(SIDE)
    samples[start : start + 192] = rng.randbytes(192)
    Path(f"art/old/{n:04}.ppm").write_bytes(f"P6 {SIDE} {SIDE} 255\n".encode() + samples)

_, encoding_time = texpatch("encode art -o v1")
os.rename("art/old", "art/new")
lines, borrowing_time = texpatch(
    "update art --old v1 -o v2 --patch patch --budget 100kB --floor 0 --borrow"
)
for n in range(COUNT):
    assert lines[n].startswith(f"new/{n:04}: from old/{n:04}; 4096 kept, 0 half, 0 fresh;"), lines[n]

# It takes about 8 times as long as encoding. Measuring every pair in full would take over 100.
assert borrowing_time < 25 * encoding_time

texpatch("apply v1 patch -o v1")
assert filecmp.cmp("v1", "v2", shallow=False)
