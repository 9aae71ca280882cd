#!/usr/bin/env python3
"""Runs each command on 4096x4096 textures, and prints its time. An argument sets how many."""
import filecmp
import math
import os
import random
import subprocess
import sys
import time
from pathlib import Path

SIDE = 4096
COUNT = int(sys.argv[1]) if len(sys.argv) > 1 else 2
BUDGET = COUNT * 1_000_000


def texpatch(arguments):
    start = time.monotonic()
    subprocess.check_output([os.environ["PROGRAM"], *arguments.split()])
    print(f"{arguments.split()[0]}: {time.monotonic() - start:.2f} s")


def save(path, strip, seed):
    """Saves a picture whose rows are cut from the strip, each a little further along."""
    rng = random.Random(seed)
    starts = (3 * (y + rng.randrange(32)) for y in range(SIDE))
    rows = b"".join(strip[start : start + 3 * SIDE] for start in starts)
    path.parent.mkdir(exist_ok=True)
    path.write_bytes(f"P6 {SIDE} {SIDE} 255\n".encode() + rows)


grain = random.Random(0)
strip = bytearray()
for x in range(3 * SIDE):
    speck = grain.randrange(24)
    strip.extend(int(110 + 90 * math.sin(x / n)) + speck + grain.randrange(4) for n in (90, 140, 230))

# Every block of the second release is brighter, so all of them compete for the budget.
brighter = bytes(sample + 3 for sample in strip)
for n in range(COUNT):
    save(Path(f"art1/{n}.ppm"), strip, n)
    save(Path(f"art2/{n}.ppm"), brighter, n)

texpatch("encode art1 -o v1")
texpatch(f"update art2 --old v1 -o v2 --patch patch --budget {BUDGET} --floor 28")
texpatch("apply v1 patch -o patched")
texpatch("decode patched -o seen")
texpatch("decode patched -o seen")  # This compares each picture with the one that was saved.
assert BUDGET - 10 < os.path.getsize("patch") <= BUDGET
assert filecmp.cmp("v2", "patched", shallow=False)

# A patch that adds every texture is about as large as the build, and has to be saved completely too.
Path("art0").mkdir(exist_ok=True)
Path("art0/dot.ppm").write_bytes(b"P6 1 1 255\nrgb")
texpatch("encode art0 -o v0")
texpatch(f"update art1 --old v0 -o v2 --patch patch --budget {COUNT * 20}MB --floor 28")
assert os.path.getsize("patch") > COUNT * SIDE * SIDE
texpatch("apply v0 patch -o patched")
assert filecmp.cmp("v2", "patched", shallow=False)

# With the largest sector, most of the last one is padding.
SECTOR = 16 * 2**20
texpatch(f"update art1 --old v0 -o v2 --patch patch --budget {COUNT * 40}MB --floor 28 --pad 16MiB")
assert os.path.getsize("patch") == (COUNT + 1) * SECTOR
texpatch("apply v0 patch -o patched")
assert filecmp.cmp("v2", "patched", shallow=False)

# Each texture is moved as well as brightened, so it has to borrow to fit the same budget.
Path("art3").mkdir()
os.rename("art2", "art3/moved")
texpatch(f"update art3 --old v1 -o v2 --patch patch --budget {BUDGET} --floor 28 --borrow")
texpatch("apply v1 patch -o patched")
assert BUDGET - 10 < os.path.getsize("patch") <= BUDGET
assert filecmp.cmp("v2", "patched", shallow=False)
