"""Paints two releases of sample artwork, in FOLDER/art1 and FOLDER/art2.

usage: python3 paint.py FOLDER

The second release is lit a little more warmly, which touches nearly every block, and has a target
painted on its wall, which is the change that matters.
"""
import math
import random
import sys
from pathlib import Path

SIDE = 256


def wall(x, y, is_second):
    row = y // 21
    column, across = divmod(x + row % 2 * 25, 51)
    if y % 21 < 3 or across < 3:
        color = (150, 145, 135)
    else:
        shade = (row * 7 + column * 13) % 5 * 8
        color = (135 + shade, 62 + shade // 2, 48)

    distance = math.hypot(x - 160, y - 110)
    if is_second and distance < 45:
        paint = (240, 235, 220) if distance // 9 % 2 else (30, 70, 170)
        color = [0.2 * under + 0.8 * over for under, over in zip(color, paint)]
    return color, 255


def flame(x, y, _is_second):
    sway = 14 * math.sin(y / 19) * (1 - y / SIDE)
    heat = max(0, 1 - math.hypot((x - 128 + sway) / (12 + y / 3), (y - 150) / 100))
    return (235, 60 + 175 * heat, 20 + 200 * heat**3), min(255, int(700 * heat))


def save(path, painter, is_second):
    grain = random.Random(1)
    light = (1.02, 1.0, 0.98) if is_second else (1, 1, 1)
    samples = bytearray()
    for y in range(SIDE):
        for x in range(SIDE):
            color, alpha = painter(x, y, is_second)
            speck = grain.uniform(-9, 9)
            samples.extend(round((value + speck) * gain) for value, gain in zip(color, light))
            samples.append(alpha)

    header = f"P7\nWIDTH {SIDE}\nHEIGHT {SIDE}\nDEPTH 4\nMAXVAL 255\nTUPLTYPE RGB_ALPHA\nENDHDR\n"
    path.parent.mkdir(parents=True, exist_ok=True)
    path.write_bytes(header.encode() + samples)


if len(sys.argv) != 2:
    sys.exit(__doc__)
for release in (1, 2):
    for painter in (wall, flame):
        save(Path(sys.argv[1], f"art{release}", f"{painter.__name__}.pam"), painter, release == 2)
