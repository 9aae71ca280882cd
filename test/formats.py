#!/usr/bin/env python3
"""Runs README.md's example, and checks its files with a second reader of each format."""
import hashlib
import io
import math
import os
import struct
import subprocess
import sys
from pathlib import Path

BUDGET = 12_000
FLOOR = 30
SIDE = 256
PAGE_BLOCKS = 16384


def texpatch(arguments):
    return subprocess.check_output([os.environ["PROGRAM"], *arguments.split()], text=True)


def block_offsets(build):
    """Returns where each texture's blocks are. Every varint in these files is one byte."""
    assert build[:4] == b"TXB1"
    offsets, at = {}, 5
    for _ in range(build[4]):
        name_end = at + 1 + build[at]
        name = build[at + 1 : name_end].decode()
        assert struct.unpack_from("<II", build, name_end) == (SIDE, SIDE)
        at = name_end + 8 + SIDE * SIDE
        offsets[name] = range(name_end + 8, at, 16)
    assert at == len(build)
    return offsets


def apply(old, patch):
    read = io.BytesIO(patch).read
    assert read(4) == b"TXP1" and read(32) == hashlib.sha256(old).digest()
    new_digest = read(32)
    assert read(3) == bytes([1, 2, 0])  # One entry reuses both textures.

    new = bytearray(old)
    offsets = [offset for texture in block_offsets(old).values() for offset in texture]
    for page in range(0, len(offsets), PAGE_BLOCKS):
        while tag := int.from_bytes(read(2), "little"):
            at = offsets[page + tag // 4]
            if tag & 1:
                new[at : at + 8] = read(8)
            if tag & 2:
                new[at + 8 : at + 16] = read(8)
    assert not read() and hashlib.sha256(new).digest() == new_digest
    return new


def block_psnr(block, position, pixels):
    top, left = (4 * n for n in divmod(position, SIDE // 4))
    error = 0
    for k in range(16):
        index = block[8 + k // 2] >> (k % 2 * 4) & 15
        for channel in range(4):
            shown = (block[channel] * (15 - index) + block[4 + channel] * index + 7) // 15
            error += (shown - pixels[((top + k // 4) * SIDE + left + k % 4) * 4 + channel]) ** 2
    return 10 * math.log10(64 * 255**2 / error) if error else math.inf


subprocess.check_call([sys.executable, Path(__file__).parent / "../demo/paint.py", "."])
texpatch("encode art1 -o v1")
report = texpatch(
    f"update art2 --old v1 -o v2 --patch patch --budget {BUDGET} --floor {FLOOR} --allow-busy"
)
old, new, patch = (Path(name).read_bytes() for name in ("v1", "v2", "patch"))
assert BUDGET - 10 < len(patch) <= BUDGET
assert apply(old, patch) == new

# Two sectors fit the budget, so a padded patch is what 8,192 bytes would buy, and then zeros.
spend = f"update art2 --old v1 -o v3 --floor {FLOOR} --allow-busy --budget"
texpatch(f"{spend} 8192 --patch plain")
assert texpatch(f"{spend} {BUDGET} --patch padded --pad 4KiB").endswith("8192 of 12000 bytes\n")
plain, padded = (Path(name).read_bytes() for name in ("plain", "padded"))
assert len(plain) < 8192 and padded == plain.ljust(8192, b"\0")
assert apply(old, plain) == Path("v3").read_bytes()

# The only blocks that are below the floor are those that the report owns up to.
lines = dict(line.split(": ") for line in report.splitlines())
for name, offsets in block_offsets(new).items():
    pixels = Path(f"art2/{name}.pam").read_bytes()[-4 * SIDE * SIDE :]
    psnrs = [block_psnr(new[at : at + 16], position, pixels) for position, at in enumerate(offsets)]
    below = sum(psnr < FLOOR for psnr in psnrs)
    assert lines[name].split("; ")[2:] == ([f"{below} below the floor"] if below else []), report
    assert f"worst block {math.floor(min(psnrs) * 10) / 10} dB" in lines[name], report

# The wall is moved, and the flame gets 16 more rows. Both patches are read here by hand.
Path("art1/env").mkdir()
os.rename("art1/wall.pam", "art1/env/wall.pam")
borrow = "update art1 --old v1 -o v2 --patch patch --floor 30 --borrow --budget"
assert texpatch(f"{borrow} 93").splitlines()[0] == (
    "env/wall: from wall; 4096 kept, 0 half, 0 fresh; 43.5 dB, worst block 35.8 dB at 100,208"
)
flame, wall = (old[blocks.start : blocks.stop] for blocks in block_offsets(old).values())
assert len(Path("patch").read_bytes()) == 93
moved = b"\x08env/wall" + struct.pack("<II", SIDE, SIDE)
assert Path("patch").read_bytes()[68:] == bytes([2, 2, 2, 1]) + moved + bytes([1, 0, 0, 0])
assert Path("v2").read_bytes().startswith(b"TXB1\x02" + moved + wall)

picture = Path("art1/flame.pam").read_bytes().replace(b"HEIGHT 256", b"HEIGHT 272")
Path("art1/flame.pam").write_bytes(picture + bytes([7]) * (4 * SIDE * 16))
assert "flame: from flame; 4096 kept, 0 half, 256 fresh;" in texpatch(f"{borrow} 4205")
grown = b"\x05flame" + struct.pack("<II", SIDE, SIDE + 16)
beyond = (bytes([7]) * 8 + bytes(8)) * 256
layout = bytes([2, 2, 2, 1]) + moved + bytes([1, 2, 0]) + grown + beyond
assert Path("patch").read_bytes()[68:] == layout + bytes(2)
assert Path("v2").read_bytes() == b"TXB1\x02" + moved + wall + grown + flame + beyond
