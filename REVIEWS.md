# Reviews

The owner has decided points 1 to 15. Points 1, 2, 4, 13 and 14 are mended, and the rest stand, with their limits in README.md.

## 2027-01-08, of 90adfa8, after `--pad`
**No bug found.**

What I tried, on the built program:
- About 7,900 drawn releases, in series of four, with moved, copied and resized textures, and varying floors, budgets, `--borrow` and `--pad`. A separate Python reader checked each patch, its padding, each block's error, the source, the report and the decoded pictures. A refusal's budget was always the least that works. No cut or damaged patch gave a wrong build.
- `--pad` at and past its limits and in many spellings, extreme floors and budgets, and a patch padded by hand to 1 GiB.
- Odd picture headers, odd names (not UTF-8, control characters, 255 bytes, 300 folders deep), and builds whose names lead out of `decode`'s folder.
- Outputs that reach an input by a link, a hard link or /dev/fd, inputs from pipes, obstacles in `decode`'s way, and 150 updates run with a timer to kill them.
- Pictures of 1x4,000,000, 4,000,000x1 and 8192x8192, each updated in under 2 s, and up to 100,000 small textures.

### For the owner to decide
Each of these could hurt a user. README.md or NOTES.md names the first five. The commands use README.md's demo.

1. **Two updates at once can leave a patch beside a build that it doesn't give, and both exit 0.** With the same `-o` and `--patch`, and budgets of 12kB and 13kB, that happened in 12 of 200 tries. A team that ships the patch and keeps the build finds out at the next release, when players' `apply` refuses it.
2. **A mistyped `-o` empties the patch that was there.** `update … -o nodir/v2 --patch p` exits 1, and names only the missing folder. If `p` held a different patch, such as the last release's, it's now 0 bytes. A mistyped `--patch` saves the new build and leaves it with no patch.
3. **Damage in the old build goes unnoticed until players apply the patch.** With one byte of a block changed, `update` and `decode` exit 0. The intact build then refuses the patch.
4. **A texture that's saved in another format is removed from the game.** With `wall.pam` renamed to `wall.png`, `update` warns that it skipped the file, reports `wall: removed`, and exits 0.
5. **On a build that's patched already, `apply` accepts a damaged patch.** It exits 0 with `X` after the padding, or with only the patch's first 68 bytes, although the ticket calls any other byte there damage. The build is right, but trying a download this way says nothing about it.
6. **`--borrow` takes time by the square of the number of moved textures of one size, even if they're unchanged and all unalike.** Renaming a folder of 32x32 pictures took 1 s for 10,000, 15 s for 40,000 and 97 s for 100,000, against 2 s without `--borrow`. README.md only warns of textures that fit about equally well.
7. **If the report can't be written, as with `> /dev/full`, `update` exits 101,** which isn't among README.md's exit codes.

## 2027-01-08, of c9e115e, where the last review didn't look
**No bug found.**

What I tried, on a release build:
- 6,230 runs of the four commands, each with one system call made to fail, or with SIGTERM or SIGINT sent at it. None left a partial file, or a patch beside a build that it doesn't give. The only surprises were points 7 and 8.
- 1,000 drawn updates against the programs from before `--borrow` and before `--pad`. Builds, patches, reports and refusals were the same, byte for byte, and the older `apply`s refused what README.md says they do. One core gave the same bytes as four, and so did valgrind's processor on the demo.
- 1,000 releases in a row of slowly drifting artwork, renamed every seventh, on the least budget or just over it, with a player who only applied patches. No block fell below the floor, and opaque pixels stayed opaque.
- 120,000 tiles made from known blocks. Flat and two-color ones came back exactly, and the rest at 35 dB or better.
- The demo on 76 rising budgets, where total error never rose, and with a moved texture, where `--borrow` lowered it on each of five budgets.
- A 4.8 GB picture, a 2.2 GB build and a 100 MB patch, each in under a minute.
- Artwork that changes during a run, a pipe named like a picture, decoding into the artwork, one artwork folder inside another, and repeated options.

### For the owner to decide
README.md or NOTES.md names the rules behind 8 to 12.

8. **A picture that's missing for a moment is removed from the game.** While another program kept deleting and rewriting one of 1,000 pictures, as a checkout does, 4 of 300 updates exited 0 without it. The only sign is a `removed` line in the report. Giving a subfolder in place of the artwork folder also removes textures and exits 0, and no option says whether removals are expected.
9. **Colors under transparent pixels can spoil the visible ones.** In a block with four opaque pixels of 200,150,100, and pure red, green and blue under the other twelve, the first opaque pixel decodes as 229,92,35 with an alpha of 133. `encode` has no floor, so it reports 9.5 dB and exits 0.
10. **The floor is 1.25 dB lower for RGB artwork than PSNR over three channels would make it,** since the alpha that it lacks counts as a perfect fourth. A gray block that goes from 100 to 109 is at 29.0 dB over RGB, and is kept under `--floor 30`, as 30.2 dB. Only NOTES.md says that such a picture counts as four channels.
11. **Exit code 4 can refuse a block that the format holds exactly.** A 4x4 picture of the grays 0, 119 and 238 is exact with black, white and the indexes 0, 7 and 14. The encoder reaches 37.8 dB, so `--floor 40` says that it can't be reached "on any budget".
12. **Two textures that swap names cost most of a download, even with `--borrow`.** Swapping the demo's `wall` and `flame` needs 95,145 bytes at `--floor 30`, of a 131 kB build that already has every block.
13. **`--pad 4K` and `--pad 4KB` pad to 4,000 bytes, not 4,096,** with no warning, so a store would refuse the patch. That follows the ticket, since the other sizes are decimal too.
14. **An option that's given twice silently takes its last value.** `--floor 30 … --floor 3` exits 0 with a floor of 3, which the report doesn't print.
15. **Memory isn't bounded by the size of the change.** An update of unchanged artwork took 7 GB for a 1.1 GB build, and 15 GB for a 2.2 GB one. README.md only gives a figure for an update in which every block has changed.
