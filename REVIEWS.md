# Reviews

## 2027-01-08, of 90adfa8, after `--pad`
**No bug found.**

What I tried, on the built program:
- About 7,900 drawn releases, in series of four, with moved, copied and resized textures, and varying floors, budgets, `--borrow` and `--pad`. A separate Python reader checked each patch, its padding, each block's error, the source, the report and the decoded pictures. A refusal's budget was always the least that works. No cut or damaged patch gave a wrong build.
- `--pad` at and past its limits and in many spellings, extreme floors and budgets, and a patch padded by hand to 1 GiB.
- Odd picture headers, odd names (not UTF-8, control characters, 255 bytes, 300 folders deep), and builds whose names lead out of `decode`'s folder.
- Outputs that reach an input by a link, a hard link or /dev/fd, inputs from pipes, obstacles in `decode`'s way, and 150 updates run with a timer to kill them.
- Pictures of 1x4,000,000, 4,000,000x1 and 8192x8192, each updated in under 2 s, and up to 100,000 small textures.

### For the owner to decide
Each of these could hurt a user. README.md or NOTES.md names the first five. The commands use README.md's demo.

1. **Two updates at once can leave a patch beside a build that it doesn't give, and both exit 0.** With the same `-o` and `--patch`, and budgets of 12kB and 13kB, that happened in 12 of 200 tries. A team that ships the patch and keeps the build finds out at the next release, when players' `apply` refuses it.
2. **A mistyped `-o` empties the patch that was there.** `update … -o nodir/v2 --patch p` exits 1, and names only the missing folder. If `p` held a different patch, such as the last release's, it's now 0 bytes. A mistyped `--patch` saves the new build and leaves it with no patch.
3. **Damage in the old build goes unnoticed until players apply the patch.** With one byte of a block changed, `update` and `decode` exit 0. The intact build then refuses the patch.
4. **A texture that's saved in another format is removed from the game.** With `wall.pam` renamed to `wall.png`, `update` warns that it skipped the file, reports `wall: removed`, and exits 0.
5. **On a build that's patched already, `apply` accepts a damaged patch.** It exits 0 with `X` after the padding, or with only the patch's first 68 bytes, although the ticket calls any other byte there damage. The build is right, but trying a download this way says nothing about it.
6. **`--borrow` takes time by the square of the number of moved textures of one size, even if they're unchanged and all unalike.** Renaming a folder of 32x32 pictures took 1 s for 10,000, 15 s for 40,000 and 97 s for 100,000, against 2 s without `--borrow`. README.md only warns of textures that fit about equally well.
7. **If the report can't be written, as with `> /dev/full`, `update` exits 101,** which isn't among README.md's exit codes.
