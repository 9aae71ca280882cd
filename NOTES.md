# Notes

## Open questions
There are none.

## Rules that must always hold
1. Applying the patch to the old build gives exactly the new build's bytes. The patch that's saved is, byte for byte, the one that was checked for this.
2. The patch file is never larger than the budget. With `--pad SIZE`, it ends with as few zero bytes as bring its size to a multiple of SIZE, and those count too.
3. No block ships below the quality floor if keeping it, replacing half or encoding afresh would reach it, even if its artwork hasn't changed. Any other block is busy. It ships only with `--allow-busy`, and with at most a quarter more squared error than its fresh encoding. Error is measured against the current artwork, however many releases a block has been kept for, and even if it's borrowed.
4. If the floor can't fit the budget, the command says so and writes nothing. It never says so when some choice among the candidates would fit.
5. The floor is paid for first, and the rest of the budget goes where error falls most, across all textures.
6. Nobody downloads a block that's no better than the one they have, except in a texture that's sent whole. There, each block is no worse than its fresh encoding.
7. No texture takes more of the patch by borrowing than it would if sent whole. So an update that succeeds without `--borrow` succeeds with it, on the same budget.
8. A damaged patch, or one for another build, never gives a player a wrong build.
9. A command writes only at the outputs that its command line names. Without `--replace`, `decode` never changes what an existing file holds.
10. No build or patch is made from artwork that has a link in it, unless the link is hidden.
11. No update removes a texture while the artwork has a skipped file with its name.
12. An update that's refused for a missing folder, or for an output that isn't a plain file, changes no file.
13. After updates that run at once with the same two outputs have all succeeded, the saved patch gives the saved build.

## Other rules
Artwork
- A texture's name is its picture's path in the artwork folder, less the extension, which may be in either case. Two pictures with one name are refused, and so is a folder with none.
- A picture file holds one picture and nothing after it. Just one byte of whitespace comes between its header and its samples, so a comment there is refused.
- A skipped file's name is its path less any last extension, compared exactly, so `wall` and `wall.png` have the name `wall`, but `Wall.png` and `wall.pam.bak` don't.
- If old textures have only skipped files, `update` names the first such file by path and exits 1. That holds with `--borrow` too, and comes before exit codes 3 and 4.
- The artwork folder itself may be a link, and a hard link counts as a plain file. Of several symbolic links, a refusal names just the first.

The budget and the report
- Even a patch that changes nothing takes about 71 bytes, and 2 more for each 16,384 blocks.
- The same inputs give the same bytes. Between upgrades of equal value, the earlier block wins.
- The closest lender is the one with the least total error against the new artwork, and a tie goes to the first name. It lends its blocks as they are in the old build, so it may serve several textures, and may itself be changed or removed.
- A texture borrows the blocks at the same x and y, and each is kept, half replaced or encoded afresh like any other. Blocks beyond the lender count as fresh in the report.
- A borrowing texture costs what it would if sent whole, less 16 bytes for each block that it's lent, plus 10 or 18 for each of those that's replaced, plus 2 to name the lender. Naming it takes 3 or 4 bytes if the old build has 128 to 16,383 textures, and up to 2 more for each 128 times as many.
- If a texture has a lender and is sent whole, each block is the best of its candidates, and the fresh one on a tie. Spare budget is shared out at 10 and 18 bytes a block, and what's freed when it causes a texture to be sent whole isn't spent again.
- With `--pad`, an update makes the same choices as it would without, on the budget rounded down to a multiple of SIZE. The report and a refusal still give the budget as it was asked for, and the budget that a refusal says it needs includes the padding. The build isn't padded.
- Reports round decibels down, and give a block's place as the x and y of its top left pixel.

Outputs
- Nothing may be written over an input or over the other output, except that `apply` may replace the old build. An output that's a link counts as the place that it leads to, even if nothing is there yet. `update` refuses such a clash before it looks at the floor, unless an output can't be looked up.
- `update` names an output and exits 1 if its folder is missing or can't be written, or if it's a folder, a pipe or a device, even `/dev/null`. Exit codes 3 and 4 come first.
- A build or a patch can't be written to a pipe or to standard output. `encode` and `apply` take `/dev/null`.
- An update waits for the lock on its patch's folder for as long as it takes, and says so after 10 s. If the patch is a link, that's the folder it leads to.
- If `update` is killed while saving, or the disk fails, it may leave the new build with no patch, or have emptied the patch that was there. Running it again finishes the job.
- Applying a patch to the build that it makes succeeds, and gives that build.

Decoding
- Without `--replace`, `decode` names the first file that's in its way, in the order of the textures' names. A file that has the right bytes already is no obstacle. `--replace` replaces any file, even original artwork, but never the build that it's decoding.
- `decode` follows no link in its output folder. A link, a folder or a pipe in a picture's place makes it exit 1, and so does a file in a folder's place. Without `--replace` it finds those before it writes any picture, and names whichever obstacle comes first.
- If a file appears in a picture's place while `decode` runs, or another `decode` is saving that picture, it may exit 1 with some pictures written.
- `decode` compares textures' names exactly. On a disk that ignores case, two that differ only in case share a picture's place, so it may stop at the second, or with `--replace` write it over the first.
