# Notes

## Open questions
- Is the lock worth `may edit anything` in package.stet? Stet has no narrower limit that allows a lock on the patch's folder. Locking the patch's own file would fit the old limits, but a kill could then leave an empty patch where there was none.
- Should `update` still take `/dev/null` as an output? It used to, and `encode` and `apply` do. The owner's rule refuses an output that's "a device", with no exception, so it's refused.

## Rules that must always hold
1. Applying the patch to the old build gives exactly the new build's bytes, whether or not it borrows or is padded.
2. The patch file, with its padding, is never larger than the budget.
3. No block ships below the quality floor if keeping it, replacing half or encoding afresh would reach it, even if its artwork hasn't changed. Any other block is busy, and ships only with `--allow-busy`. Error is measured against the current artwork, however many releases a block has been kept for, and even if it's borrowed.
4. If the floor can't fit the budget, the command says so and writes nothing. It never says so when some choice among the candidates would fit.
5. The floor is paid for first, and the rest of the budget goes where error falls most, across all textures. Nobody downloads a block that's no better than the one they have, except in a texture that's sent whole.
6. A damaged patch, or one for another build, never gives a player a wrong build.
7. A busy block has at most a quarter more squared error than its fresh encoding.
8. When no block is busy, `--allow-busy` changes nothing: not the build, the patch, the report or a refusal.
9. Without `--replace`, `decode` never changes what an existing file holds.
10. No build or patch is made from artwork that has a link in it, unless the link is hidden.
11. The saved patch is, byte for byte, the one that was checked.
12. No texture takes more of the patch by borrowing than it would if sent whole. So an update that succeeds without `--borrow` succeeds with it, on the same budget.
13. If a texture has a source and is sent whole, each of its blocks is no worse than its fresh encoding.
14. When no texture has a source, `--borrow` changes nothing: not the build, the patch, the report or a refusal.
15. A patch made with `--pad SIZE` ends with as few zero bytes as bring its size to a multiple of SIZE.
16. `--pad 1` changes nothing: not the build, the patch, the report or a refusal.
17. An update that's refused for a missing folder, or for an output that isn't a plain file, changes no file.
18. No update removes a texture while the artwork has a skipped file with its name.
19. After updates that run at once with the same two outputs have all succeeded, the saved patch gives the saved build.

## Other rules
- Error counts red, green, blue and alpha equally, even where a pixel is transparent, since games keep other data in alpha. A picture without alpha is opaque, and still counts as four channels. Pixels past a picture's edge don't count.
- A texture's name is its path in the artwork folder, less the extension. Two pictures with one name are refused, and so is a folder with none.
- A picture file holds one picture and nothing after it. Just one byte of whitespace comes between its header and its samples, so a comment there is refused.
- Hidden files and folders are ignored, and other files that aren't .ppm or .pam are skipped with a warning. A skipped file's name is its path less any last extension, compared exactly, so `wall` and `wall.png` have the name `wall`, but `Wall.png` and `wall.pam.bak` don't. A hard link counts as a plain file. Of several symbolic links, a refusal names just the first.
- Without `--borrow`, a texture reuses blocks only from an old one with the same name and size. Any other is sent whole, out of the budget. One that has no file in the artwork is removed, and the report says so, even if it's a source.
- With `--borrow`, any other gets at most one source, as it is in the old build: the texture with its name, or else the one of its size with the least total error against the new artwork, with ties going to the first name. A source may serve several textures, and may itself be changed or removed.
- A borrowing texture costs what it would if new, less 16 bytes for each block that has a source block, plus 10 or 18 for each of those that's replaced, plus 2 to name the source. Naming it takes 3 or 4 bytes if the old build has 128 to 16,383 textures, and up to 2 more for each 128 times as many.
- If that comes to as much as sending it whole, it's sent whole and reported as new. Each block is then the best of its candidates, and the fresh one on a tie. Spare budget is shared out at 10 and 18 bytes a block, and what's freed when it makes a texture whole isn't spent again.
- With `--pad`, an update makes the same choices as it would without, on the budget rounded down to a multiple of SIZE. The report and a refusal still give the budget as it was asked for, and the budget that a refusal says it needs includes the padding.
- Even a patch that changes nothing takes about 71 bytes, and 2 more for each 16,384 blocks.
- The same inputs give the same bytes. Between upgrades of equal value, the earlier block wins.
- Reports round decibels down, and give a block's place as the x and y of its top left pixel.
- Nothing may be written over an input or over the other output, except that `apply` may replace the old build. An output that's a link counts as the place that it leads to, even if nothing is there yet.
- Applying a patch to the build that it makes succeeds and changes nothing. Unless that's its old build too, only the patch's header is read, so damage after that isn't noticed, even in the padding.
- `decode` follows no link in its output folder. A link, a folder or a pipe in a picture's place makes it exit 1, and so does a file in a folder's place. Without `--replace` it finds those before it writes any picture, and names whichever obstacle comes first.
- If a file appears in a picture's place while `decode` runs, or another `decode` is saving that picture, it may exit 1 with some pictures written.
- `decode` compares textures' names exactly. On a disk that ignores case, two that differ only in case share a picture's place, so it may stop at the second, or with `--replace` write it over the first.
- A build or a patch can't be written to a pipe or to standard output.
- An output that clashes with an input, or with the other output, is refused before the floor is looked at.
- An update waits for the lock on its patch's folder for as long as it takes, and says so after 10 s. If the patch is a link, that's the folder it leads to.
- If `update` is killed while saving, or the disk fails, it may leave the new build with no patch, or have emptied the patch that was there. Running it again finishes the job.
