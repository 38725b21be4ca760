# Notes

## Rules that must always hold
1. A copy never reads outside the image that its pass starts from, or outside the window around the byte that's being written.
2. An operation that's encoded and then decoded is the same operation.
3. No chunk is larger than the chunk size. Each one reaches the patch file only after the applier has taken it, and the applier's output so far in that pass matches the image that the pass is to write.
4. After the whole patch is applied to the old image, the flash begins with exactly the new image, and then its fill of 0xFF, if it has one. A device never passes any other image, such as one from between passes.
5. If a unit's last page is clear after its image, it's still so after any series of updates made with its page size.
6. No pass writes beyond the larger of the old and new images, and a patch of one pass doesn't write beyond the new one. A fill counts as part of the new image.
7. A patch has no more passes than `--passes` allows, and has several only if it's then smaller than with one.
8. A device writes nothing for a patch that isn't meant for it, whatever checksums its image has inside it, or unless it has room for every pass.
9. A device refuses a chunk that's damaged or out of order. Unless the flash fails, a chunk that's refused changes nothing and may be sent again, in the header too.
10. No run changes either image, or leaves part of a patch in the patch file. When the applier fails, dies or can't start, the exit code is 3, and the earlier patch stays. If it's the applier's helper process that's killed, it's enough that only 0 shows a saved patch.

## Other rules
- The format and the applier are ours to define. No other applier has to read a patch.
- `--out` may not be one of the images, even through a link. Nor may it be a pipe, since part of a patch couldn't be taken back. Either image may be a pipe, but one pipe may not be both, however it's named.
- If a run or the applier's helper process is killed, a hidden file may be left beside the patch file. The next run that saves there removes it. A run whose applier dies leaves none.
- An applier that's killed before it's first used is started again, and the run goes on.
- A device may have more window, chunk or flash space than a patch names. If it has less, it refuses the patch at its header, which may be as late as the header's last chunk.
- A header is bad if it's cut in any other way than README.md gives, or names a chunk size below 32. So is an opening chunk that isn't the first chunk, or whose payload doesn't have 9 bytes. A pass after the last is refused as a bad operation.
- The firmware is told once when each pass has ended, the last or only one too. If its driver then fails, that's a failure of the flash.
- The checksums and digests catch accidents, and not forgery. A patch isn't signed. So one whose count of passes was lowered, and whose checksums were then made again, is a valid patch to an image between passes.
