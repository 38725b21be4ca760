# Notes

## Open questions
- Is it enough that only 0 shows a saved patch, if it's the applier's *helper* that's killed? Stet's runtime starts the applier from a helper process, the program's direct child. If that's killed, the runtime ends the whole program with 101 before rule 13 can be kept, and leaves the hidden file. The earlier patch stays. We count that as a run that's stopped before it can report.

## Rules that must always hold
1. A copy never reads outside the image that its pass starts from, or outside the window around the byte that's being written.
2. An operation that's encoded and then decoded is the same operation.
3. No chunk is larger than the chunk size. Each, the opening chunk and the headers' too, reaches the patch file only after the applier has taken it, and the applier's output so far in that pass matches the image that the pass is to write.
4. After the whole patch is applied to the old image, the flash begins with exactly the new image, and then its fill, if it has one. Every byte of the fill is 0xFF.
5. A run that fails never leaves part of a patch in the patch file, and no run changes either image.
6. A device writes nothing for a patch that isn't meant for it, whatever checksums its image has inside it, or for a chunk that's damaged or out of order.
7. A device never passes an image other than the new one with its fill, such as one from between passes.
8. Unless the flash fails, a chunk that's refused changes nothing and may be sent again, in the header too.
9. A device writes nothing unless it has room for every pass, and no pass writes beyond the larger of the old and new images. A fill counts as part of the new image.
10. A patch has no more passes than `--passes` allows, and has several only if it's then smaller than with one. With one, it's the patch that's made without the option.
11. A patch that has no fill is the same with `--page-size` as without.
12. If a unit's last page is clear after its image, it's still so after any series of updates made with its page size.
13. When the applier fails, dies or can't start, the exit code is 3, and the earlier patch stays.

## Other rules
- The format and the applier are ours to define. No other applier has to read a patch.
- An image or a window may have up to 4,294,967,295 bytes, since the format counts in 32 bits. That includes a fill. Either image may be empty.
- `--out` may not be one of the images, even through a link. Nor may it be a pipe, since part of a patch couldn't be taken back.
- Either image may be a pipe, but one pipe may not be both, however it's named.
- A run that's killed may leave a hidden file beside the patch file. The next run that saves there removes it. A run whose applier dies leaves none.
- An applier that's killed before it's first used is started again, and the run goes on.
- The patch size that's reported is the file's, with its header and checksums.
- A device refuses a patch at its header if it has less window, chunk or flash space than the patch names. It may have more. Where the header has several chunks, the refusal may come as late as the last.
- A header that's cut in any other way than README.md gives, or names a chunk size below 32, is refused as a bad header.
- If the new image is shorter than the old one, a patch of one pass leaves the flash after it and its fill as it was. Several passes may change it, as far as the old image's end.
- The limit of 10% plus 500 bytes a pass doesn't cover a second copy of a block, which counts as out of order. Nor does it cover one block of new padding that's no longer than one pass reaches, where the fewest passes win. README.md names the other kinds that miss it.
- The firmware is told once when each pass has ended, the last or only one too. If its driver then fails, that's a failure of the flash.
- An opening chunk that isn't the first chunk, or whose payload doesn't have 9 bytes, is a bad header. A pass after the last is refused as a bad operation.
- The checksums and digests catch accidents, and not forgery. A patch isn't signed. So one whose count of passes was lowered, and whose checksums were then made again, is a valid patch to an image between passes.
