# Notes

## Open questions
None.

## Rules that must always hold
1. A copy never reads outside the old image, or outside the window around the byte that's being written.
2. An operation that's encoded and then decoded is the same operation.
3. No chunk is larger than the chunk size. Each, the header's too, reaches the patch file only after the applier has taken it, and the applier's output so far matches the new image.
4. Applying the whole patch to the old image gives exactly the new image.
5. A run that fails never leaves part of a patch in the patch file, and no run changes either image.
6. A device writes nothing for a patch that isn't meant for it, whatever checksums its image has inside it, or for a chunk that's damaged or out of order.
7. A device never passes an image other than the new one.
8. Unless the flash fails, a chunk that's refused changes nothing and may be sent again, in the header too.

## Other rules
- The format and the applier are ours to define. No other applier has to read a patch.
- An image or a window may have up to 4,294,967,295 bytes, since the format counts in 32 bits. Either image may be empty.
- `--out` may not be one of the images, even through a link. Nor may it be a pipe, since part of a patch couldn't be taken back.
- A run that's killed may leave a hidden file beside the patch file. The next run that saves there removes it.
- The patch size that's reported is the file's, with its header and checksums.
- A device refuses a patch at its header if it has less window, chunk or flash space than the patch names. It may have more. Where the header has several chunks, the refusal may come as late as the last.
- A header that's cut in any other way than README.md gives, or names a chunk size below 32, is refused as a bad header.
- If the new image is shorter than the old one, the flash after its end is left as it was.
- The checksums and digests catch accidents, and not forgery. A patch isn't signed.
