# patchmaker
Makes a patch for a device that updates its firmware in place, and holds only a small window of the old image in RAM. Each chunk is fed to the devices' own C applier as it's made, and is kept only if the applier's output so far matches the new image. With `--passes`, the device may rewrite its flash several times, to move code further than the window reaches.

## Running it
Build it with `stet build`, which needs a C compiler. Keep tmp/main.foreign beside tmp/main.

    seq 1 20000 > old.bin
    sed 's/^5000$/five thousand/' old.bin > new.bin
    tmp/main old.bin new.bin --window 4096 --out update.patch

That prints:

    patch size: 116 bytes in 2 chunks
    inserted literally: 13 of 108903 bytes

- `--window` is how many old bytes the device holds. That's all of its RAM for them. Half of them, rounded down, are behind the byte that's being written, so a window of 4096 reaches 2048 bytes back and 2047 ahead. It moves with each byte, so a copy may be longer than the window. In one pass, anything that has moved further than the window reaches is inserted literally.
- `--chunk-size` is the largest chunk that the device can receive, from 32 to 65535 bytes. It's 1024 by default.
- `--passes` is the most passes that the device may make, from 1 to 32. Each reaches as far as the window does, so three at 4096 move code 6144 bytes later or 6141 earlier. Several are used only if the patch is then smaller, and otherwise it's the same patch as without the option. The report gets a third line, such as `passes: 3`, and its first two count the whole file.
- `--page-size` is the size of a flash page, from 1 to 1048576 bytes, and needn't be a power of two. With it, a release also keeps the rest of its last page clear, as below.
- It exits with 1 if a file can't be read or written, 2 for a wrong command line, and 3 if the applier doesn't confirm the patch, dies or can't start. The patch file is replaced only by a whole patch.
- The report is printed after the patch is saved. If it can't be written, the patch stays, and the exit code is 101, or 141 for a closed pipe.
- **Only 0 shows that a patch was saved.** After any other code, `--out` may still hold an earlier patch. A run can be stopped before it can choose its code: an incomplete installation gives 2, running out of memory 102, and killing the helper process that starts the applier 101.

The applier is in device/. It's C89 with `<stdint.h>`, and uses no heap and no library. device/patch_applier.h says how firmware calls it. A driver that collects pages has to set `end_pass`, and write its last page there, before it's sent a patch of several passes.

An update that's cut off can't be resumed or started again, since it's made in place and the window is in RAM. Once it has changed the flash, the device needs a whole image.

## Clearing the last page
The bootloader checks whole pages, and expects 0xFF after an image's end. So with `--page-size`, if the new image is shorter than the old one or takes more pages, the update also writes a *fill* of 0xFF from the new image's end to the end of that page. Pages are counted from the start of the image, and an empty image takes none.

- If both images end in the same page, a shorter one is filled only to the old one's end, and any other gets no fill. **That relies on the old image's last page being clear after it.** Updates that are made with the unit's page size keep it so, but may not mend a page that isn't.
- The fill counts in the flash that a device needs. If it would take the image past 4,294,967,295 bytes, the image is refused as too large.
- There's no fill if the new image ends where a page does, or is empty. Nor is there without the option, which is the same as pages of 1 byte. A patch that has no fill, and its report, are the same with the option as without.
- The patch is the one for a file that holds the new image and then its fill, with `--passes` too. The format and the applier know nothing of pages, and the device's final check covers the fill. In the rest of this file, "the new image" includes its fill.
- The report's second line counts the fill. 600 bytes that become 500, in pages of 64, might give `inserted literally: 12 of 512 bytes`.
- The next release's old image is still the file without its fill.
- Later pages aren't cleared. A release that grows into one of them clears the rest of it then.

## The format
A patch is its chunks, end to end. Fixed-size numbers are little-endian, and varints are LEB128, of at most five bytes.

| Part | Its bytes |
|-|-|
| A chunk | The payload's size (2), the payload, and the CRC-32 of all the sizes and payloads so far (4) |
| The opening chunk's payload, only if there are several passes | 9 bytes: `WBPM`, the number of passes (1), and the larger of the old and new images' sizes (4) |
| A pass's header | 82 bytes: `WBP2`, the chunk size (2), the window (4), the old image's size (4) and SHA-256 (32), and the new image's |
| A pass's first payloads | The header, cut into as few chunks as hold it, each full but the last |
| Its later payloads | Whole operations, which write the new image from its start. The pass ends when that's whole |
| An insert | The varint `2 × length`, and then that many bytes |
| A copy | The varint `2 × length + 1`, and then `shift` as a zigzag varint |

A device writes nothing until it has the whole header, and has found that its flash begins with the old image. `patch_finish` passes only if the flash then begins with the new one. Both go by the SHA-256 of the whole file, whose bytes are in the order that `sha256sum` prints. A `WBP1` patch is refused as a bad header.

With several passes, each is an update from the image that's in flash to the next, and those are the old and new images of its header and its copies. The checksums run on through the whole file. A device refuses the opening chunk if it has less flash than that names. It's a bad header if the count isn't from 2 to 32, or a pass names a larger image than the opening chunk, or another window or chunk size than the first pass. `patch_finish` says that the update is incomplete until the last pass is whole.

A copy writes old byte `p + shift` at each position `p`. It needs `-window <= 2 × shift < window`.

## How small a patch is
The search is greedy, so a patch may not be the smallest possible.

- In any window of 1024 or more, it looks through all of the 512 bytes back and 511 ahead. So if nothing has moved further than that, the patch for a repetitive image, such as a table of flags or a two-color picture, is at most twice as large at any window up to 65536 as at 1024.
- Further away, it tries the 128 places furthest ahead that begin with the same 4 bytes. If there are more, it also tries 128 that begin with the same 64, within 32 KiB. That finds a table of random flags, of up to four bytes each, wherever it has moved in a window of up to 65536.
- So it can miss a longer move where even 64 bytes look alike, as in long runs of one value, or where it already has a match of 512 bytes. There, and in a window of over 65536, a larger window can still give a larger patch.

With `--passes`:
- One block that's added or removed takes the fewest passes that reach, beside padding or equal records too, unless one pass is smaller.
- If the code keeps its order, and the passes reach it with one to spare, the patch is at most 10%, plus 500 bytes a pass, larger than with a window that reaches everything. That includes several edits, moves both ways, changed addresses and padded images. The passes that count are those that it takes to reach, or the patch's own if it has more.
- Code that changed its order isn't moved. Of two parts that changed places, the larger is. The other is inserted, unless it happens to be in the window. So are added bytes that the old image has only somewhere else, such as a second copy of a function.
- Padding is a byte, a word or a record over and over, and includes a fill. Padding that grows has to be in reach too, as if its far end had moved. With none near it, it's copied from a few bytes that an earlier pass plants. If there's a lot of it, up to three more passes may grow those first.
- A build of 1 MiB takes about a second, and the slowest images of that size that we know of take five or six. `slow/passes.py` times those.

These kinds of release can still miss the limit of 10%:
- One whose only change is a block with new padding in it, no longer than one pass reaches. That takes one pass, and the block is inserted.
- One with several short stretches of new padding and none near them, as when sections are aligned for the first time. A stretch is inserted if it has under 512 bytes, or somewhat fewer in a window below 4096.
- One with new padding in a window of over 16384, where planting it can cost more than 500 bytes a pass.
- One whose table gains more equal records, if each has more than 1024 bytes or half the window. They count as second copies.
- One that changes both sides of a table of a few long, equal records. That can be lined up a record out.
- One with a table of a few values that has changed all through, since a move is found by stretches of 8 bytes or more that haven't changed. The worst that we've seen was twice the largest window's patch.

## What's proved
The proofs go by a description of a device, which is separate from the code that makes a patch. src/format.stet says how it reads the bytes, and src/meaning.stet what the operations do. Here, "the patch" is the bytes that are handed on to be saved. That the file on the disk holds just those bytes is only tested.

When a run succeeds:
- The patch is the chunks that the applier took, each once and in order.
- It's made for the files, the window, the chunk size and the page size that the command line names, and it's saved to `--out`.
- It turns the old image into exactly the new file and then its fill.
- The fill is all 0xFF, and has the size given above. Each byte after the new file in its last page is either in the fill, or is after the old image in that one's last page, where no pass writes. So a last page that was clear stays clear.
- Each pass starts from the image that the one before wrote, and none writes beyond the larger of the old and new images. There are no more passes than `--passes` allows, and just one without it.
- Every byte that a copy reads is in its pass's old image, and in the window as it is when that byte is written.
- The patch follows the format above, in every size, digest and checksum. No chunk is larger than the chunk size.
- The report gives the patch's size, the number of chunks, how many bytes the inserts hold and, with `--passes`, the number of passes.

In every run:
- A chunk is passed on to be saved only after the applier has taken it, and only if the applier's output so far in that pass matches the pass's image. With one pass, that's the new image. A patch uses one applier.
- Nothing is saved until the system has said that `--out` is neither of the images, and nothing is read until it has said that they aren't one pipe.
- Once the command line is accepted, `main` returns 0 only if the patch was saved.
- The compiler checks that only src/checker.stet can seal or open a chunk, and that the only way to write a file is its `save`, which takes sealed chunks.

Encoding an operation and decoding it again gives back the same operation, whatever follows it. That's the decoder in src/ops.stet, which is proved to be the described device's. The command itself only runs the C decoder.

Where the proofs stop:
- Nothing is proved about the C.
- They don't see what `save` and `append`, a line each in src/checker.stet, hand to Stet's `io.save_with`. A slip there could drop or add bytes, and every proof could still pass.
- They begin with the options that Stet's `cli.read` returns. Which argument goes in which option is only tested.
- They don't say that a run succeeds, or that it ends.

## What's checked on every run
The C applier's output is compared with its pass's image after each chunk, and its flash is compared with the new image at the end.

## What's only tested
- That valid images get a patch, and that the file on the disk is that patch and applies. Two separate readers of the format apply the saved patches.
- That the C decoder reads what the proved one does. It's tried on each side of where a length or a shift gains a byte, up to five, and on generated input. One patch with five-byte numbers goes through the built program.
- That a patch works on a device with more window, chunk or flash than it names, and that the flash after the new image, or with several passes after the larger image, is left alone.
- That if the applier dies at any call, or can't start, the exit code is 3, the earlier patch stays and no hidden file is left.
- That a kill, a power loss or a failing disk leaves the earlier patch file or the whole new one. That a link to an image or a pipe as `--out`, one pipe as both images and an image that's too large are refused, and the exit codes.
- That the applier writes nothing for the wrong old image, and doesn't pass a wrong new one, even if its CRC-32 is right. Its SHA-256 is compared with Stet's on every run, and Stet's with Python's in a test.
- That the applier doesn't pass an image from between passes, refuses a patch that it has no room for at the opening chunk, and refuses the bad headers above and any further pass. That it works with a driver that collects pages.
- That allowing passes never gives a larger patch than one pass does. The command packs both ways and compares their sizes, and a test compares those with the files'. That a patch of one pass is the same with the option as without.
- That the patch and the report are the same as for a file that holds the fill, and so the same as without `--page-size` if there's no fill. That leaving the option out gives no fill. That a unit's last page stays clear over a drawn series of updates.
- That a chunk that's damaged, out of order or refused for any other reason changes nothing, and that the applier stays in its buffers when it's given hostile chunks or its flash fails.
- That the matches are good ones, and all that's said above of a patch's size. The limit of twice is tried on drawn tables of two values, with drawn edits, and the limit of 10% on drawn releases, including ones whose padding grows, that drop a section, or that have a block beside padding or equal records.
