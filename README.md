# patchmaker
patchmaker makes firmware patches for a device that updates its flash in place, and has room in RAM for only a small *window* of the old image. A patch tells the device to *copy* bytes from that window, or to *insert* bytes that the patch holds. The device receives it in small *chunks*.

The C code that applies a patch on a device, the *applier*, is in device/. patchmaker feeds it each chunk as it's made, and keeps the chunk only if the applier's output is right.

## Making a patch
Give it the old image, the new image and the window's size in bytes. Run these from the project's top folder. The build needs a C compiler, and tmp/main needs tmp/main.foreign beside it.

    stet build
    cd tmp
    seq 1 20000 > old.bin
    sed 's/^5000$/five thousand/' old.bin > new.bin
    ./main old.bin new.bin --window 4096 --out update.patch

It saves the patch, and reports the file's size and how many bytes had to be inserted:

    patch size: 116 bytes in 2 chunks
    inserted literally: 13 of 108903 bytes

## When code has moved beyond the window
The window moves with the byte that's being written, and half of it, rounded down, is behind that byte. So a window of 4096 reaches 2048 bytes back and 2047 ahead. Code that has moved further has to be inserted, which makes a large patch.

That's when to use `--passes`. A *pass* is one rewrite of the flash from its start, and each pass can move code as far as the window reaches. Here, 5,600 new bytes push all of the old image along:

    seq 100001 100800 | cat - old.bin > moved.bin
    ./main old.bin moved.bin --window 4096 --passes 8 --out moved.patch

It takes three of the eight passes that it's allowed. In one pass, the patch would have 104,849 bytes.

    patch size: 4815 bytes in 10 chunks
    inserted literally: 1682 of 114494 bytes
    passes: 3

Several passes are used only if the patch is then smaller. Otherwise it's the same patch as without the option.

## Clearing the last page
The bootloader checks whole flash pages, and expects 0xFF after an image's end. Give `--page-size`, and a release that's shorter than the old image, or takes more pages, also writes 0xFF to the end of its last page. Those bytes are its *fill*. [The fill's rules](#the-fills-rules) are below.

## What's proved
The proofs use a description of a device, in src/format.stet and src/meaning.stet, which is separate from the code that makes a patch. When a run succeeds:
- The patch turns the old image into exactly the new file and then its fill. It's made for the files, the window, the chunk size and the page size that the command line names, and it's saved to `--out`.
- It's the chunks that the applier took, each once and in order. It follows the format in every size, digest and checksum, and no chunk is larger than the chunk size.
- Every byte that a copy reads is in the image that its pass starts from, and in the window when that byte is written.
- Each pass starts from the image that the one before wrote, and none writes beyond the larger of the old image and the new one with its fill. There are no more passes than `--passes` allows, and just one without it.
- The fill is all 0xFF and has the size that its rules give, so a last page that was clear stays clear.
- The report's numbers are true of the patch.

In every run:
- A chunk is passed on to be saved only after the applier has taken it, and only if the applier's output so far matches the image that its pass is to write. A patch uses one applier. The compiler checks that there's no other way to write a file.
- Nothing is saved until the system has said that `--out` is neither image, and nothing is read until it has said that the images aren't one pipe.
- Once the command line is accepted, `main` returns 0 only if the patch was saved.

Encoding an operation and decoding it again gives back the same operation, whatever follows it. That's proved of the decoder in src/ops.stet, though the command itself runs only the C decoder.

The proofs say nothing about the C, or that a run succeeds or ends. They begin with the options that Stet's `cli.read` returns, and stop at the bytes that are handed to `save` and `append` in src/checker.stet. A slip in those two could drop or add bytes, and every proof could still pass.

## What's only tested
Every run compares the applier's output with its pass's image after each chunk, and the flash with the new image at the end. Only tests check the following.
- Valid images get a patch, and the file on the disk is that patch. Two separate readers of the format apply the saved files.
- Each argument goes to the right option, wrong ones are refused, and the exit codes are right.
- A kill, a power loss or a failing disk leaves the earlier patch or the whole new one. An applier that dies or can't start leaves the earlier patch and no hidden file.
- The C decoder reads what the proved one does, and the applier's SHA-256 is right.
- The applier refuses a wrong old image, a patch that it has no room for, a bad header and a damaged or misplaced chunk, and writes nothing for them. It doesn't pass a wrong new image, or one from between passes.
- The applier stays in its buffers, leaves the rest of the flash alone, and works on a larger device or with a driver that collects pages.
- A patch with a fill is the one for a file that holds the fill. Leaving out `--page-size` gives no fill, and a last page stays clear over a series of updates.
- Allowing passes never gives a larger patch, and all that's said below of a patch's size holds on drawn releases.

## Options and exit codes
| Option | What it gives | Its range |
|-|-|-|
| `--window` | How many old bytes the device holds in RAM. A copy may be longer than this. | 1 to 4,294,967,295 |
| `--out` | Where to save the patch. A file that's there is replaced only by a whole patch. | |
| `--chunk-size` | The largest chunk that the device can receive. The default is 1024. | 32 to 65535 |
| `--passes` | The most passes that the device may make. It adds the report's third line, and the first two count all of the passes. | 1 to 32 |
| `--page-size` | The size of a flash page, which needn't be a power of two. The default is 1, which never gives a fill. | 1 to 1,048,576 |

An image may be empty, and may have up to 4,294,967,295 bytes with its fill.

**Only exit code 0 shows that a patch was saved.** After any other, `--out` may still hold an earlier patch.

| Code | What happened |
|-|-|
| 1 | A file couldn't be read or written, or an image is too large. |
| 2 | The command line is wrong, or the installation is incomplete. |
| 3 | The applier didn't confirm the patch, died or couldn't start. |
| 101 | The helper process that starts the applier was killed, or the patch was saved but its report couldn't be written. |
| 102 | Memory ran out. |
| 141 | The patch was saved, but its report went to a closed pipe. |

## The fill's rules
- Pages are counted from the start of the image. There's no fill if the new image is empty, or ends where a page does.
- If both images end in the same page, a shorter one is filled only to the old one's end, and any other gets no fill. **That relies on the old image's last page being clear after it.** Updates that are made with the unit's page size keep it so, but may not mend a page that isn't.
- Later pages aren't cleared until a release grows into them.
- The patch and its report are those for a file that holds the new image and then its fill. So the fill counts in the flash that a device needs, and in its final check. With no fill, the option changes nothing.
- The next release's old image is still the file without its fill.

## On the device
The applier is C89 with `<stdint.h>`, and uses no heap and no library. device/patch_applier.h says how firmware calls it. A driver that collects pages has to set `end_pass`, and write its last page there, before it's sent a patch of several passes.

An update that's cut off can't be resumed or started again. Once it has changed the flash, the device needs a whole image.

## How small a patch is
The search is greedy, so a patch may not be the smallest possible.

- In any window of 1024 or more, it looks through all of the 512 bytes back and 511 ahead. If nothing has moved further, the patch for a repetitive image, such as a table of flags, is at most twice as large at any window up to 65536 as at 1024.
- Further away, it tries only some of the places that begin with the same 4 or 64 bytes. That finds a table of random flags, of up to four bytes each, anywhere in a window of up to 65536.
- It can miss a longer move where even 64 bytes look alike, or where it already has a match of 512 bytes. There, and in a window of over 65536, a larger window can give a larger patch.

*Padding* is a byte, a word or a record over and over, and includes a fill. A copy can't read what its own pass has written, so new padding with none near it would be inserted whole. With `--passes`, an earlier pass can *plant* it instead, by writing a few bytes of it, called *seeds*, for the last pass to copy over and over. If there's a lot of it, up to three more passes may grow the seeds first.

With `--passes`:
- One block that's added or removed takes the fewest passes that reach, even beside padding, unless one pass is smaller.
- If the code keeps its order, and the passes reach it with one to spare, the patch is at most 10%, plus 500 bytes a pass, larger than with a window that reaches everything. That covers several edits, moves both ways, changed addresses and padded images. Padding that grows has to be in reach too, as if its far end had moved. The passes that count are those that it takes to reach, or the patch's own if it has more.
- Of two parts that changed places, the larger is moved. The other is inserted, unless it happens to be in the window, and so is a second copy of a block. The limit of 10% covers neither.
- A build of 1 MiB takes about a second, and the slowest that we know of take five or six. `slow/passes.py` times those.

These kinds of release can still miss the limit of 10%:
- One whose only change is a block with new padding in it, no longer than one pass reaches. That takes one pass, and the block is inserted.
- One with several short stretches of new padding and none near them, as when sections are aligned for the first time. A stretch is inserted if it has under 512 bytes, or somewhat fewer in a window below 4096.
- One with new padding in a window of over 16384, where planting it can cost more than 500 bytes a pass.
- One whose table gains more equal records, if each has more than 1024 bytes or half the window. They count as second copies.
- One that changes both sides of a table of a few long, equal records. That can be lined up a record out.
- One with a table of a few values that has changed all through, since a move is found by stretches of 8 bytes or more that haven't changed. The worst that we've seen was twice the largest window's patch.

## The format
In this section, the new image includes its fill. A patch is its chunks, end to end. Fixed-size numbers are little-endian, and varints are LEB128, of at most five bytes.

| Part | Its bytes |
|-|-|
| A chunk | The payload's size (2), the payload, and the CRC-32 of all the sizes and payloads so far (4) |
| The opening chunk's payload, only if there are several passes | 9 bytes: `WBPM`, the number of passes (1), and the larger of the old and new images' sizes (4) |
| A pass's header | 82 bytes: `WBP2`, the chunk size (2), the window (4), the old image's size (4) and SHA-256 (32), and the new image's |
| A pass's first payloads | The header, cut into as few chunks as hold it, each full but the last |
| Its later payloads | Whole operations, which write the new image from its start. The pass ends when that's whole |
| An insert | The varint `2 × length`, and then that many bytes |
| A copy | The varint `2 × length + 1`, and then `shift` as a zigzag varint |

A device writes nothing until it has the whole header, and has found that its flash begins with the old image. `patch_finish` passes only if the flash then begins with the new one. Both go by the SHA-256 of the whole file, whose bytes are in the order that `sha256sum` prints. A `WBP1` patch is refused as a bad header.

With several passes, each is an update from the image that's in flash to the next, and those are the old and new images of its header and its copies. The checksums run on through the whole file. A device refuses the opening chunk if it has less flash than that names. It's a bad header if the count isn't from 2 to 32, or a pass names a larger image than the opening chunk, or another window or chunk size than the first pass. `patch_finish` says that the update is incomplete until the last pass is whole.

A copy writes old byte `p + shift` at each position `p`. It needs `-window <= 2 × shift < window`.
