# patchmaker
Makes a patch for a device that updates its firmware in place, and holds only a small window of the old image in RAM. Each chunk is fed to the devices' own C applier as it's made, and is kept only if the applier's output so far matches the new image.

## Running it
Build it with `stet build`, which needs a C compiler. Keep tmp/main.foreign beside tmp/main.

    seq 1 20000 > old.bin
    sed 's/^5000$/five thousand/' old.bin > new.bin
    tmp/main old.bin new.bin --window 4096 --out update.patch

That prints:

    patch size: 60 bytes in 2 chunks
    inserted literally: 13 of 108903 bytes

- `--window` is how many old bytes the device holds. Half of them are behind the byte that's being written. Anything that has moved further than the window reaches is inserted literally.
- `--chunk-size` is the largest chunk that the device can receive, from 32 to 65535 bytes. It's 1024 by default.
- It exits with 1 if a file can't be read or written, 2 for a wrong command line, and 3 if the applier doesn't confirm the patch. The patch file is replaced only by a whole patch.

The applier is in device/. It's C89 with `<stdint.h>`, and uses no heap. device/patch_applier.h says how firmware calls it.

## The format
A patch is its chunks, end to end. Fixed-size numbers are little-endian, and varints are LEB128, of at most five bytes.

| Part | Its bytes |
|-|-|
| A chunk | The payload's size (2), the payload, and the CRC-32 of all the sizes and payloads so far (4) |
| The first payload | `WBP1`, the chunk size (2), the window (4), the old image's size and CRC-32 (4 each), and the new image's |
| Any other payload | Whole operations, which write the new image from its start |
| An insert | The varint `2 × length`, and then that many bytes |
| A copy | The varint `2 × length + 1`, and then `shift` as a zigzag varint |

A copy writes old byte `p + shift` at each position `p`. It needs `-window <= 2 × shift < window`.

If the old image ends in the CRC-32 of the bytes before it, those four bytes don't count as part of it, for the header or for a copy. With them, all such images would have the same checksum.

## What's proved
- Every byte that a copy reads is in the old image, and in the window as it is when that byte is written.
- Encoding an operation and decoding it again gives back the same operation, whatever follows it. That's the decoder in src/ops.stet. The C decoder is only tested.
- The payloads of a finished patch are the header and then operations that turn the old image into exactly the new one, going by the description of a device in src/meaning.stet. The count of literal bytes is that of their inserts.
- No chunk is larger than the chunk size.
- A patch uses one applier. A chunk is sealed only if it's the one that the applier was fed, and the applier's answer was the next part of the new image. The compiler checks that only src/checker.stet can seal or open a chunk, and that the only way to write a file is its `save`, which takes sealed chunks.

## What's checked on every run
The C applier's output is compared with the new image after each chunk, and its flash is compared again at the end. Nothing is proved about the C.

## What's only tested
- That the file holds all of the confirmed chunks, in order, with the right sizes, checksums and header, and that the report prints the right numbers. Two separate readers of the format apply the saved patches.
- That a kill, a power loss or a failing disk leaves the earlier patch file or the whole new one, and that an image is never overwritten.
- That the applier writes nothing for the wrong old image, or for a chunk that's damaged or out of order, and that it stays in its buffers when it's given hostile chunks or its flash fails.
- That the matches are good ones. The search is greedy, so a patch may not be the smallest possible.
