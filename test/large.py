#!/usr/bin/env python3
# Runs the built program, $PROGRAM, on images far larger than a device's, and applies each patch
# with a reader that's written from README.md.
import hashlib
import os
import random
import struct
import subprocess
import zlib
from pathlib import Path


def read_varint(payload, at):
    number = bits = 0
    while True:
        number |= (payload[at] & 0x7F) << bits
        at, bits = at + 1, bits + 7
        if payload[at - 1] < 0x80:
            return number, at


def payloads(patch):
    at = checksum = 0
    while at < len(patch):
        end = at + 2 + struct.unpack_from("<H", patch, at)[0]
        checksum = zlib.crc32(patch[at:end], checksum)
        assert struct.unpack_from("<I", patch, end)[0] == checksum and end + 4 - at <= 1024
        yield patch[at + 2 : end]
        at = end + 4


def name_of(image):
    return struct.pack("<I", len(image)) + hashlib.sha256(image).digest()


# Takes one pass's payloads. Returns the image that it writes, and how many bytes it inserts.
def apply_pass(old, window, rest):
    header = next(rest)
    image, inserted = bytearray(), 0
    while len(image) < struct.unpack_from("<I", header, 46)[0]:
        payload, at = next(rest), 0
        while at < len(payload):
            tag, at = read_varint(payload, at)
            length = tag // 2
            if tag % 2 == 0:
                image += payload[at : at + length]
                at, inserted = at + length, inserted + length
            else:
                zigzag, at = read_varint(payload, at)
                shift = (zigzag >> 1) ^ -(zigzag & 1)
                source = len(image) + shift
                assert -window <= 2 * shift < window and 0 <= source <= len(old) - length
                image += old[source : source + length]

    assert header == struct.pack("<4sHI", b"WBP2", 1024, window) + name_of(old) + name_of(image)
    return image, inserted


# Returns how many bytes were inserted.
def check(old, new, window, max_passes=None, passes=1, seconds=None, page_size=None, fill=0):
    Path("old").write_bytes(old)
    Path("new").write_bytes(new)
    command = [os.environ["PROGRAM"], "old", "new", "-w", str(window), "-o", "patch"]
    if max_passes:
        command += ["--passes", str(max_passes)]
    if page_size:
        command += ["--page-size", str(page_size)]
    before = os.times().children_user
    report = subprocess.check_output(command)
    assert seconds is None or os.times().children_user - before < seconds

    patch = Path("patch").read_bytes()
    chunks = list(payloads(patch))
    rest, larger_size = iter(chunks), max(len(old), len(new) + fill)
    if passes > 1:
        assert next(rest) == struct.pack("<4sBI", b"WBPM", passes, larger_size)

    image, inserted = old, 0
    for _ in range(passes):
        image, more = apply_pass(image, window, rest)
        inserted += more
        assert len(image) <= larger_size

    assert image == new + b"\xff" * fill and next(rest, None) is None
    assert report.decode() == (
        f"patch size: {len(patch)} bytes in {len(chunks)} chunks\n"
        f"inserted literally: {inserted} of {len(image)} bytes\n"
        + (f"passes: {passes}\n" if max_passes else "")
    )
    return inserted


rng = random.Random(1)
old = rng.randbytes(16 << 20)

# Code that has moved by 2000 bytes, with an address changed every 100.
moved = bytearray(old)
changed = range(50, len(old), 100)
for at in changed:
    moved[at] ^= 1
new = rng.randbytes(2000) + moved

assert check(old, new, 4096) == 2000 + len(changed)
assert check(old, new, 0xFFFF_FFFF) == 2000 + len(changed)
assert check(old, new, 2048) > 0.999 * len(new)

# A build of 1 MiB takes under 10 seconds of the processor's time, even in 32 passes.
build = old[: 1 << 20]
assert check(build, moved[32 * 2047 : 1 << 20], 4096, max_passes=32, passes=32, seconds=10) < 10_000
assert check(build, rng.randbytes(6000) + build, 4096, max_passes=8, passes=3, seconds=10) == 6000

# The largest page takes the longest fill, unless the old image ends first.
page = 1 << 20
check(old, old[: 15 * page + 1], 4096, page_size=page, fill=page - 1)
check(old[:-100], old[: 15 * page + 1], 4096, page_size=page, fill=page - 101)
check(build, old[: page + 1], 4096, page_size=page, fill=page - 1)
check(build, build[2 * 2047 : -5000], 4096, max_passes=8, passes=2, page_size=4096, fill=902)

# That fill is made from seeds that grow, in the four passes that it takes them.
assert check(old[: 2 * page], old[: page + 1], 4096, 32, passes=4, page_size=page, fill=page - 1) < 4000

# The slowest kind of input that we know of: every candidate in the window matches, but only briefly.
size = 2 << 20
assert check(b"\xff" * (5 * size // 4), b"\xff\xff\xff\xff\x01" * (size // 4), 4096) == size // 4

# A table of flags inside other code, with 12 bytes added in each of 20 places.
flags = b"".join(struct.pack("<I", rng.getrandbits(1)) for _ in range(1 << 20))
step = len(flags) // 20 + 1
edited = b"".join(rng.randbytes(12) + flags[at : at + step] for at in range(0, len(flags), step))
sizes = []
for window in [1024, 4096, 16384, 65536]:
    check(old[:5000] + flags + old[-5000:], old[:5000] + edited + old[-5000:], window)
    sizes.append(Path("patch").stat().st_size)
assert max(sizes) <= 2 * sizes[0] < 1000

# Two blocks that swap ends of a 128 MiB image take five-byte shifts, and what's between them a
# five-byte length. So the patch is the header, and one chunk with copies of 7, 6 and 7 bytes.
# This takes about 3 GB, most of it for the index.
first, last = rng.randbytes(1000), rng.randbytes(1000)
middle = rng.randbytes(1000).ljust(1 << 27, b"\0")
assert check(first + middle + last, last + middle + first, 0xFFFF_FFFF) == 0
assert Path("patch").stat().st_size == 88 + 6 + 20
