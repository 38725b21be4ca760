#!/usr/bin/env python3
# Runs the built program, $PROGRAM, in an empty folder, on releases with padding or equal records.
# Each limit is README.md's: the largest window's patch, 10%, and 500 bytes a pass that it takes.
import os
import random
import subprocess
from pathlib import Path

misses = []


def check(name, old, new, limit, *options):
    Path("old").write_bytes(old)
    Path("new").write_bytes(new)
    command = [os.environ["PROGRAM"], *"old new -w 4096 --passes 32 -o patch".split(), *options]
    subprocess.check_output(command)
    size = Path("patch").stat().st_size
    if size > limit:
        misses.append(f"{name}: {size} bytes, where the limit is {limit}")


def noise(seed, size):
    return random.Random(seed).randbytes(size)


FF, word = b"\xff", b"\xde\xad\xbe\xef"
code, boot = noise(1, 30000), noise(5, 3000).ljust(4096, FF)
build = boot + noise(1, 200000)

signed = code.ljust(32704, FF) + noise(7, 64)
check("grows up to a new signature", signed, code.ljust(65472, FF) + noise(8, 64), 9070)
check("padded with a word", code + word * 692, code + word * 8884, 8442)
check("padded for the first time", boot + code, (boot + code).ljust(65536, FF), 9411)
check("only loses its end", build, build[:131172], 4794, "--page-size", "16384")

assert not misses, "\n".join(misses)
