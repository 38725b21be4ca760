#!/usr/bin/env python3
# Runs the built program, $PROGRAM, in an empty folder, on releases with padding or equal records.
# Each limit is README.md's: the largest window's patch, 10%, and 500 bytes a pass that it takes.
import os
import random
import subprocess
from pathlib import Path

misses = []


def check(name, old, new, limit, *options, passes=None):
    Path("old").write_bytes(old)
    Path("new").write_bytes(new)
    command = [os.environ["PROGRAM"], *"old new -w 4096 --passes 32 -o patch".split(), *options]
    report = subprocess.check_output(command, text=True)
    size = Path("patch").stat().st_size
    if size > limit:
        misses.append(f"{name}: {size} bytes, where the limit is {limit}")
    if passes and not report.endswith(f"passes: {passes}\n"):
        misses.append(f"{name}: {report.splitlines()[-1]}, where {passes} are the fewest that reach")


def noise(seed, size):
    return random.Random(seed).randbytes(size)


FF, word = b"\xff", b"\xde\xad\xbe\xef"
code, boot = noise(1, 30000), noise(5, 3000).ljust(4096, FF)
build = boot + noise(1, 200000)

signed = code.ljust(32704, FF) + noise(7, 64)
check("grows up to a new signature", signed, code.ljust(65472, FF) + noise(8, 64), 9070)
check("padded with a word", code + word * 692, code + word * 8884, 8442)
check("padded for the first time", boot + code, (boot + code).ljust(65536, FF), 9411)
check("only loses its end", build, build[:131172], 4794, "--page-size", "16384")

sections = code.ljust(32768, FF) + noise(2, 60000)
check("drops its last section", sections.ljust(131072, FF), code.ljust(131072, FF), 15855)
block, table = noise(2, 20000), noise(3, 200) * 150
split = code + FF * 2768 + block + FF * 30000
check("loses a block from its padding", split, code + FF * 32768, 5185, passes=10)
check("gains a block before a table", code + table, code + block + table, 27451, passes=10)

assert not misses, "\n".join(misses)
