#!/usr/bin/env python3
# Times --passes on the slowest inputs that we know of, and runs it on a large one. It needs the
# optimized program, which the scripts in test/ don't get: stet build && slow/passes.py tmp/main
import random
import subprocess
import sys
import tempfile
import time
from pathlib import Path

rng = random.Random(1)


# Returns the report, and how many seconds it took.
def run(old, new, window):
    with tempfile.TemporaryDirectory() as folder:
        Path(folder, "old").write_bytes(old)
        Path(folder, "new").write_bytes(new)
        command = [Path(sys.argv[1]).resolve(), *f"old new -w {window} -o patch --passes 32".split()]
        start = time.monotonic()
        report = subprocess.check_output(command, cwd=folder, text=True)
        seconds = time.monotonic() - start

    print(f"{len(old)} bytes at a window of {window}: {seconds:.1f} s, {report.splitlines()[-1]}")
    return report, seconds


def bits(size):
    return bytes(byte & 1 for byte in rng.randbytes(size))


# Unrelated images of 0s and 1s seem to line up everywhere, so each plan is tried and is slow to
# pack. New padding adds the plan with seeds.
for window in [4096, 65536]:
    for new in [bits(1 << 20), b"".join(bits(20_000) + b"\7" * 970 for _ in range(50))]:
        assert run(bits(1 << 20), new, window)[1] < 10

large = rng.randbytes(64 << 20)
report, _ = run(large, large[32 * 2047 :], 4096)
assert "inserted literally: 0 " in report and report.endswith("passes: 32\n")
