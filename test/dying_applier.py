#!/usr/bin/env python3
# Runs the built program, $PROGRAM, in an empty folder, with an applier that dies or can't start.
import os
import resource
import signal
import subprocess
import time
from pathlib import Path

Path("old").write_text("old firmware")
Path("new").write_text("new firmware")
Path("out").mkdir()


def start(*more, window=4096, **options):
    Path("out/patch").write_text("an earlier patch")
    command = [os.environ["PROGRAM"], "old", "new", "-w", str(window), "-o", "out/patch", *more]
    return subprocess.Popen(command, stdout=subprocess.PIPE, stderr=subprocess.PIPE, text=True, **options)


def expect_nothing_saved(run):
    report, errors = run.communicate()
    assert run.returncode == 3 and not report, (run.returncode, errors)
    assert errors.endswith("no patch was saved, because the applier died or couldn't start\n"), errors
    assert os.listdir("out") == ["patch"] and Path("out/patch").read_text() == "an earlier patch"


def wait_for(is_ready):
    deadline = time.monotonic() + 60
    while not is_ready():
        assert time.monotonic() < deadline
        time.sleep(0.01)


def children_of(parent):
    children = []
    for stat in Path("/proc").glob("[0-9]*/stat"):
        try:
            if int(stat.read_text().rpartition(")")[2].split()[1]) == parent:
                children.append(int(stat.parent.name))
        except OSError:
            pass  # That process has ended.
    return children


# Under `ulimit -f 100`, it can't start.
run = start(preexec_fn=lambda: resource.setrlimit(resource.RLIMIT_FSIZE, (102400, 102400)))
expect_nothing_saved(run)

# It has too little memory for its window.
run = start(window=0xFFFF_FFFF, env={**os.environ, "STET_FOREIGN_MB": "500"})
expect_nothing_saved(run)

# It's killed once the first of millions of chunks have been written. The program's child starts it.
Path("new").write_bytes(bytes(64 << 20))
run = start("--chunk-size", "32")
try:
    wait_for(lambda: any(file.stat().st_size > 0 for file in Path("out").glob(".*")))
    [applier] = [pid for child in children_of(run.pid) for pid in children_of(child)]
    os.kill(applier, signal.SIGKILL)
    expect_nothing_saved(run)
finally:
    run.kill()
