#!/usr/bin/env python3
# Runs the built program, $PROGRAM, in an empty folder, with an applier that dies or can't start.
import os
import resource
import signal
import subprocess
import time
from pathlib import Path

image = b"firmware" * 100
Path("new").write_bytes(image)
Path("out").mkdir()


# The old image comes through a pipe, so the run waits for it.
def start(window=4096, **options):
    Path("out/patch").write_text("an earlier patch")
    command = [os.environ["PROGRAM"], "/dev/stdin", "new", "-w", str(window), "-o", "out/patch"]
    pipe = subprocess.PIPE
    return subprocess.Popen(command, stdin=pipe, stdout=pipe, stderr=pipe, **options)


def send_image(run):
    run.stdin.write(image)
    run.stdin.close()


def expect_nothing_saved(run):
    report, errors = run.stdout.read(), run.stderr.read().decode()
    assert run.wait() == 3 and not report, (run.returncode, errors)
    assert errors.endswith("no patch was saved, because the applier died or couldn't start\n"), errors
    assert os.listdir("out") == ["patch"] and Path("out/patch").read_text() == "an earlier patch"


def wait_for(find):
    deadline = time.monotonic() + 60
    while not (found := find()):
        assert time.monotonic() < deadline
        time.sleep(0.01)
    return found


def children_of(parent):
    children = []
    for stat in Path("/proc").glob("[0-9]*/stat"):
        try:
            if int(stat.read_text().rpartition(")")[2].split()[1]) == parent:
                children.append(int(stat.parent.name))
        except OSError:
            pass  # That process has ended.
    return children


# Under `ulimit -f 100`, it can't start.
run = start(preexec_fn=lambda: resource.setrlimit(resource.RLIMIT_FSIZE, (102400, 102400)))
send_image(run)
expect_nothing_saved(run)

# It has too little memory for its window.
run = start(window=0xFFFF_FFFF, env={**os.environ, "STET_FOREIGN_MB": "500"})
send_image(run)
expect_nothing_saved(run)

# It's killed once the save has begun. It's stopped until then, so that the run can't finish first.
# The program's child starts it.
run = start()
[applier] = wait_for(lambda: [pid for child in children_of(run.pid) for pid in children_of(child)])
os.kill(applier, signal.SIGSTOP)
try:
    send_image(run)
    wait_for(lambda: len(os.listdir("out")) > 1)
    time.sleep(1)
finally:
    os.kill(applier, signal.SIGKILL)
expect_nothing_saved(run)
