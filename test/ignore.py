#!/usr/bin/env python3
# Runs both programs with --ignore on real files: odd names, a lease, renames and a crowded folder.
import fcntl
import json
import os
import signal
import subprocess
import time
from pathlib import Path

WINDOWS = {"torque": {"min": 2400, "max": 2600}, "angle": {"min": 8000, "max": 10000}}
CROWD = 50_000
PATTERNS = [b"*.log", b"\xff*", "\u00e9*".encode(), b"\xc3*"] + [b"*x%d*" % n for n in range(100)]
OPTIONS = ["--results", "results", "--archive", "archive", "in"]
for pattern in PATTERNS:
    OPTIONS += ["--ignore", pattern]


def curve(cycle):
    return f"tool,A\ncycle,{cycle}\ntorque,angle\n10,20\n2500,9000\nsamples,2\n"


def leave_file(name, contents):
    with open(b"in/" + name, "w") as file:
        file.write(contents)
    os.utime(b"in/" + name, (0, 0))


def wait_for_log(words):
    deadline = time.monotonic() + 60
    while words not in Path("err").read_text():
        assert time.monotonic() < deadline, Path("err").read_text()[-2000:]
        time.sleep(0.05)


def report():
    done = subprocess.run([Path(os.environ["BIN"], "curvewatch-report"), *OPTIONS],
                          stdout=subprocess.PIPE, text=True, timeout=60)
    return done.returncode, done.stdout.splitlines()


signal.signal(signal.SIGIO, signal.SIG_IGN)  # This is how Linux asks for a lease back.
Path("tools").write_text(json.dumps({"A": WINDOWS}))
os.makedirs("in/crowd")
for count in range(CROWD):
    leave_file(b"crowd/%d.log" % count, "ready")
IGNORED = [b"\xff.csv", "\u00e9.csv".encode(), b"\xc3.csv", b"a\n.log", b"0" * 251 + b".log"]
for name in IGNORED:
    leave_file(name, "junk")
leave_file(b"held.log", curve(3))
leave_file(b"miscounted.log", curve(9).replace("10,20\n", "10,20\n" * 500_000))
leave_file(b"huge.log", "")
os.truncate("in/huge.log", 64 << 30)  # It's sparse, so it takes no room.
os.utime("in/huge.log", (0, 0))
IGNORED += [b"miscounted.log", b"huge.log"]
leave_file(b"\xfe.csv", "junk")
leave_file("\u00e8.csv".encode(), curve(1))  # It begins with the byte C3, but not as a character.
leave_file(b"2.log", curve(2).replace("samples,2\n", ""))

with open("in/held.log", "r+") as held, open("err", "w") as err:
    fcntl.fcntl(held, fcntl.F_SETLEASE, fcntl.F_WRLCK)
    watcher = subprocess.Popen([os.environ["PROGRAM"], "--tools", "tools", *OPTIONS], stderr=err)
    try:
        wait_for_log("cycle=1 ")
        os.rename("in/2.log", "in/2.csv")
        wait_for_log('incomplete file file="in/2.csv"')
        with open("in/2.csv", "a") as file:
            file.write("samples,2\n")
        wait_for_log("cycle=2 ")
        wait_for_log('not answering path="in/held.log"')
        assert (printed := report()) == (1, [
            "tool A: 2 pass, 0 fail", "waiting: in/held.log", "waiting: in/\ufffd.csv",
            "verdicts: 2, findings: 2"]), printed
        held.close()
        wait_for_log("cycle=3 ")
    finally:
        watcher.terminate()
        watcher.wait()

complaints = [line for line in Path("err").read_text().splitlines() if not line.startswith("info: ")]
assert len(complaints) == 3 and sum("incomplete file" in line for line in complaints) == 2, complaints
assert set(os.listdir(b"in")) == {*IGNORED, b"\xfe.csv", b"crowd"}
