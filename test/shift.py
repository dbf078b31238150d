#!/usr/bin/env python3
# Runs curvewatch-report beside a real watcher, on odd and leased files, and on a long history.
import fcntl
import hashlib
import json
import os
import signal
import subprocess
import threading
import time
from pathlib import Path

WINDOWS = {"torque": {"min": 2400, "max": 2600}, "angle": {"min": 8000, "max": 10000}}
REPORT = Path(os.environ["BIN"], "curvewatch-report")
PLACES = ["--results", "results", "--archive", "archive"]


def curve(cycle, samples=2):
    body = "10,20\n" * (samples - 1) + "2500,9000\n"
    return f"tool,A\ncycle,{cycle}\ntorque,angle\n{body}samples,{samples}\n"


def archive(cycle, contents):
    path = f"A/{cycle}-{hashlib.sha256(contents.encode()).hexdigest()[:16]}.curve"
    Path("archive", path).write_text(contents)
    return path


def line_for(cycle, path, hour=7):
    return json.dumps({"time": f"2027-01-07T{hour:02}:00:00Z", "tool": "A", "cycle": cycle,
                       "verdict": "pass", "torque": 2500, "angle": 9000, "windows": WINDOWS,
                       "file": "one/a", "archived_as": path}) + "\n"


def report(*options, seconds):
    done = subprocess.run([REPORT, *PLACES, *options],
                          stdout=subprocess.PIPE, text=True, timeout=seconds)
    return done.returncode, done.stdout.splitlines()


def beside_a_watcher():
    # A controller's clock is coarse, so the times are set to keep the cycles in order.
    def export(cycles):
        for cycle in cycles:
            Path("new").write_text(curve(cycle))
            os.utime("new", ns=(time.time_ns(),) * 2)
            os.rename("new", f"one/{cycle:04}")
            time.sleep(0.01)

    Path("tools").write_text(json.dumps({"A": WINDOWS}))
    with open("err", "w") as err:
        watcher = subprocess.Popen([os.environ["PROGRAM"], "--tools", "tools", *PLACES, "one"],
                                   stderr=err)
    try:
        deadline, printed = time.monotonic() + 300, []
        export([0])
        while os.listdir("one"):
            assert time.monotonic() < deadline
            time.sleep(0.01)
        threading.Thread(target=export, args=[range(1, 2001)], daemon=True).start()
        while printed != ["tool A: 2001 pass, 0 fail", "verdicts: 2001, findings: 0"]:
            exit_code, printed = report(seconds=30)
            assert exit_code == 0 and time.monotonic() < deadline, printed
    finally:
        watcher.kill()
        watcher.wait()


def odd_files():
    # The first is over the default --max-bytes, and the next would use up the memory.
    paths = [archive(cycle, curve(cycle, 11_000_000 if cycle == 0 else 2)) for cycle in range(4)]
    Path("results").write_text("".join(line_for(*verdict) for verdict in enumerate(paths)))
    os.truncate(f"archive/{paths[1]}", 64 << 30)
    os.remove(f"archive/{paths[2]}")
    os.mkfifo(f"archive/{paths[2]}")
    os.mkfifo("archive/pipe")
    os.mkfifo("one/pipe")
    os.symlink("/", "archive/top")
    for name in [b"leased", b"a\nb", "\u00e9".encode(), b"\x80"]:
        Path(os.fsdecode(b"one/" + name)).write_text("notes")
        os.utime(b"one/" + name, (0, 0))
    with open("one/leased", "r+") as leased:
        fcntl.fcntl(leased, fcntl.F_SETLEASE, fcntl.F_WRLCK)
        assert report("one", seconds=40) == (1, [
            "tool A: 4 pass, 0 fail", f"  1 doesn't match: {paths[1]}", f"  2 not archived: {paths[2]}",
            "waiting: one/a\ufffdb", "waiting: one/leased", "waiting: one/\ufffd", "waiting: one/\u00e9",
            "verdicts: 4, findings: 6"])
        assert fcntl.fcntl(leased, fcntl.F_GETLEASE) == fcntl.F_WRLCK
    os.remove(f"archive/{paths[1]}")


# Both files begin and end like a curve, and only the smaller is read whole.
def ignored_at_the_size_limit():
    Path("results").write_text("")
    ending = b"\nsamples,2\n"
    for name, size in [("one/a.log", 64_000_000), ("one/b.log", 64_000_001)]:
        with open(name, "wb") as file:
            file.write(b"tool,A\ncycle,1\ntorque,angle\n")
            file.seek(size - len(ending))
            file.write(ending)
        os.utime(name, (time.time() - 3600,) * 2)
    assert report("--ignore", "*.log", "one", seconds=30) == (
        1, ["waiting: one/b.log", "verdicts: 0, findings: 1"])


# Only the shift's curves are archived, unless FULL_ARCHIVE is set, since the rest take minutes to make.
def long_history():
    with open("results", "w") as log:
        for cycle in range(1_000_000):
            if 500_000 <= cycle < 510_000:
                log.write(line_for(cycle, archive(cycle, curve(cycle, 500)), hour=15))
            elif "FULL_ARCHIVE" in os.environ:
                log.write(line_for(cycle, archive(cycle, curve(cycle))))
            else:
                log.write(line_for(cycle, f"A/{cycle}-{cycle:016x}.curve"))
    assert report("--from", "2027-01-07T14:00:00Z", seconds=30) == (
        0, ["tool A: 10000 pass, 0 fail", "verdicts: 10000, findings: 0"])


signal.signal(signal.SIGIO, signal.SIG_IGN)  # This is how Linux asks for a lease back.
TOP = Path.cwd()
for case in [beside_a_watcher, odd_files, ignored_at_the_size_limit, long_history]:
    for folder in ["one", "archive/A"]:
        os.makedirs(TOP / case.__name__ / folder)
    os.chdir(TOP / case.__name__)
    began = time.monotonic()
    case()
    print(f"{case.__name__} passed in {time.monotonic() - began:.0f} s", flush=True)
