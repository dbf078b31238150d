#!/usr/bin/env python3
# Runs $PROGRAM beside files that another program has leased, as file servers do. Opening one then
# hangs for up to 45 seconds. The cases run side by side, each in a folder of its own.
import fcntl
import json
import os
import re
import signal
import subprocess
import time
from concurrent.futures import ProcessPoolExecutor
from pathlib import Path

WINDOWS = {"torque": {"min": 2400, "max": 2600}, "angle": {"min": 8000, "max": 10000}}


def curve(cycle, torque=2500):
    return f"tool,A\ncycle,{cycle}\ntorque,angle\n10,20\n{torque},9000\nsamples,2\n"


def becomes_true(seconds, is_done):
    deadline = time.monotonic() + seconds
    while not is_done() and time.monotonic() < deadline:
        time.sleep(0.02)
    return is_done()


class Line:
    def __init__(self, name):
        self.top = Path(name)
        for folder in ["one", "two"]:
            (self.top / folder).mkdir(parents=True)
        self.write("tools", json.dumps({"A": WINDOWS}))
        self.write("results", "")
        self.watcher = None

    def write(self, name, contents):
        (self.top / name).write_text(contents)

    # The lease lasts until the result is closed.
    def lease(self, name, contents):
        self.write(name, contents)
        file = open(self.top / name, "r+")
        fcntl.fcntl(file, fcntl.F_SETLEASE, fcntl.F_WRLCK)
        return file

    def start(self, *wrapper):
        with open(self.top / "err", "w") as err:
            self.watcher = subprocess.Popen(
                [*wrapper, os.environ["PROGRAM"], "--tools", "tools", "--results", "results",
                 "--archive", "archive", "one", "two"], cwd=self.top, stderr=err)

    def verdicts(self):
        lines = (self.top / "results").read_text().split("\n")[:-1]
        return [(entry["cycle"], entry["verdict"]) for entry in map(json.loads, lines)]

    def files_in(self, folder):
        return sorted(path.read_text() for path in (self.top / folder).iterdir())

    def log(self):
        return (self.top / "err").read_text()

    def stalls(self):
        return re.findall(r'not answering \w+="(.*)"', self.log())


def curve_arrives(line, folder, seconds):
    with line.lease("one/held", curve(1)):
        line.start()
        released = time.monotonic() + 30
        time.sleep(2)
        line.write(f"{folder}/new", curve(2, 2399))
        assert becomes_true(seconds, lambda: line.verdicts() == [(2, "fail")]), line.log()
        assert becomes_true(released - 15 - time.monotonic(), line.stalls), line.log()
        time.sleep(released - time.monotonic())
    assert becomes_true(60, lambda: not os.listdir(line.top / "one")), line.log()
    assert line.verdicts() == [(2, "fail"), (1, "pass")]
    assert line.files_in("archive/A") == [curve(1), curve(2, 2399)]
    assert line.stalls() == ["one/held"], line.log()


def curve_elsewhere(line):
    curve_arrives(line, "two", seconds=2)


def curve_beside(line):
    curve_arrives(line, "one", seconds=6)


def reused_name_elsewhere(line):
    with line.lease("one/note", "notes"):
        line.start()
        for cycle in range(20):
            line.write("two/last.csv", curve(cycle))
            time.sleep(2)
        assert line.verdicts() == [(cycle, "pass") for cycle in range(20)], line.log()
        assert line.files_in("archive/A") == sorted(map(curve, range(20)))


def expect_plain_stop(line):
    earlier = line.log()
    line.watcher.terminate()
    assert line.watcher.wait(11) == -signal.SIGTERM
    assert line.log() == earlier + "curvewatch: stopped with work unfinished\n", line.log()


def signal_during_a_stall(line):
    with line.lease("one/held", curve(1)):
        line.start()
        assert becomes_true(15, line.stalls), line.log()
        expect_plain_stop(line)
    line.start()
    assert becomes_true(15, lambda: not os.listdir(line.top / "one")), line.log()
    assert line.verdicts() == [(1, "pass")] and "repeated" not in line.log()


def signal_during_a_stalled_start(line):
    with line.lease("results", ""):
        line.start()
        time.sleep(2)
        expect_plain_stop(line)


def second_interrupt(line):
    with line.lease("one/held.csv", curve(1)):
        line.start("env", "--default-signal=INT")
        assert becomes_true(15, line.stalls), line.log()
        earlier = line.log()
        line.watcher.send_signal(signal.SIGINT)
        time.sleep(1)
        assert line.watcher.poll() is None
        line.watcher.send_signal(signal.SIGINT)
        assert line.watcher.wait(1) == -signal.SIGINT and line.log() == earlier, line.log()


def ignored_hangup(line):
    line.start("env", "--ignore-signal=HUP")
    assert becomes_true(5, lambda: "watching" in line.log())
    line.watcher.send_signal(signal.SIGHUP)
    time.sleep(12)  # That outlasts a signal's grace.
    line.write("one/a", curve(1))
    assert becomes_true(8, lambda: not os.listdir(line.top / "one")), line.log()
    assert line.verdicts() == [(1, "pass")]
    line.watcher.terminate()
    assert line.watcher.wait(1) == -signal.SIGTERM
    assert all(entry.startswith("info: ") for entry in line.log().splitlines()), line.log()


def run(case):
    line = Line(case.__name__)
    try:
        case(line)
    finally:
        if line.watcher:
            line.watcher.kill()
            line.watcher.wait()


signal.signal(signal.SIGIO, signal.SIG_IGN)  # This is how Linux asks for a lease back.
CASES = [curve_elsewhere, curve_beside, reused_name_elsewhere, signal_during_a_stall,
         signal_during_a_stalled_start, second_interrupt, ignored_hangup]
# With threads, one case's fork would have another's file open, and Linux would refuse its lease.
with ProcessPoolExecutor(len(CASES)) as pool:
    list(pool.map(run, CASES))
