# What the Python scripts in test/ and slow/ share. Each case runs in a folder of its own, which has
# the files "tools" and "results", the folder "archive", and the watcher's standard error in "err".
import fcntl
import json
import os
import re
import signal
import subprocess
import sys
import time
from concurrent.futures import ProcessPoolExecutor
from contextlib import contextmanager
from functools import partial
from pathlib import Path

WINDOWS = {"torque": {"min": 2400, "max": 2600}, "angle": {"min": 8000, "max": 10000}}
PLACES = ["--results", "results", "--archive", "archive"]


# By default, it's a curve that passes.
def curve(cycle, torque=2500, tool="A", samples=2):
    body = "10,20\n" * (samples - 1) + f"{torque},9000\n"
    return f"tool,{tool}\ncycle,{cycle}\ntorque,angle\n{body}samples,{samples}\n"


# The results log's line for a pass of tool A.
def verdict_line(cycle, archived_as, hour=7):
    return json.dumps({"time": f"2027-01-07T{hour:02}:00:00Z", "tool": "A", "cycle": cycle,
                       "verdict": "pass", "torque": 2500, "angle": 9000, "windows": WINDOWS,
                       "file": "one/a", "archived_as": archived_as}) + "\n"


def make_an_hour_old(name):
    os.utime(name, (time.time() - 3600,) * 2)


def leave_file(name, contents="notes"):
    Path(os.fsdecode(name)).write_text(contents)
    make_an_hour_old(name)


# Another program that opens the file hangs, until the result is closed or 45 seconds have passed.
def lease(name):
    signal.signal(signal.SIGIO, signal.SIG_IGN)  # This is how Linux asks for a lease back.
    file = open(name, "r+")
    fcntl.fcntl(file, fcntl.F_SETLEASE, fcntl.F_WRLCK)
    return file


# The contents of every file below a folder, sorted.
def files_in(folder):
    return sorted(path.read_text() for path in Path(folder).rglob("*") if path.is_file())


# This leaves out a last line that's still being written.
def entries():
    return [json.loads(line) for line in Path("results").read_text().split("\n")[:-1]]


def verdicts(tool="A"):
    return [(entry["cycle"], entry["verdict"]) for entry in entries() if entry["tool"] == tool]


def stderr():
    return Path("err").read_text()


def complaints():
    return [line for line in stderr().splitlines() if not line.startswith("info: ")]


# What each "not answering" warning names.
def stalls():
    return re.findall(r'not answering \w+="(.*)"', stderr())


# Fails if the time runs out.
def wait_for(is_done, seconds, explain=lambda: "it's still not true"):
    deadline = time.monotonic() + seconds
    while not is_done():
        assert time.monotonic() < deadline, f"after {seconds:.0f} s, {explain()}"
        time.sleep(0.02)


def wait_for_message(words, seconds):
    wait_for(lambda: words in stderr(), seconds)


# This opens no file, since the watcher may be removing it.
def wait_until_taken(*folders, seconds):
    def left():
        return [name for folder in folders for _, _, names in os.walk(folder) for name in names]

    wait_for(lambda: not left(), seconds, lambda: f"these were never taken: {left()}")


# Runs $PROGRAM until the block ends, and then kills it.
@contextmanager
def watching(*arguments, ready_within=30, launch=subprocess.Popen):
    command = [os.environ["PROGRAM"], "--tools", "tools", *PLACES, *arguments]
    with open("err", "w") as err:
        watcher = launch(command, stderr=err)
    try:
        if ready_within is not None:
            wait_for_message("watching", ready_within)
        yield watcher
    finally:
        watcher.kill()
        watcher.wait()


# Returns the exit code, and the lines that it printed.
def report(*arguments, seconds, launch=subprocess.Popen):
    command = [Path(os.environ["BIN"], "curvewatch-report"), *PLACES, *arguments]
    process = launch(command, stdout=subprocess.PIPE, text=True)
    try:
        printed = process.communicate(timeout=seconds)[0]
    finally:
        process.kill()
    return process.returncode, printed.splitlines()


# A controller closes each cycle under one name, 2 seconds apart, and each has to be judged. Only
# cycle 2 fails.
def expect_each_judged(name, last_cycle):
    for cycle in range(1, last_cycle + 1):
        Path(name).write_text(curve(cycle, 900 if cycle == 2 else 2500))
        time.sleep(2)
    expected = [(cycle, "fail" if cycle == 2 else "pass") for cycle in range(1, last_cycle + 1)]
    assert (judged := verdicts()) == expected, judged


def expect_plain_stop(watcher):
    earlier = stderr()
    watcher.terminate()
    assert watcher.wait(11) == -signal.SIGTERM
    assert stderr() == earlier + "curvewatch: stopped with work unfinished\n"


def run_case(top, folders, case):
    os.mkdir(top / case.__name__)
    os.chdir(top / case.__name__)
    for folder in folders:
        os.makedirs(folder)
    Path("tools").write_text(json.dumps({"A": WINDOWS, "B": WINDOWS}))
    Path("err").touch()
    began = time.monotonic()
    try:
        case()
    except Exception as failure:
        raise AssertionError(f"{case.__name__} failed, after:\n{stderr()[-2000:]}") from failure
    print(f"{case.__name__} passed in {time.monotonic() - began:.0f} s", flush=True)


# Runs the cases that the command line names, or else all of them. Each begins with these folders.
# With threads, one case's fork would have another's file open, and Linux would refuse its lease.
def run_cases(cases, folders=(), side_by_side=True):
    chosen = [case for case in cases if case.__name__ in sys.argv[1:]] or cases
    with ProcessPoolExecutor(len(chosen) if side_by_side else 1) as pool:
        list(pool.map(partial(run_case, Path.cwd(), folders), chosen))
