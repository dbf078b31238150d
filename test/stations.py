#!/usr/bin/env python3
# A controller reuses one name every 2 seconds, whatever goes on around it, and $PROGRAM has to judge
# each curve. The cases run side by side, each in a folder of its own.
import json
import os
import subprocess
import time
from concurrent.futures import ProcessPoolExecutor
from contextlib import contextmanager
from pathlib import Path

WINDOWS = {"torque": {"min": 2400, "max": 2600}, "angle": {"min": 8000, "max": 10000}}
PLACES = ["--results", "results", "--archive", "archive"]


def curve(cycle, tool="A"):
    torque = 900 if (tool, cycle) == ("A", 2) else 2500
    return f"tool,{tool}\ncycle,{cycle}\ntorque,angle\n10,20\n{torque},9000\nsamples,2\n"


def wait_for(is_done, seconds):
    deadline = time.monotonic() + seconds
    while not is_done():
        assert time.monotonic() < deadline, Path("err").read_text()[-2000:]
        time.sleep(0.02)


@contextmanager
def watching(folder, *others):
    os.makedirs(folder, exist_ok=True)
    with open("err", "w") as err:
        watcher = subprocess.Popen([os.environ["PROGRAM"], "--tools", "tools", *PLACES, folder, *others],
                                   stderr=err)
    try:
        wait_for(lambda: "watching" in Path("err").read_text(), 30)
        yield
    finally:
        watcher.kill()
        watcher.wait()


def send(name, last_cycle):
    for cycle in range(1, last_cycle + 1):
        Path(name).write_text(curve(cycle))
        time.sleep(2)
    entries = map(json.loads, Path("results").read_text().split("\n")[:-1])
    judged = [(entry["cycle"], entry["verdict"]) for entry in entries if entry["tool"] == "A"]
    assert judged == [(n, "fail" if n == 2 else "pass") for n in range(1, last_cycle + 1)], judged


def backlog_beside():
    os.makedirs("in/a")
    os.makedirs("in/b")
    for cycle in range(1, 30_001):
        Path(f"in/b/{cycle}.csv").write_text(curve(cycle, "B"))
    with watching("in"):
        send("in/a/curve.csv", 10)
        wait_for(lambda: not any(os.scandir("in/b")), 300)
    report = subprocess.run([Path(os.environ["BIN"], "curvewatch-report"), *PLACES, "in"],
                            stdout=subprocess.PIPE, text=True, timeout=120)
    assert (report.returncode, report.stdout.splitlines()) == (1, [
        "tool A: 9 pass, 1 fail", "  2 fail: torque 900 below 2400", "tool B: 30000 pass, 0 fail",
        "verdicts: 30010, findings: 1"]), report


def folder_above_replaced():
    with watching("line/exports"):
        time.sleep(1)
        os.rename("line", "line.old")
        os.makedirs("line/exports")
        time.sleep(1)
        Path("line.old/exports/curve.csv").write_text(curve(21))
        send("line/exports/curve.csv", 20)
        assert Path("line.old/exports/curve.csv").read_text() == curve(21)


def away_for_a_second(absence=1):
    with watching("in"):
        time.sleep(1)
        os.rename("in", "in.old")
        time.sleep(absence)
        os.mkdir("in")
        send("in/curve.csv", 10)


def away_for_an_instant():
    away_for_a_second(absence=0)


def made_again_while_held():
    with watching("in"):
        time.sleep(1)
        os.open("in", os.O_RDONLY)
        os.rmdir("in")
        os.mkdir("in")
        send("in/curve.csv", 10)


def link_repointed():
    os.mkdir("first")
    os.symlink("first", "in")
    with watching("in"):
        time.sleep(1)
        os.mkdir("second")
        os.symlink("second", "link")
        os.rename("link", "in")
        send("in/curve.csv", 10)


# The simulator refuses a start that names this link, so only the built program can show it.
def linked_subfolder():
    for folder in ["in", "st2"]:
        os.mkdir(folder)
    os.symlink("../st2", "in/st2")
    Path("st2/a").write_text(curve(1))
    os.utime("st2/a", (time.time() - 3600,) * 2)
    with watching("in"):
        time.sleep(12)  # That includes a second scan.
    assert not Path("results").read_text()
    assert all(line.startswith("info: ") for line in Path("err").read_text().splitlines())
    report = subprocess.run([Path(os.environ["BIN"], "curvewatch-report"), *PLACES, "in"],
                            stdout=subprocess.PIPE, text=True, timeout=15)
    assert (report.returncode, report.stdout) == (0, "verdicts: 0, findings: 0\n"), report
    with watching("in", "in/st2"):
        wait_for(lambda: not os.listdir("st2"), 8)
    assert '"cycle":1,"verdict":"pass"' in Path("results").read_text()


def run(case):
    os.mkdir(TOP / case.__name__)
    os.chdir(TOP / case.__name__)
    Path("tools").write_text(json.dumps({"A": WINDOWS, "B": WINDOWS}))
    case()


TOP = Path.cwd()
CASES = [backlog_beside, folder_above_replaced, away_for_a_second, away_for_an_instant,
         made_again_while_held, link_repointed, linked_subfolder]
with ProcessPoolExecutor(len(CASES)) as pool:
    list(pool.map(run, CASES))
