#!/usr/bin/env python3
# Runs $PROGRAM on a long log, a backlog, a huge curve and three huge bad files, and kills it again
# and again on the way. Every cycle has to end up with one right verdict and its curve in the archive.
import json
import os
import subprocess
import time
from pathlib import Path

OLD_VERDICTS = 50_000
BACKLOG = 1_000
BAD_FILES = ["hollow.csv", "stray.img", "unfinished.csv"]
WINDOWS = {"torque": {"min": 2400, "max": 2600}, "angle": {"min": 8000, "max": 10000}}
COMMAND = [os.environ["PROGRAM"], "--tools", "tools", "--results", "results", "--archive", "archive",
           "--settle", "20ms", "one", "two"]


def torque_of(cycle):
    return 2350 + cycle % 300


def curve(cycle):
    samples = 1_000_000 if cycle == 0 else 500
    body = "10,20\n" * (samples - 1) + f"{torque_of(cycle)},9000\n"
    return f"tool,A\ncycle,{cycle}\ntorque,angle\n{body}samples,{samples}\n"


def run_until(is_done):
    with open("err", "a") as err:
        watcher = subprocess.Popen(COMMAND, stderr=err)
    try:
        deadline = time.monotonic() + 300
        while not is_done():
            assert watcher.poll() is None and time.monotonic() < deadline, Path("err").read_text()[-2000:]
            time.sleep(0.01)
    finally:
        watcher.kill()
        watcher.wait()


def waiting():
    return len(os.listdir("one")) + len(os.listdir("two"))


Path("tools").write_text(json.dumps({"A": WINDOWS}))
with open("results", "w") as log:
    for cycle in range(BACKLOG, BACKLOG + OLD_VERDICTS):
        print(json.dumps({"time": "2026-01-01T00:00:00Z", "tool": "A", "cycle": cycle, "verdict": "pass",
                          "torque": 2500, "angle": 9000, "windows": WINDOWS, "file": "x",
                          "archived_as": "x"}), file=log)

for folder, step in [("one", 1), ("two", 5)]:
    os.mkdir(folder)
    for cycle in range(0, BACKLOG + 10, step):
        Path(folder, f"{cycle}.csv").write_text(curve(cycle))
with open("one/stray.img", "w") as stray:
    stray.truncate(64 << 30)  # It's sparse, so it takes no room.
with open("one/unfinished.csv", "w") as unfinished:
    unfinished.write("tool,A\ncycle,0\ntorque,angle\n")
    unfinished.truncate(64 << 30)
with open("one/hollow.csv", "w") as hollow:
    hollow.write("tool,A\ncycle,0\ntorque,angle\n")
    hollow.seek(64 << 30)
    hollow.write("\nsamples,2\n")

for left in range(BACKLOG, 0, -200):
    run_until(lambda: waiting() <= left)
run_until(lambda: sorted(os.listdir("one")) == BAD_FILES and not os.listdir("two"))
for name in BAD_FILES:
    os.remove(f"one/{name}")

entries = [json.loads(line) for line in Path("results").read_text().splitlines()[OLD_VERDICTS:]]
assert sorted(entry["cycle"] for entry in entries) == list(range(BACKLOG))
for entry in entries:
    assert entry["verdict"] == ("pass" if 2400 <= torque_of(entry["cycle"]) <= 2600 else "fail")
    assert Path("archive", entry["archived_as"]).read_text() == curve(entry["cycle"])
assert len(list(Path("archive/A").glob("*.curve"))) == BACKLOG + 10
