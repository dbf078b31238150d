#!/usr/bin/env python3
# Runs $PROGRAM on a long log, a backlog, a huge curve and three huge bad files, and kills it again
# and again on the way. Every cycle has to end up with one right verdict and its curve in the archive.
import os
from pathlib import Path

from rig import curve, entries, run_cases, verdict_line, wait_for, watching

OLD_VERDICTS = 50_000
BACKLOG = 1_000
BAD_FILES = ["hollow.csv", "stray.img", "unfinished.csv"]


def torque_of(cycle):
    return 2350 + cycle % 300


def export_of(cycle):
    return curve(cycle, torque_of(cycle), samples=1_000_000 if cycle == 0 else 500)


def run_until(is_done):
    with watching("--settle", "20ms", "one", "two") as watcher:
        wait_for(lambda: is_done() or watcher.poll() is not None, 300)
        assert watcher.poll() is None


def write_bad_files():
    with open("one/stray.img", "w") as stray:
        stray.truncate(64 << 30)  # It's sparse, so it takes no room.
    with open("one/unfinished.csv", "w") as unfinished:
        unfinished.write("tool,A\ncycle,0\ntorque,angle\n")
        unfinished.truncate(64 << 30)
    with open("one/hollow.csv", "w") as hollow:
        hollow.write("tool,A\ncycle,0\ntorque,angle\n")
        hollow.seek(64 << 30)
        hollow.write("\nsamples,2\n")


def killed_again_and_again():
    with open("results", "w") as log:
        for cycle in range(BACKLOG, BACKLOG + OLD_VERDICTS):
            log.write(verdict_line(cycle, "x"))
    for folder, step in [("one", 1), ("two", 5)]:
        for cycle in range(0, BACKLOG + 10, step):
            Path(folder, f"{cycle}.csv").write_text(export_of(cycle))
    write_bad_files()

    for left in range(BACKLOG, 0, -200):
        run_until(lambda: len(os.listdir("one") + os.listdir("two")) <= left)
    run_until(lambda: sorted(os.listdir("one")) == BAD_FILES and not os.listdir("two"))
    for name in BAD_FILES:
        os.remove(f"one/{name}")

    new = entries()[OLD_VERDICTS:]
    assert sorted(entry["cycle"] for entry in new) == list(range(BACKLOG))
    assert Path("results").read_text().endswith("\n")
    for entry in new:
        assert entry["verdict"] == ("pass" if 2400 <= torque_of(entry["cycle"]) <= 2600 else "fail")
        assert Path("archive", entry["archived_as"]).read_text() == export_of(entry["cycle"])
    assert len(list(Path("archive/A").glob("*.curve"))) == BACKLOG + 10


run_cases([killed_again_and_again], folders=["one", "two"])
