#!/usr/bin/env python3
# Runs $PROGRAM on a station whose folder is beside a backlog, is replaced, or is a link. Its
# controller mostly reuses one name, so a curve that isn't judged promptly is lost.
import os
import time
from pathlib import Path

from rig import (complaints, curve, expect_each_judged, leave_file, report, run_cases, verdicts,
                 wait_for, watching)


def backlog_beside():
    os.makedirs("in/a")
    os.makedirs("in/b")
    for cycle in range(1, 30_001):
        Path(f"in/b/{cycle}.csv").write_text(curve(cycle, tool="B"))
    with watching("in"):
        expect_each_judged("in/a/curve.csv", 10)
        wait_for(lambda: not any(os.scandir("in/b")), 300)
    assert (printed := report("in", seconds=120)) == (1, [
        "tool A: 9 pass, 1 fail", "  2 fail: torque 900 below 2400", "tool B: 30000 pass, 0 fail",
        "verdicts: 30010, findings: 1"]), printed


def folder_above_replaced():
    os.makedirs("line/exports")
    with watching("line/exports"):
        time.sleep(1)
        os.rename("line", "line.old")
        os.makedirs("line/exports")
        time.sleep(1)
        Path("line.old/exports/curve.csv").write_text(curve(21))
        expect_each_judged("line/exports/curve.csv", 20)
        assert Path("line.old/exports/curve.csv").read_text() == curve(21)


def away_for_a_second(absence=1):
    os.mkdir("in")
    with watching("in"):
        time.sleep(1)
        os.rename("in", "in.old")
        time.sleep(absence)
        os.mkdir("in")
        expect_each_judged("in/curve.csv", 10)


def away_for_an_instant():
    away_for_a_second(absence=0)


def made_again_while_held():
    os.mkdir("in")
    with watching("in"):
        time.sleep(1)
        os.open("in", os.O_RDONLY)
        os.rmdir("in")
        os.mkdir("in")
        expect_each_judged("in/curve.csv", 10)


def link_repointed():
    os.mkdir("first")
    os.symlink("first", "in")
    with watching("in"):
        time.sleep(1)
        os.mkdir("second")
        os.symlink("second", "link")
        os.rename("link", "in")
        expect_each_judged("in/curve.csv", 10)


# The simulator refuses a start that names this link, so only the built program can show it.
def linked_subfolder():
    for folder in ["in", "st2"]:
        os.mkdir(folder)
    os.symlink("../st2", "in/st2")
    leave_file("st2/a", curve(1))
    with watching("in"):
        time.sleep(12)  # That includes a second scan.
    assert not verdicts() and not complaints()
    assert report("in", seconds=15) == (0, ["verdicts: 0, findings: 0"])
    with watching("in", "in/st2"):
        wait_for(lambda: not os.listdir("st2"), 8)
    assert verdicts() == [(1, "pass")]


run_cases([backlog_beside, folder_above_replaced, away_for_a_second, away_for_an_instant,
           made_again_while_held, link_repointed, linked_subfolder])
