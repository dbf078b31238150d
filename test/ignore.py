#!/usr/bin/env python3
# Runs both programs with --ignore on real files: odd names, a lease, renames and a crowded folder.
import os
from pathlib import Path

from rig import (complaints, curve, lease, leave_file, make_an_hour_old, report, run_cases,
                 wait_for_message, watching)

CROWD = 50_000
PATTERNS = [b"*.log", b"\xff*", "\u00e9*".encode(), b"\xc3*"] + [b"*x%d*" % n for n in range(100)]
OPTIONS = [word for pattern in PATTERNS for word in ["--ignore", pattern]]


def odd_files_in_a_crowd():
    os.mkdir("in/crowd")
    for count in range(CROWD):
        leave_file(f"in/crowd/{count}.log", "ready")
    ignored = [b"\xff.csv", "\u00e9.csv".encode(), b"\xc3.csv", b"a\n.log", b"0" * 251 + b".log"]
    for name in ignored:
        leave_file(b"in/" + name, "junk")
    leave_file("in/held.log", curve(3))
    leave_file("in/miscounted.log", curve(9).replace("10,20\n", "10,20\n" * 500_000))
    leave_file("in/huge.log", "")
    os.truncate("in/huge.log", 64 << 30)  # It's sparse, so it takes no room.
    make_an_hour_old("in/huge.log")
    ignored += [b"miscounted.log", b"huge.log"]
    leave_file(b"in/\xfe.csv", "junk")
    leave_file("in/\u00e8.csv", curve(1))  # It begins with the byte C3, but not as a character.
    leave_file("in/2.log", curve(2).replace("samples,2\n", ""))

    with lease("in/held.log") as held, watching("in", *OPTIONS) as watcher:
        wait_for_message("cycle=1 ", 60)
        os.rename("in/2.log", "in/2.csv")
        wait_for_message('incomplete file file="in/2.csv"', 60)
        with open("in/2.csv", "a") as file:
            file.write("samples,2\n")
        wait_for_message("cycle=2 ", 60)
        wait_for_message('not answering path="in/held.log"', 60)
        assert (printed := report("in", *OPTIONS, seconds=60)) == (1, [
            "tool A: 2 pass, 0 fail", "waiting: in/held.log", "waiting: in/\ufffd.csv",
            "verdicts: 2, findings: 2"]), printed
        held.close()
        wait_for_message("cycle=3 ", 60)
        watcher.terminate()  # Unlike a kill, this lets it finish the file in hand.
        watcher.wait()

    assert len(complaints()) == 3 and sum("incomplete file" in line for line in complaints()) == 2
    assert set(os.listdir(b"in")) == {*ignored, b"\xfe.csv", b"crowd"}


# Both files begin and end like a curve, and only the smaller is read whole.
def report_at_the_size_limit():
    os.mkdir("archive")
    Path("results").touch()
    ending = b"\nsamples,2\n"
    for name, size in [("in/a.log", 64_000_000), ("in/b.log", 64_000_001)]:
        with open(name, "wb") as file:
            file.write(b"tool,A\ncycle,1\ntorque,angle\n")
            file.seek(size - len(ending))
            file.write(ending)
        make_an_hour_old(name)
    assert report("--ignore", "*.log", "in", seconds=30) == (
        1, ["waiting: in/b.log", "verdicts: 0, findings: 1"])


run_cases([odd_files_in_a_crowd, report_at_the_size_limit], folders=["in"])
