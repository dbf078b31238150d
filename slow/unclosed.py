#!/usr/bin/env python3
# Runs $PROGRAM, in an empty folder, on real files that are written for over a minute with no close.
import os
import subprocess
import sys
import time
from pathlib import Path

sys.path.append(str(Path(__file__).resolve().parents[1] / "test"))
from rig import curve, files_in, run_cases, stderr, verdicts, wait_until_taken, watching


def never_closed():
    with watching("in"):
        time.sleep(1)
        with open("in/curve.csv", "wb", buffering=0) as file:
            for cycle in range(1, 16):
                file.truncate(0)
                os.pwrite(file.fileno(), curve(cycle).encode(), 0)
                time.sleep(4.9)
                assert stderr().count("still open for writing") == (cycle > 12) and not verdicts()
                time.sleep(0.1)
        wait_until_taken("in", seconds=2)
    assert verdicts() == [(15, "pass")] and files_in("archive") == [curve(15)]


# Linux reports a new modification time as a write, and no close follows it.
def only_touched():
    with watching("--settle", "5m", "in"):
        time.sleep(1)
        Path("in/a").write_text(curve(1))
        for _ in range(14):
            subprocess.run(["touch", "-c", "-m", "in/a"], check=True)
            time.sleep(5)
    assert "still open" not in stderr()


run_cases([never_closed, only_touched], folders=["in"])
