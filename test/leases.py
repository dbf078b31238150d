#!/usr/bin/env python3
# Runs $PROGRAM beside files that another program has leased, as file servers do.
import os
import time
from pathlib import Path

from rig import curve, files_in, lease, run_cases, stalls, verdicts, wait_for, watching


def curve_arrives(folder, seconds):
    Path("one/held").write_text(curve(1))
    released = time.monotonic() + 30
    with lease("one/held") as held, watching("one", "two"):
        time.sleep(2)
        Path(folder, "new").write_text(curve(2, 2399))
        wait_for(lambda: verdicts() == [(2, "fail")], seconds)
        wait_for(stalls, released - 15 - time.monotonic())
        time.sleep(released - time.monotonic())
        held.close()
        wait_for(lambda: not os.listdir("one"), 60)
    assert verdicts() == [(2, "fail"), (1, "pass")]
    assert files_in("archive/A") == [curve(1), curve(2, 2399)]
    assert stalls() == ["one/held"]


def curve_elsewhere():
    curve_arrives("two", seconds=2)


def curve_beside():
    curve_arrives("one", seconds=6)


def reused_name_elsewhere():
    Path("one/note").write_text("notes")
    with lease("one/note"), watching("one", "two", ready_within=None):
        for cycle in range(20):
            Path("two/last.csv").write_text(curve(cycle))
            time.sleep(2)
        assert verdicts() == [(cycle, "pass") for cycle in range(20)]
        assert files_in("archive/A") == sorted(map(curve, range(20)))


run_cases([curve_elsewhere, curve_beside, reused_name_elsewhere], folders=["one", "two"])
