#!/usr/bin/env python3
# Whatever is done to a closed file, $PROGRAM judges it once it has been left alone. This needs real
# files, since the simulated disk doesn't report all of these as Linux does.
import itertools
import os
import subprocess
import time
from pathlib import Path

from rig import curve, run_cases, verdicts, wait_until_taken, watching

TOUCHES = {
    "set_modified": lambda file: subprocess.run(["touch", "-c", "-m", file], check=True),
    "set_both_times": lambda file: os.utime(file, (7, 7)),
    "set_mode": lambda file: file.chmod(0o600),
    "truncate": lambda file: os.truncate(file, file.stat().st_size),
    "reopen": lambda file: file.open("a").close(),
    "rename": lambda file: file.rename(f"{file}~"),
    "rename_folder": lambda file: file.parent.rename(f"{file.parent}~"),
}


def each_pair_of_touches():
    pairs = list(itertools.product(TOUCHES, repeat=2))
    for cycle in range(len(pairs)):
        os.makedirs(f"in/{cycle}/station")
    with watching("--settle", "5s", "in"):
        time.sleep(0.2)
        for cycle, pair in enumerate(pairs):
            Path(f"in/{cycle}/station", "+".join(pair)).write_text(curve(cycle))
            for touch in pair:
                [file] = Path(f"in/{cycle}").glob("*/*")
                TOUCHES[touch](file)
        # That's half the time that a file waits for a close.
        wait_until_taken("in", seconds=30)
    assert sorted(verdicts()) == [(cycle, "pass") for cycle in range(len(pairs))]


run_cases([each_pair_of_touches])
