#!/usr/bin/env python3
# Whatever is done to a closed file, $PROGRAM judges it once it has been left alone. This needs real
# files, since the simulated disk doesn't report all of these as Linux does.
import itertools
import json
import os
import subprocess
import time
from pathlib import Path

TOUCHES = {
    "set_modified": lambda file: subprocess.run(["touch", "-c", "-m", file], check=True),
    "set_both_times": lambda file: os.utime(file, (7, 7)),
    "set_mode": lambda file: file.chmod(0o600),
    "truncate": lambda file: os.truncate(file, file.stat().st_size),
    "reopen": lambda file: file.open("a").close(),
    "rename": lambda file: file.rename(f"{file}~"),
    "rename_folder": lambda file: file.parent.rename(f"{file.parent}~"),
}


def wait_for(is_done):
    deadline = time.monotonic() + 30  # That's half the time that a file waits for a close.
    while not is_done() and time.monotonic() < deadline:
        time.sleep(0.05)


def waiting():
    return sorted(name for _, _, names in os.walk("in") for name in names)


pairs = list(itertools.product(TOUCHES, repeat=2))
for cycle in range(len(pairs)):
    os.makedirs(f"in/{cycle}/station")
window = {"min": 0, "max": 9}
Path("tools").write_text(json.dumps({"A": {"torque": window, "angle": window}}))
with open("err", "w") as err:
    watcher = subprocess.Popen([os.environ["PROGRAM"], "--tools", "tools", "--results", "results",
                                "--archive", "archive", "--settle", "5s", "in"], stderr=err)
try:
    wait_for(lambda: "watching" in Path("err").read_text())
    time.sleep(0.2)
    for cycle, pair in enumerate(pairs):
        curve = f"tool,A\ncycle,{cycle}\ntorque,angle\n1,2\nsamples,1\n"
        Path(f"in/{cycle}/station", "+".join(pair)).write_text(curve)
        for touch in pair:
            [file] = Path(f"in/{cycle}").glob("*/*")
            TOUCHES[touch](file)
    wait_for(lambda: not waiting())
finally:
    watcher.kill()
    watcher.wait()

assert not waiting(), f"these were never taken: {waiting()}"
entries = [json.loads(line) for line in Path("results").read_text().splitlines()]
assert sorted(entry["cycle"] for entry in entries) == list(range(len(pairs)))
