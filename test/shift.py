#!/usr/bin/env python3
# Runs curvewatch-report beside a real watcher, on odd and leased files, and on a long history.
import fcntl
import hashlib
import os
import threading
import time
from pathlib import Path

from rig import curve, lease, leave_file, report, run_cases, verdict_line, wait_for, watching


def archive(cycle, contents):
    path = f"A/{cycle}-{hashlib.sha256(contents.encode()).hexdigest()[:16]}.curve"
    Path("archive", path).write_text(contents)
    return path


def beside_a_watcher():
    # A controller's clock is coarse, so the times are set to keep the cycles in order.
    def export(cycles):
        for cycle in cycles:
            Path("new").write_text(curve(cycle))
            os.utime("new", ns=(time.time_ns(),) * 2)
            os.rename("new", f"one/{cycle:04}")
            time.sleep(0.01)

    def is_all_judged():
        exit_code, printed = report(seconds=30)
        assert exit_code == 0, printed
        return printed == ["tool A: 2001 pass, 0 fail", "verdicts: 2001, findings: 0"]

    with watching("one"):
        export([0])
        wait_for(lambda: not os.listdir("one"), 30)
        threading.Thread(target=export, args=[range(1, 2001)], daemon=True).start()
        wait_for(is_all_judged, 270)


def odd_files():
    # The first is over the default --max-bytes, and the next would use up the memory.
    paths = [archive(cycle, curve(cycle, samples=11_000_000 if cycle == 0 else 2))
             for cycle in range(4)]
    Path("results").write_text("".join(verdict_line(*verdict) for verdict in enumerate(paths)))
    os.truncate(f"archive/{paths[1]}", 64 << 30)
    os.remove(f"archive/{paths[2]}")
    os.mkfifo(f"archive/{paths[2]}")
    os.mkfifo("archive/pipe")
    os.mkfifo("one/pipe")
    os.symlink("/", "archive/top")
    for name in [b"leased", b"a\nb", "\u00e9".encode(), b"\x80"]:
        leave_file(b"one/" + name)
    with lease("one/leased") as leased:
        assert report("one", seconds=40) == (1, [
            "tool A: 4 pass, 0 fail", f"  1 doesn't match: {paths[1]}", f"  2 not archived: {paths[2]}",
            "waiting: one/a\ufffdb", "waiting: one/leased", "waiting: one/\ufffd", "waiting: one/\u00e9",
            "verdicts: 4, findings: 6"])
        assert fcntl.fcntl(leased, fcntl.F_GETLEASE) == fcntl.F_WRLCK
    os.remove(f"archive/{paths[1]}")


# Only the shift's curves are archived, unless FULL_ARCHIVE is set, since the rest take minutes to make.
def long_history():
    with open("results", "w") as log:
        for cycle in range(1_000_000):
            if 500_000 <= cycle < 510_000:
                log.write(verdict_line(cycle, archive(cycle, curve(cycle, samples=500)), hour=15))
            elif "FULL_ARCHIVE" in os.environ:
                log.write(verdict_line(cycle, archive(cycle, curve(cycle))))
            else:
                log.write(verdict_line(cycle, f"A/{cycle}-{cycle:016x}.curve"))
    assert report("--from", "2027-01-07T14:00:00Z", seconds=30) == (
        0, ["tool A: 10000 pass, 0 fail", "verdicts: 10000, findings: 0"])


run_cases([beside_a_watcher, odd_files, long_history], folders=["one", "archive/A"],
          side_by_side=False)
