#!/usr/bin/env python3
# Runs $PROGRAM and $BIN/curvewatch-report, in an empty folder, on shares that hang or crawl. That
# shows what the simulated disk can't, such as a lock in the runtime, or a thread that leaks. It's
# for x86-64, and takes about 20 minutes.
import itertools
import os
import sys
import threading
import time
from contextlib import contextmanager
from pathlib import Path

sys.path.append(str(Path(__file__).resolve().parents[1] / "test"))
from held_calls import Share
from rig import (curve, expect_each_judged, expect_plain_stop, files_in, leave_file, report,
                 run_cases, stalls, stderr, verdicts, wait_for, wait_until_taken, watching)


@contextmanager
def watching_on(share, *options):
    with watching(*options, "one", "two", ready_within=5, launch=share.launch) as watcher:
        time.sleep(1)
        yield watcher


def expect_taken(name, cycle, seconds):
    Path(name).write_text(curve(cycle))
    wait_for(lambda: (cycle, "pass") in verdicts() and not os.path.exists(name), seconds)


def count_threads_and_files(watcher):
    return [len(os.listdir(f"/proc/{watcher.pid}/{kind}")) for kind in ["task", "fd"]]


def dead_share(place="one", beside="two/a", minutes=10):
    share = Share()
    with watching_on(share) as watcher:
        Path("one/station/a").write_text(curve(5))
        share.hold(place)
        wait_for(stalls, 15)
        Path(beside).write_text(curve(5, 2601))
        wait_for(lambda: verdicts() == [(5, "fail")], 2)
        time.sleep(30)
        earlier = count_threads_and_files(watcher)
        time.sleep(minutes * 60)
        # Two workers can overlap by chance, and a scan may have a folder or two open.
        assert all(now <= then + 6 for now, then in zip(count_threads_and_files(watcher), earlier))
        share.recover()
        wait_until_taken("one", "two", seconds=15)
    assert verdicts() == [(5, "fail")] and stderr().count("repeated cycle") == 1
    assert files_in("archive") == [curve(5), curve(5, 2601)] and stalls() == [place]


def dead_subfolder():
    dead_share("one/station", "one/b", minutes=18)


def dead_file():
    dead_share("one/station/a", "one/station/b", minutes=1)


def stuck_removal(call="rename"):
    share = Share()
    with watching_on(share) as watcher:
        share.hold("one", [call])
        Path("one/a").write_text(curve(6))
        wait_for(verdicts, 2)
        time.sleep(0.5)
        share.hold("one")
        expect_taken("two/a", 7, seconds=2)
        expect_plain_stop(watcher)
    share.recover()
    with watching_on(share):
        wait_until_taken("one", seconds=2)
    assert verdicts() == [(6, "pass"), (7, "pass")]
    assert files_in("archive") == [curve(6), curve(7)]


def stuck_unlink():
    stuck_removal("unlink")


def stuck_watch():
    share = Share()
    with watching_on(share) as watcher:
        share.hold("one/new")
        os.mkdir("one/new")
        time.sleep(1)
        expect_taken("two/a", 1, seconds=2)
        expect_taken("one/a", 2, seconds=15)
        expect_plain_stop(watcher)


def slow_share(place="one", delay=6):
    share = Share()
    with watching_on(share):
        share.hold(place, seconds=delay)
        Path("one/station/a").write_text(curve(1, 2600))
        time.sleep(20)
        expect_taken("two/a", 2, seconds=2)
        wait_until_taken("one/station", seconds=delay * 400)
    assert verdicts() == [(2, "pass"), (1, "pass")] and "repeated" not in stderr()
    assert files_in("archive") == [curve(1, 2600), curve(2)] and stalls() == [place]


def slow_subfolder():
    slow_share("one/station", delay=5)


def beside_status_files():
    for count in range(200):
        Path(f"one/station/{count}.log").write_text("ready")
    leave_file("one/station/old.csv", curve(1, tool="B"))
    share = Share()
    share.hold("one/station", seconds=0.02)
    with watching_on(share, "--ignore", "*.log"):
        time.sleep(4)
        expect_each_judged("one/curve.csv", 30)
    assert verdicts("B") == [(1, "pass")] and ".log" not in stderr()


# The share has a backlog in many subfolders, so the watch takes a long time to walk it too.
def beside_slow_tree(delay=0.02, place="one/station", station="one", is_moved_in=False):
    for count in range(400):
        os.makedirs(f"tree/{count % 100}", exist_ok=True)
        Path(f"tree/{count % 100}/{count}.csv").write_text(curve(count, tool="B"))
    os.makedirs(station, exist_ok=True)
    share = Share()
    if not is_moved_in:
        share.hold(place, seconds=delay)
        os.rename("tree", place)
    with watching_on(share):
        if is_moved_in:
            share.hold(place, seconds=delay)
            os.rename("tree", place)
        expect_each_judged(f"{station}/curve.csv", 40)
    assert verdicts("B") and "error" not in stderr()


def beside_slower_tree():
    beside_slow_tree(0.2, "one/station/share", "one/station/other")


def beside_new_slow_tree():
    beside_slow_tree(station="one/other", is_moved_in=True)


def beside_crawling_tree():
    os.mkdir("one/station/inner")
    share = Share()
    share.hold("one/station", seconds=2)
    with watching_on(share):
        expect_each_judged("one/curve.csv", 20)


def beside_slow_stations():
    for count in range(2000):
        os.makedirs(f"one/slow{count % 20}", exist_ok=True)
        Path(f"one/slow{count % 20}/{count}.csv").write_text(curve(count, tool="B"))
    share = Share()
    share.hold_if(lambda call, path: path.startswith("one/slow"), seconds=0.02)
    with watching_on(share):
        time.sleep(4)
        expect_each_judged("one/station/curve.csv", 60)
    assert verdicts("B")


def among_invalid_files():
    for count in range(200):
        Path(f"one/{count}").write_text("a shopping list\n")
    share = Share()
    with watching_on(share):
        wait_for(lambda: stderr().count("invalid file") == 200, 10)
        share.hold("one", seconds=0.02)
        time.sleep(16)  # By now they're being read again.
        expect_taken("one/new.csv", 1, seconds=10)


# Returns what a report with no verdicts prints. It has to have findings.
def report_on(share, *arguments, seconds=15):
    os.makedirs("archive", exist_ok=True)
    Path("results").touch()
    exit_code, printed = report(*arguments, seconds=seconds, launch=share.launch)
    assert exit_code == 1, printed
    return printed


def report_on_dead_share():
    leave_file("one/station/a")
    os.symlink("one", "link")
    share = Share()
    share.hold("two")
    assert report_on(share, "two", "one", "three", "link") == [
        "can't list: two", "waiting: one/station/a", "can't list: three", "waiting: link/station/a",
        "verdicts: 0, findings: 4"]


def ignoring_on_dead_share():
    leave_file("one/Thumbs.db")
    share = Share()
    share.hold("two")
    assert report_on(share, "--ignore", "*", "two", "one") == [
        "can't list: two", "verdicts: 0, findings: 1"]


def report_as_share_stops():
    names = ["one/station/a", "one/station2/a", "one/z", "two/a"]
    os.mkdir("one/station2")
    for name in names:
        leave_file(name)
    share = Share()
    for answers in itertools.count():
        asked = set()

        # Each call has a thread of its own here. A close asks nothing, so it isn't counted.
        def is_held(call, path):
            is_on_share = f"{path}/".startswith("one/")
            if is_on_share and call != "close":
                asked.add(threading.current_thread())
            return is_on_share and len(asked) > answers

        share.hold_if(is_held)
        printed = report_on(share, "one", "two")[:-1]
        if len(asked) <= answers:
            break
        assert printed == ["can't list: one", "waiting: two/a"], (answers, printed)
        share.recover()
        time.sleep(0.5)
    assert answers > 15 and printed == [f"waiting: {name}" for name in names]

    share.hold("one", ["close"])
    assert report_on(share, "one")[:-1] == ["can't list: one"]


def report_on_slow_share():
    names = [f"one/station/{letter * 200}{count}" for letter in "ab" for count in range(10, 99)]
    for name in names:
        leave_file(name)
    share = Share()
    share.hold("one", ["openat2", "getdents", "close"], seconds=6)
    assert report_on(share, "one", seconds=120)[:-1] == [f"waiting: {name}" for name in names]


run_cases([stuck_removal, stuck_unlink, stuck_watch, dead_file, dead_share, dead_subfolder,
           slow_share, slow_subfolder, beside_status_files, beside_slow_tree, beside_slower_tree,
           beside_new_slow_tree, beside_crawling_tree, beside_slow_stations, among_invalid_files,
           report_on_dead_share, ignoring_on_dead_share, report_as_share_stops,
           report_on_slow_share], folders=["one/station", "two"])
