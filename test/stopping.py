#!/usr/bin/env python3
# Sends $PROGRAM signals while a leased file holds it up, and one that it was started to ignore.
import os
import signal
import subprocess
import time
from functools import partial
from pathlib import Path

from rig import (complaints, curve, expect_plain_stop, lease, run_cases, stalls, stderr, verdicts,
                 wait_for, watching)


def inheriting(number, handling):
    return partial(subprocess.Popen, preexec_fn=lambda: signal.signal(number, handling))


def signal_during_a_stall():
    Path("one/held").write_text(curve(1))
    with lease("one/held"), watching("one", "two") as watcher:
        wait_for(stalls, 15)
        expect_plain_stop(watcher)
    with watching("one", "two"):
        wait_for(lambda: not os.listdir("one"), 15)
    assert verdicts() == [(1, "pass")] and "repeated" not in stderr()


def signal_during_a_stalled_start():
    Path("results").touch()
    with lease("results"), watching("one", "two", ready_within=None) as watcher:
        time.sleep(2)
        expect_plain_stop(watcher)


def second_interrupt():
    Path("one/held.csv").write_text(curve(1))
    launch = inheriting(signal.SIGINT, signal.SIG_DFL)  # A script in the background ignores it.
    with lease("one/held.csv"), watching("one", launch=launch) as watcher:
        wait_for(stalls, 15)
        earlier = stderr()
        watcher.send_signal(signal.SIGINT)
        time.sleep(1)
        assert watcher.poll() is None
        watcher.send_signal(signal.SIGINT)
        assert watcher.wait(1) == -signal.SIGINT and stderr() == earlier


def ignored_hangup():
    with watching("one", launch=inheriting(signal.SIGHUP, signal.SIG_IGN)) as watcher:
        watcher.send_signal(signal.SIGHUP)
        time.sleep(12)  # That outlasts a signal's grace.
        Path("one/a").write_text(curve(1))
        wait_for(lambda: not os.listdir("one"), 8)
        assert verdicts() == [(1, "pass")]
        watcher.terminate()
        assert watcher.wait(1) == -signal.SIGTERM and not complaints()


run_cases([signal_during_a_stall, signal_during_a_stalled_start, second_interrupt, ignored_hangup],
          folders=["one", "two"])
