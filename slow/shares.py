#!/usr/bin/env python3
# Runs $PROGRAM and $BIN/curvewatch-report, in an empty folder, on shares that hang or crawl. A
# seccomp filter sends each of their file calls here, to be held up if it's on the share. That shows
# what the simulated disk can't, such as a lock in the runtime, or a thread that leaks. It's for
# x86-64, and takes about 20 minutes.
import ctypes
import fcntl
import itertools
import json
import os
import signal
import socket
import struct
import subprocess
import sys
import threading
import time
from concurrent.futures import ProcessPoolExecutor
from pathlib import Path

WINDOWS = {"torque": {"min": 2400, "max": 2600}, "angle": {"min": 8000, "max": 10000}}

# Each call's first argument is a descriptor. With the second group, a name follows it.
ON_FILE = {3: "close", 17: "pread", 138: "fstatfs", 217: "getdents", 327: "preadv2"}
ON_NAME = {254: "add_watch", 257: "openat", 262: "fstatat", 263: "unlink", 316: "rename",
           332: "statx", 437: "openat2"}
CALLS = ON_FILE | ON_NAME
RECEIVE, SEND = 0xC0502100, 0xC0182101


def curve(cycle, torque=2500, tool="A"):
    return f"tool,{tool}\ncycle,{cycle}\ntorque,angle\n10,20\n{torque},9000\nsamples,2\n"


def becomes_true(seconds, is_done):
    deadline = time.monotonic() + seconds
    while not is_done() and time.monotonic() < deadline:
        time.sleep(0.02)
    return is_done()


def install_filter(to_parent):
    rules = [(0x20, 0, 0, 0)]
    for number in CALLS:
        rules += [(0x15, 0, 1, number), (0x06, 0, 0, 0x7FC00000)]
    rules += [(0x06, 0, 0, 0x7FFF0000)]
    code = ctypes.create_string_buffer(b"".join(struct.pack("HBBI", *rule) for rule in rules))
    libc = ctypes.CDLL(None)
    libc.prctl(38, 1, 0, 0, 0)  # No new privileges.
    listener = libc.syscall(317, 1, 8, struct.pack("HP", len(rules), ctypes.addressof(code)))
    socket.send_fds(to_parent, [b"x"], [listener])


def path_of(thread, number, descriptor, address):
    descriptor = ctypes.c_int(descriptor).value
    path = os.readlink(f"/proc/{thread}/" + ("cwd" if descriptor == -100 else f"fd/{descriptor}"))
    if number in ON_NAME:
        with open(f"/proc/{thread}/mem", "rb", buffering=0) as memory:
            name = os.pread(memory.fileno(), 256, address).split(b"\0")[0].decode()
        if name.startswith("/proc/self/"):
            name = os.readlink(name.replace("self", str(thread)))
        path = os.path.join(path, name)
    return os.path.relpath(path)


class Line:
    # `hangs(call, path)` says whether a call has to wait. With `delay`, it only waits that long.
    def __init__(self):
        self.hangs, self.delay, self.watcher = lambda call, path: False, None, None
        for folder in ["one/station", "two"]:
            os.makedirs(folder)
        Path("tools").write_text(json.dumps({"A": WINDOWS, "B": WINDOWS}))

    def launch(self, *command):
        ours, theirs = socket.socketpair()
        threading.Thread(target=self.serve, args=[ours], daemon=True).start()
        with open("err", "w") as err:
            self.watcher = subprocess.Popen(
                [*command, "--results", "results", "--archive", "archive"],
                stdout=subprocess.PIPE, stderr=err, text=True,
                preexec_fn=lambda: install_filter(theirs))

    def start(self, *options):
        self.launch(os.environ["PROGRAM"], "--tools", "tools", *options, "one", "two")
        assert becomes_true(5, lambda: "watching" in self.log())
        time.sleep(1)

    def stop_during_stall(self):
        self.watcher.terminate()
        assert self.watcher.wait(11) == -signal.SIGTERM
        assert self.log().endswith("\ncurvewatch: stopped with work unfinished\n")

    def kill(self):
        self.watcher.kill()
        self.watcher.wait()

    # A controller closes each cycle in turn under one name, and each has to be judged.
    def send(self, name, last_cycle):
        for cycle in range(1, last_cycle + 1):
            Path(name).write_text(curve(cycle, 900 if cycle == 2 else 2500))
            time.sleep(2)
        expected = [(n, "fail" if n == 2 else "pass") for n in range(1, last_cycle + 1)]
        assert self.verdicts() == expected, self.verdicts()

    # Stops the watcher, and returns what a report prints.
    def report(self, *arguments, seconds=15):
        self.kill()
        self.launch(Path(os.environ["BIN"], "curvewatch-report"), *arguments)
        printed = self.watcher.communicate(timeout=seconds)[0]
        assert self.watcher.returncode == 1
        return printed.splitlines()

    def serve(self, from_child):
        [listener] = socket.recv_fds(from_child, 1, 1)[1]
        watcher = self.watcher
        while self.watcher is watcher or self.watcher.returncode is None:
            try:
                call = struct.unpack("QIIiIQ6Q", fcntl.ioctl(listener, RECEIVE, bytes(80)))
            except OSError:
                time.sleep(0.01)  # Its caller was interrupted.
                continue
            threading.Thread(target=self.answer, args=[listener, call], daemon=True).start()

    def answer(self, listener, call):
        identity, thread, _, number, _, _, descriptor, address, *_ = call
        try:
            path = path_of(thread, number, descriptor, address)
            becomes_true(self.delay or 3600, lambda: not self.hangs(CALLS[number], path))
        except OSError:
            pass  # The descriptor isn't open.
        try:
            fcntl.ioctl(listener, SEND, struct.pack("QqiI", identity, 0, 0, 1))
        except OSError:
            pass  # The caller has gone.

    def stall(self, place, calls=CALLS.values()):
        self.hangs = lambda call, path: call in calls and f"{path}/".startswith(f"{place}/")

    def verdicts(self, tool="A"):
        entries = map(json.loads, Path("results").read_text().split("\n")[:-1])
        return [(entry["cycle"], entry["verdict"]) for entry in entries if entry["tool"] == tool]

    def log(self):
        return Path("err").read_text()

    def stalls(self):
        return [line.split('"')[1] for line in self.log().splitlines() if "not answering" in line]

    def holdings(self):
        return [len(os.listdir(f"/proc/{self.watcher.pid}/{kind}")) for kind in ["task", "fd"]]

    def judges(self, name, cycle, seconds):
        Path(name).write_text(curve(cycle))
        return becomes_true(seconds, lambda: (cycle, "pass") in self.verdicts()
                            and not os.path.exists(name))


def files_in(folder):
    return sorted(path.read_text() for path in Path(folder).rglob("*") if path.is_file())


def dead_share(line, place="one", beside="two/a", minutes=10):
    Path("one/station/a").write_text(curve(5))
    line.stall(place)
    assert becomes_true(15, line.stalls)
    Path(beside).write_text(curve(5, 2601))
    assert becomes_true(2, lambda: line.verdicts() == [(5, "fail")])
    time.sleep(30)
    earlier = line.holdings()
    time.sleep(minutes * 60)
    # Two workers can overlap by chance, and a scan may have a folder or two open.
    assert all(now <= then + 6 for now, then in zip(line.holdings(), earlier))
    line.stall("nothing")
    assert becomes_true(15, lambda: not files_in("one") + files_in("two"))
    assert line.verdicts() == [(5, "fail")] and line.log().count("repeated cycle") == 1
    assert files_in("archive") == [curve(5), curve(5, 2601)] and line.stalls() == [place]


def dead_subfolder(line):
    dead_share(line, "one/station", "one/b", minutes=18)


def dead_file(line):
    dead_share(line, "one/station/a", "one/station/b", minutes=1)


def stuck_removal(line, call="rename"):
    line.stall("one", [call])
    Path("one/a").write_text(curve(6))
    assert becomes_true(2, line.verdicts)
    time.sleep(0.5)
    line.stall("one")
    assert line.judges("two/a", 7, seconds=2)
    line.stop_during_stall()
    line.stall("nothing")
    line.start()
    assert becomes_true(2, lambda: not files_in("one"))
    assert line.verdicts() == [(6, "pass"), (7, "pass")]
    assert files_in("archive") == [curve(6), curve(7)]


def stuck_unlink(line):
    stuck_removal(line, "unlink")


def stuck_watch(line):
    line.stall("one/new")
    os.mkdir("one/new")
    time.sleep(1)
    assert line.judges("two/a", 1, seconds=2) and line.judges("one/a", 2, seconds=15)
    line.stop_during_stall()


def slow_share(line, place="one", delay=6):
    line.delay = delay
    line.stall(place)
    Path("one/station/a").write_text(curve(1, 2600))
    time.sleep(20)
    assert line.judges("two/a", 2, seconds=2)
    assert becomes_true(delay * 400, lambda: not os.listdir("one/station"))
    assert line.verdicts() == [(2, "pass"), (1, "pass")] and "repeated" not in line.log()
    assert files_in("archive") == [curve(1, 2600), curve(2)] and line.stalls() == [place]


def slow_subfolder(line):
    slow_share(line, "one/station", delay=5)


def beside_status_files(line):
    line.kill()
    for count in range(200):
        Path(f"one/station/{count}.log").write_text("ready")
    Path("one/station/old.csv").write_text(curve(1, tool="B"))
    os.utime("one/station/old.csv", (time.time() - 3600,) * 2)
    line.delay = 0.02
    line.stall("one/station")
    line.start("--ignore", "*.log")
    time.sleep(4)
    line.send("one/curve.csv", 30)
    assert line.verdicts("B") == [(1, "pass")] and ".log" not in line.log()


# The share has a backlog in many subfolders, so the watch takes a long time to walk it too.
def beside_slow_tree(line, delay=0.02, share="one/station", station="one", is_moved_in=False):
    for count in range(400):
        os.makedirs(f"tree/{count % 100}", exist_ok=True)
        Path(f"tree/{count % 100}/{count}.csv").write_text(curve(count, tool="B"))
    os.makedirs(station, exist_ok=True)
    if not is_moved_in:
        line.kill()
    line.delay = delay
    line.stall(share)
    os.rename("tree", share)
    if not is_moved_in:
        line.start()
    line.send(f"{station}/curve.csv", 40)
    assert line.verdicts("B") and "error" not in line.log()


def beside_slower_tree(line):
    beside_slow_tree(line, 0.2, "one/station/share", "one/station/other")


def beside_new_slow_tree(line):
    beside_slow_tree(line, station="one/other", is_moved_in=True)


def beside_crawling_tree(line):
    line.kill()
    os.mkdir("one/station/inner")
    line.delay = 2
    line.stall("one/station")
    line.start()
    line.send("one/curve.csv", 20)


def beside_slow_stations(line):
    line.kill()
    for count in range(2000):
        os.makedirs(f"one/slow{count % 20}", exist_ok=True)
        Path(f"one/slow{count % 20}/{count}.csv").write_text(curve(count, tool="B"))
    line.delay = 0.02
    line.hangs = lambda call, path: path.startswith("one/slow")
    line.start()
    time.sleep(4)
    line.send("one/station/curve.csv", 60)
    assert line.verdicts("B")


def among_invalid_files(line):
    for count in range(200):
        Path(f"one/{count}").write_text("a shopping list\n")
    assert becomes_true(10, lambda: line.log().count("invalid file") == 200)
    line.delay = 0.02
    line.stall("one")
    time.sleep(16)  # By now they're being read again.
    assert line.judges("one/new.csv", 1, seconds=10)


def never_closed(line):
    with open("one/curve.csv", "wb", buffering=0) as file:
        for cycle in range(1, 16):
            file.truncate(0)
            os.pwrite(file.fileno(), curve(cycle).encode(), 0)
            time.sleep(4.9)
            assert line.log().count("still open for writing") == (cycle > 12) and not line.verdicts()
            time.sleep(0.1)
    assert becomes_true(2, lambda: not files_in("one"))
    assert line.verdicts() == [(15, "pass")] and files_in("archive") == [curve(15)]


# Linux reports a new modification time as a write, and no close follows it.
def only_touched(line):
    line.kill()
    line.start("--settle", "5m")
    Path("one/a").write_text(curve(1))
    for _ in range(14):
        subprocess.run(["touch", "-c", "-m", "one/a"], check=True)
        time.sleep(5)
    assert "still open" not in line.log()


def leave_file(name):
    Path(name).write_text("notes")
    os.utime(name, (0, 0))


def report_on_dead_share(line):
    leave_file("one/station/a")
    os.symlink("one", "link")
    line.stall("two")
    assert line.report("two", "one", "three", "link") == [
        "can't list: two", "waiting: one/station/a", "can't list: three", "waiting: link/station/a",
        "verdicts: 0, findings: 4"]


def ignoring_on_dead_share(line):
    leave_file("one/Thumbs.db")
    line.stall("two")
    assert line.report("--ignore", "*", "two", "one") == ["can't list: two", "verdicts: 0, findings: 1"]


def report_as_share_stops(line):
    names = ["one/station/a", "one/station2/a", "one/z"]
    os.mkdir("one/station2")
    for name in names + ["two/a"]:
        leave_file(name)
    line.kill()
    for answers in itertools.count():
        asked = set()

        # Each call has a thread of its own here. A close asks nothing, so it isn't counted.
        def hangs(call, path):
            is_on_share = f"{path}/".startswith("one/")
            if is_on_share and call != "close":
                asked.add(threading.current_thread())
            return is_on_share and len(asked) > answers

        line.hangs = hangs
        printed = line.report("one", "two")[:-1]
        if len(asked) <= answers:
            break
        assert printed == ["can't list: one", "waiting: two/a"], (answers, printed)
        line.stall("nothing")
        time.sleep(0.5)
    assert answers > 15 and printed == [f"waiting: {name}" for name in names + ["two/a"]]

    line.stall("one", ["close"])
    assert line.report("one")[:-1] == ["can't list: one"]


def report_on_slow_share(line):
    names = [f"one/station/{letter * 200}{count}" for letter in "ab" for count in range(10, 99)]
    for name in names:
        leave_file(name)
    line.delay = 6
    line.stall("one", ["openat2", "getdents", "close"])
    assert line.report("one", seconds=120)[:-1] == [f"waiting: {name}" for name in names]


def run(case):
    os.makedirs(TOP / case.__name__)
    os.chdir(TOP / case.__name__)
    line, began = Line(), time.monotonic()
    try:
        line.start()
        case(line)
    except AssertionError as failure:
        raise AssertionError(f"{case.__name__}:\n{line.log()}") from failure
    finally:
        line.kill()
    print(f"{case.__name__} passed in {time.monotonic() - began:.0f} s", flush=True)


TOP = Path.cwd()
CASES = [stuck_removal, stuck_unlink, stuck_watch, dead_file, dead_share, dead_subfolder, slow_share,
         slow_subfolder, beside_status_files, beside_slow_tree, beside_slower_tree,
         beside_new_slow_tree, beside_crawling_tree, beside_slow_stations, among_invalid_files,
         never_closed, only_touched, report_on_dead_share, ignoring_on_dead_share,
         report_as_share_stops, report_on_slow_share]
chosen = [case for case in CASES if case.__name__ in sys.argv[1:]] or CASES
with ProcessPoolExecutor(len(chosen)) as pool:
    list(pool.map(run, chosen))
