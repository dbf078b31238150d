# Makes a folder act like a share that hangs or crawls. A seccomp filter sends each of a program's
# file calls here, to be held up if it's on the share. See seccomp_unotify(2). It's for x86-64.
import ctypes
import fcntl
import os
import select
import socket
import struct
import subprocess
import threading
import time

# The calls, by their numbers. Each one's first argument is a descriptor. With the second group, a
# name follows it.
ON_FILE = {3: "close", 17: "pread", 138: "fstatfs", 217: "getdents", 327: "preadv2"}
ON_NAME = {254: "add_watch", 257: "openat", 262: "fstatat", 263: "unlink", 316: "rename",
           332: "statx", 437: "openat2"}
CALLS = ON_FILE | ON_NAME

# These are from Linux's headers.
AT_FDCWD = -100
PR_SET_NO_NEW_PRIVS = 38
SYS_SECCOMP = 317
SECCOMP_SET_MODE_FILTER = 1
SECCOMP_FILTER_FLAG_NEW_LISTENER = 8
SECCOMP_RET_USER_NOTIF = 0x7FC00000
SECCOMP_RET_ALLOW = 0x7FFF0000
SECCOMP_IOCTL_NOTIF_RECV = 0xC0502100
SECCOMP_IOCTL_NOTIF_SEND = 0xC0182101
SECCOMP_USER_NOTIF_FLAG_CONTINUE = 1
BPF_LOAD_WORD, BPF_JUMP_IF_EQUAL, BPF_RETURN = 0x20, 0x15, 0x06
SOCK_FILTER = struct.Struct("HBBI")
SOCK_FPROG = struct.Struct("HP")
SECCOMP_NOTIF = struct.Struct("QIIiIQ6Q")
SECCOMP_NOTIF_RESP = struct.Struct("QqiI")
CALL_NUMBER_OFFSET = 0

MAX_NAME_BYTES = 256
LONGER_THAN_ANY_CASE = 3600


def instruction(code, value, skip_if_false=0):
    return SOCK_FILTER.pack(code, 0, skip_if_false, value)


# This runs in the child, just before it starts the program.
def install_filter(to_parent):
    program = [instruction(BPF_LOAD_WORD, CALL_NUMBER_OFFSET)]
    for number in CALLS:
        program += [instruction(BPF_JUMP_IF_EQUAL, number, skip_if_false=1),
                    instruction(BPF_RETURN, SECCOMP_RET_USER_NOTIF)]
    program += [instruction(BPF_RETURN, SECCOMP_RET_ALLOW)]
    code = ctypes.create_string_buffer(b"".join(program))
    libc = ctypes.CDLL(None)
    libc.prctl(PR_SET_NO_NEW_PRIVS, 1, 0, 0, 0)
    listener = libc.syscall(SYS_SECCOMP, SECCOMP_SET_MODE_FILTER, SECCOMP_FILTER_FLAG_NEW_LISTENER,
                            SOCK_FPROG.pack(len(program), ctypes.addressof(code)))
    socket.send_fds(to_parent, [b"x"], [listener])


def path_of(thread, number, descriptor, name_address):
    descriptor = ctypes.c_int(descriptor).value
    link = "cwd" if descriptor == AT_FDCWD else f"fd/{descriptor}"
    path = os.readlink(f"/proc/{thread}/{link}")
    if number in ON_NAME:
        with open(f"/proc/{thread}/mem", "rb", buffering=0) as memory:
            name = os.pread(memory.fileno(), MAX_NAME_BYTES, name_address).split(b"\0")[0].decode()
        if name.startswith("/proc/self/"):
            name = os.readlink(name.replace("self", str(thread)))
        path = os.path.join(path, name)
    return os.path.relpath(path)


class Share:
    def __init__(self):
        self.recover()

    # A call waits for as long as `is_held(call, path)` is true, up to `seconds`.
    def hold_if(self, is_held, seconds=LONGER_THAN_ANY_CASE):
        self.is_held, self.seconds = is_held, seconds

    def hold(self, place, calls=CALLS.values(), seconds=LONGER_THAN_ANY_CASE):
        self.hold_if(lambda call, path: call in calls and f"{path}/".startswith(f"{place}/"),
                     seconds)

    def recover(self):
        self.hold_if(lambda call, path: False)

    # This stands in for subprocess.Popen.
    def launch(self, command, **options):
        ours, theirs = socket.socketpair()
        threading.Thread(target=self.serve, args=[ours], daemon=True).start()
        return subprocess.Popen(command, preexec_fn=lambda: install_filter(theirs), **options)

    # Returns once the program has ended.
    def serve(self, from_child):
        [listener] = socket.recv_fds(from_child, 1, 1)[1]
        poller = select.poll()
        poller.register(listener, select.POLLIN)
        while not any(events & select.POLLHUP for _, events in poller.poll()):
            try:
                call = fcntl.ioctl(listener, SECCOMP_IOCTL_NOTIF_RECV, bytes(SECCOMP_NOTIF.size))
            except OSError:
                continue  # Its caller was interrupted.
            threading.Thread(target=self.answer, args=[listener, call], daemon=True).start()

    def answer(self, listener, call):
        identity, thread, _, number, _, _, descriptor, name_address, *_ = SECCOMP_NOTIF.unpack(call)
        try:
            path = path_of(thread, number, descriptor, name_address)
            release_at = time.monotonic() + self.seconds
            while self.is_held(CALLS[number], path) and time.monotonic() < release_at:
                time.sleep(0.02)
        except OSError:
            pass  # The descriptor isn't open.
        try:
            go_ahead = SECCOMP_NOTIF_RESP.pack(identity, 0, 0, SECCOMP_USER_NOTIF_FLAG_CONTINUE)
            fcntl.ioctl(listener, SECCOMP_IOCTL_NOTIF_SEND, go_ahead)
        except OSError:
            pass  # The caller has gone.
