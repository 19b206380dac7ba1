"""Gives the built server a small disk, without mounting one.

A seccomp filter hands some of the server's system calls to a second process. That one reports the
free space, and refuses a write that wouldn't fit, by adding up the files in the data folder.
"""
import ctypes
import errno
import fcntl
import multiprocessing
import os
import platform
import select
import socket
import struct
import sys
from contextlib import suppress

from harness import Server

MB = 1_000_000

BLOCK = 4_096
PWRITE, STATFS, FSTATFS, FALLOCATE, SECCOMP = 18, 137, 138, 285, 317
RECEIVE, SEND, GO_AHEAD = 0xC0502100, 0xC0182101, 1


def skip_unless_supported():
    if (platform.system(), platform.machine()) != ("Linux", "x86_64"):
        with open(os.environ["SKIP_FILE"], "w") as reason:
            reason.write("a small disk can only be faked on Linux, on x86-64")
        sys.exit()


def hand_over_calls(channel):
    """Runs in the server's process, just before the program starts."""
    calls = [PWRITE, STATFS, FSTATFS, FALLOCATE]
    load_number, jump_if_equal, finish = 0x20, 0x15, 0x06
    allow, notify = 0x7FFF0000, 0x7FC00000
    steps = [
        (load_number, 0, 0, 0),
        *((jump_if_equal, len(calls) - i, 0, call) for i, call in enumerate(calls)),
        (finish, 0, 0, allow),
        (finish, 0, 0, notify),
    ]
    code = ctypes.create_string_buffer(b"".join(struct.pack("HBBI", *step) for step in steps))
    libc = ctypes.CDLL(None)
    no_new_privileges, set_filter, new_listener = 38, 1, 8
    assert libc.prctl(no_new_privileges, *map(ctypes.c_ulong, (1, 0, 0, 0))) == 0
    program = struct.pack("HP", len(steps), ctypes.addressof(code))
    listener = libc.syscall(SECCOMP, set_filter, new_listener, program)
    assert listener >= 0
    socket.send_fds(channel, [b"."], [listener])


class SmallDiskServer(Server):
    def __init__(self, data, size, **settings):
        super().__init__(data, **settings)
        self.data, self.size = os.path.realpath(data), multiprocessing.Value("q", size)
        self.refused_writes = multiprocessing.Value("q", 0)

    def start(self):
        ours, theirs = socket.socketpair()
        with ours, theirs:
            multiprocessing.Process(target=self.answer_calls, args=[ours], daemon=True).start()
            return super().start(preexec_fn=lambda: hand_over_calls(theirs))

    def free_bytes(self):
        used = 0
        with suppress(FileNotFoundError):
            for entry in os.scandir(self.data):
                with suppress(FileNotFoundError):
                    used += entry.stat().st_blocks * 512
        return self.size.value - used

    def answer_calls(self, channel):
        """Ends when the server does."""
        _, [listener], _, _ = socket.recv_fds(channel, 1, 1)
        poll = select.poll()
        poll.register(listener, select.POLLIN)
        while poll.poll()[0][1] & select.POLLIN:
            with suppress(FileNotFoundError, ProcessLookupError):  # The server was just killed.
                notice = bytearray(80)
                fcntl.ioctl(listener, RECEIVE, notice)
                id, thread, call, *arguments = struct.unpack("QI4xi12x6Q", notice)
                error, flags = self.answer(thread, call, arguments)
                fcntl.ioctl(listener, SEND, struct.pack("QqiI", id, 0, -error, flags))

    def answer(self, thread, call, arguments):
        path = self.data if call == STATFS else f"/proc/{thread}/fd/{arguments[0]}"
        if call != STATFS and not os.readlink(path).startswith(self.data):
            return 0, GO_AHEAD

        if call in (STATFS, FSTATFS):
            ext4, total = 0xEF53, self.size.value // BLOCK
            free = max(self.free_bytes(), 0) // BLOCK
            fields = [ext4, BLOCK, total, free, free, 1_000, 900, 0, 255, BLOCK, 0, 0, 0, 0, 0]
            with open(f"/proc/{thread}/mem", "r+b", buffering=0) as memory:
                os.pwrite(memory.fileno(), struct.pack("15q", *fields), arguments[1])
            return 0, 0

        # Both calls have an offset and a length here. The files are filled from their starts.
        growth = arguments[2] + arguments[3] - os.stat(path).st_blocks * 512
        if max(growth, 0) > self.free_bytes():
            self.refused_writes.value += 1
            return errno.ENOSPC, 0
        return 0, GO_AHEAD
