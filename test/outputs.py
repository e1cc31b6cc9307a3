#!/usr/bin/env python3
"""Checks that the block and the report never mix with or replace each other.

The report goes to each kind of place, and -o names that place in each way, or somewhere else.
"""
import fcntl
import os
import pty
import socket
import subprocess
import tempfile
import termios
import tty
from pathlib import Path

SWEEPS = Path("sweeps.csv").absolute()
SWEEPS.write_text("key,travel_mm,reading\nA,0,1000\nA,3.9,4900\nB,0,2000\nB,3.9,5900\n")
PACK = [os.path.abspath(os.environ["PROGRAM"]), "pack", SWEEPS, "-o"]
REPORT = subprocess.check_output([*PACK, "block"])
BLOCK = Path("block").read_bytes()
REFUSAL = b"keycurve: the block can't go to standard output with the report\n"
EARLIER = b"what was there before\n"


# Each kind of place returns a descriptor to read it by, one to write it by, and any names of it.
def file():
    writer = os.open("place", os.O_WRONLY | os.O_CREAT | os.O_APPEND)
    return os.open("place", os.O_RDONLY), writer, names_of_place()


def named_pipe():
    os.mkfifo("place")
    reader = os.open("place", os.O_RDONLY | os.O_NONBLOCK)
    return reader, os.open("place", os.O_WRONLY), names_of_place()


def pipe():
    return *os.pipe(), []


def socket_pair():
    return *(end.detach() for end in socket.socketpair()), []


def terminal():
    reader, writer = pty.openpty()
    tty.setraw(writer)
    return reader, writer, [os.ttyname(writer), "/dev/tty"]


def names_of_place():
    os.symlink("place", "soft_link")
    os.link("place", "hard_link")
    return ["place", "./place", os.path.abspath("place"), "soft_link", "hard_link"]


def own_the_terminal():
    os.setsid()
    if os.isatty(1):
        fcntl.ioctl(1, termios.TIOCSCTTY, 0)


def pack(out, writer):
    run = subprocess.run([*PACK, out], stdout=writer, stderr=subprocess.PIPE, pass_fds=[writer],
                         preexec_fn=own_the_terminal, timeout=60)
    return run.returncode, run.stderr


def check(kind):
    os.chdir(tempfile.mkdtemp(dir=SWEEPS.parent))
    reader, writer, names = kind()
    os.write(writer, EARLIER)
    os.symlink("/dev/stdout", "link_to_stdout")
    names += ["/dev/stdout", "/dev/fd/1", "/proc/self/fd/1", f"/dev/fd/{writer}", "link_to_stdout"]
    for out in names:
        assert pack(out, writer) == (2, REFUSAL), f"{kind.__name__}, -o {out}"

    Path("old_block").write_text("old")
    for out in ["new_block", "old_block", "/dev/null"]:
        assert pack(out, writer) == (0, b""), f"{kind.__name__}, -o {out}"
    assert Path("new_block").read_bytes() == Path("old_block").read_bytes() == BLOCK

    # Only the three runs that passed have added to the place, and each added just its report.
    os.write(writer, b"the end")
    arrived = b""
    while not arrived.endswith(b"the end"):
        arrived += os.read(reader, 4096)
    assert arrived == EARLIER + 3 * REPORT + b"the end", kind.__name__


for kind in [file, named_pipe, pipe, socket_pair, terminal]:
    check(kind)

# Nothing is kept in /dev/null, so both may go there.
nowhere = os.open("/dev/null", os.O_WRONLY)
for out in ["/dev/null", "/dev/stdout", "new_block"]:
    assert pack(out, nowhere) == (0, b""), f"/dev/null, -o {out}"
