#!/usr/bin/env python3
"""However the input and the output are given to $PROGRAM, a run never changes its input."""
import itertools
import os
import pty
import socket
import subprocess

PROGRAM = os.environ["PROGRAM"]
FILE = b"\xb1-W\0\x0a\1\x80\xff\xff"
LISTING = b".dialect wren\n10 END\n.end\n"
CONVERSIONS = [("list", FILE, LISTING), ("tokenize", LISTING, FILE)]

INPUTS = ["{}", "< {}", "- < {}", "<> {}", "/dev/stdin < {}"]
OUTPUTS = ["-o {}", ">> {}", "1<> {}", "-o /dev/stdout >> {}"]
NAMES = ["in", "./in", "soft-link", "hard-link"]


def read(name):
    with open(name, "rb") as file:
        return file.read()


def run(command, contents, source, target):
    for name in os.listdir():
        os.remove(name)
    with open("in", "wb") as file:
        file.write(contents)
    os.symlink("in", "soft-link")
    os.link("in", "hard-link")

    line = f'"$PROGRAM" {command} {source} {target}'
    result = subprocess.run(line, shell=True, stderr=subprocess.PIPE, timeout=30)
    assert read("in") == contents, f"{line} changed its input"
    return line, (result.returncode, result.stderr)


os.mkdir("files")
os.chdir("files")
for (command, contents, converted), source, target in itertools.product(CONVERSIONS, INPUTS, OUTPUTS):
    for name in NAMES:
        line, ending = run(command, contents, source.format("in"), target.format(name))
        assert ending == (2, b"relist: the output would replace the input\n"), line

    line, ending = run(command, contents, source.format("in"), target.format("out"))
    assert ending == (0, b"") and read("out") == converted, line

# A failure's message is output too. Only the message is lost, and the exit code stays.
RUNS = [
    ("list", FILE, "-o out", 0),
    ("tokenize", b"?", "", 1),
    ("list", FILE, "-o lost/out", 2),
    ("list", FILE, "> /dev/full", 2),
    ("list", FILE, ">> in", 2),
    ("tokenize", LISTING, "-o /dev/stderr", 2),
]
for (command, contents, target, code), source in itertools.product(RUNS, INPUTS):
    for errors, name in itertools.product(["2>> {}", "2<> {}"], NAMES):
        line, ending = run(command, contents, source.format("in"), f"{target} {errors.format(name)}")
        assert ending == (code, b""), line

# What's written to a socket or a terminal doesn't come back as input, so one can be both.
ours, theirs = socket.socketpair()
ours.sendall(FILE)
ours.shutdown(socket.SHUT_WR)
subprocess.run([PROGRAM, "list"], stdin=theirs, stdout=theirs, check=True, timeout=30)
theirs.close()
assert ours.makefile("rb").read() == LISTING

keyboard, terminal = pty.openpty()
os.write(keyboard, LISTING + b"\4")
subprocess.run([PROGRAM, "tokenize"], stdin=terminal, stdout=terminal, check=True, timeout=30)
