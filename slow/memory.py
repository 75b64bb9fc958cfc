#!/usr/bin/env python3
"""Measures the built program's peak memory on small and large inputs, and fails if it grows.

The gate doesn't run this, since it depends on the machine. It needs GNU time. Run it as

    stet build -o tmp/relist && slow/memory.py tmp/relist
"""
import os
import subprocess
import sys
import tempfile

MEGABYTE = 1 << 20
SMALL, LARGE = 2 * MEGABYTE, 64 * MEGABYTE
MAX_GROWTH_KB = 1024

# Each input is a head, a piece that's repeated, and a tail.
INPUTS = [
    ("the widest lines", "list", b"\xb1-W", b"\0\1\xff" + b"\x8b" * 255, b"\xff\xff"),
    ("notes on each line", "list", b"\xb1-M", b"\0\1\5\x08\x07\xfe\x22\xc0", b"\xff\xff"),
    ("no dialect", "list", b"?", b"\0", b""),
    ("one stretch of damage", "list --salvage", b"\xb1-W", b"\0", b""),
    ("a lost signature", "list --dialect wren", b"?", b"\0", b""),
    ("many stretches", "list --salvage", b"\xb1-W", b"".join(bytes([0, n, 0]) for n in [*range(9), 1]), b""),
    ("lines", "tokenize", b".dialect heron\n", b"10 PRINT 300\n", b".end\n"),
    ("raw bytes", "tokenize", b".dialect none\n", b".bytes 00 01 02 03\n", b""),
    ("one comment", "tokenize", b".dialect none\n;", b"x", b"\n"),
]


def peak_kb(arguments, contents=None):
    run = subprocess.run(
        ["time", "-f", "%M", sys.argv[1], *arguments],
        input=contents, stdout=subprocess.DEVNULL, stderr=subprocess.PIPE, check=True,
    )
    return int(run.stderr)


def peaks_kb(command, contents):
    """The peaks from a pipe to standard output, and from a file to a file."""
    with tempfile.TemporaryDirectory() as folder:
        source, target = os.path.join(folder, "in"), os.path.join(folder, "out")
        with open(source, "wb") as file:
            file.write(contents)
        return peak_kb(command.split(), contents), peak_kb([*command.split(), source, "-o", target])


for label, command, head, piece, tail in INPUTS:
    small, large = (peaks_kb(command, head + piece * (n // len(piece)) + tail) for n in (SMALL, LARGE))
    print(f"{command}, {label}: {max(small)} KB, and then {max(large)} KB")
    assert all(after <= before + MAX_GROWTH_KB for before, after in zip(small, large)), "memory grew"
