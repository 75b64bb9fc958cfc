#!/usr/bin/env python3
"""Runs $PROGRAM's `list --label` on real names, which can be long and needn't be UTF-8."""
import os
import subprocess

PROGRAM = os.environ["PROGRAM"]
FILE = b"\xb1-W\0\x0a\1\x80\xff\xff"
LISTING = b".dialect wren\n10 END\n.end\n"


def run(*arguments, **options):
    result = subprocess.run([PROGRAM, *arguments], capture_output=True, timeout=30, **options)
    return result.returncode, result.stdout


def shown(name):
    return b"".join(bytes([c]) if 32 <= c <= 126 else b"{$%02X}" % c for c in name)


every_byte = bytes(c for c in range(1, 256) if c != ord("/"))
deep = b"/".join([b"\xff\r\n" * 80] * 15)
os.makedirs(deep)
os.mkdir("tape")
os.symlink("a.prg", "link")

spellings = [b"./a.prg", b"tape/..//a.prg", b"link", b"./-", os.path.abspath(b"a.prg")]
for name in spellings + [every_byte, "café 磁带\uFFFD.prg".encode(), deep + b"/a.prg"]:
    with open(name, "wb") as file:
        file.write(FILE)
    labeled = b"; listed from " + shown(name) + b"\n" + LISTING
    assert run("list", "--label", name) == (0, labeled), name
    assert run("tokenize", input=labeled) == (0, FILE), name

# Each of these opens, and fails at its first read.
assert run("list", "--label", "tape") == (2, b"")
with open("write-only", "wb") as file:
    assert run("list", "--label", stdin=file) == (2, b"")
