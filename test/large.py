#!/usr/bin/env python3
"""Runs large inputs through the built program, $PROGRAM, in both directions, and prints the times."""
import filecmp
import os
import random
import subprocess
import time

MEGABYTE = 1 << 20
rng = random.Random(1)

# Each `#` becomes a number, and each `@` a variable.
COMMON = ["FOR @=# TO #", "NEXT @", "POKE #,PEEK(@+#) AND #", "RETURN", "DATA #,#,#,#"]
BASIC = ['PRINT "YOU HAVE ";@;" TORCHES"', "IF @<># THEN GOTO #", "LET @=INT(RND(#)*#)+@"]
STATEMENTS = {
    "wren": COMMON + BASIC + ["GOSUB #", "REM MOVE THE DRAGON"],
    "heron": COMMON + BASIC + ["LOCATE #,#", "' MOVE THE DRAGON"],
    "magpie": COMMON + ['SAY AT #,#;"GO NORTH?"', "IF @<=# THEN GO TO #", "SET @=DICE #", "NOTE MAP"],
}


def fill(c):
    if c == "#":
        return str(rng.randrange(rng.choice([10, 256, 65536])))
    return rng.choice(["X", "Y", "I", "N2", "LIVES", "SCORE"]) if c == "@" else c


def typed_lines(dialect):
    lines = []
    for number in range(60_000):
        statements = rng.choices(STATEMENTS[dialect], k=rng.randint(1, 4))
        lines.append(f"{number} " + "".join(map(fill, ":".join(statements))) + "\n")
    return "".join(lines).encode()


def write(name, contents):
    with open(name, "wb") as file:
        file.write(contents)


def run(label, command, source, target):
    start = time.monotonic()
    with open(target, "wb") as out:
        subprocess.run([os.environ["PROGRAM"], *command.split(), source], stdout=out, check=True)
    seconds = time.monotonic() - start
    print(f"{label}: {command} read {os.path.getsize(source) / MEGABYTE:.0f} MB in {seconds:.2f} s")


def expect_same(first, second):
    assert filecmp.cmp(first, second, shallow=False), f"{first} and {second} differ"


def expect_round_trip(label, contents, command="list"):
    write(f"{label}.prg", contents)
    run(label, command, f"{label}.prg", "listing")
    run(label, "tokenize", "listing", f"{label}.back")
    expect_same(f"{label}.prg", f"{label}.back")


def noise_lines():
    lines = [rng.randbytes(rng.randrange(256)) for _ in range(60_000)]
    return b"".join(n.to_bytes(2, "big") + bytes([len(line)]) + line for n, line in enumerate(lines))


for dialect in STATEMENTS:
    # Typed text is listed as it was typed. The only notes are where the line numbers start again.
    lines = typed_lines(dialect)
    first, rest = lines.split(b"\n", 1)
    again = first + b"\n; note on line 0: its number isn't above that of the line before\n" + rest
    write(f"{dialect}.lst", f".dialect {dialect}\n".encode() + lines + again * 19 + b".end\n")
    run(dialect, "tokenize", f"{dialect}.lst", f"{dialect}.prg")
    run(dialect, "list", f"{dialect}.prg", f"{dialect}.back")
    expect_same(f"{dialect}.lst", f"{dialect}.back")

    # Each time the numbers start again, a run does too, so salvage finds no damage.
    run(dialect, "list --salvage", f"{dialect}.prg", f"{dialect}.back")
    expect_same(f"{dialect}.lst", f"{dialect}.back")

    expect_round_trip(f"{dialect}-noise", b"\xb1-" + dialect[0].upper().encode() + noise_lines())

expect_round_trip("no-dialect", b"?" + rng.randbytes(16 * MEGABYTE))

expect_round_trip("worn-noise", rng.randbytes(16 * MEGABYTE), "list --dialect heron")

run("worn-noise", "list --dialect heron --label", "worn-noise.prg", "labeled")
with open("labeled", "rb") as labeled, open("listing", "rb") as listing:
    assert labeled.read() == b"; listed from worn-noise.prg\n" + listing.read()

# One long stretch of damage, in which every third byte starts up to seven rising lines.
near_runs = b"".join(bytes([0, number, 0]) for number in range(7)) * (MEGABYTE // 21 * 16)
expect_round_trip("near-runs", b"\xb1-W" + near_runs + b"\0\0\0" * 9 + b"\xff\xff", "list --salvage")
with open("listing", "rb") as listing:
    notes = [line for line in listing if line.startswith(b"; note: damage")]
assert notes == [b"; note: damage starts at offset 24\n"], notes

write("comment.lst", b".dialect none\n;" + b"x" * 64 * MEGABYTE + b"\n.bytes 2A\n")
write("star", b"*")
run("one comment", "tokenize", "comment.lst", "comment.prg")
expect_same("star", "comment.prg")

# A CR is still found at the far end of it.
write("stray.lst", b".dialect none\r\n;" + b"x" * 64 * MEGABYTE + b"\r.bytes 2A\r\n")
refused = subprocess.run([os.environ["PROGRAM"], "tokenize", "stray.lst"], capture_output=True)
assert (refused.returncode, refused.stdout) == (1, b""), refused
assert refused.stderr.startswith(b"relist: line 2, column 4097: a carriage return "), refused
