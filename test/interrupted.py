#!/usr/bin/env python3
"""Whatever an interrupted run of $PROGRAM leaves behind, it survives being a later run's input.

The leftovers come from real runs, so this doesn't depend on how they're named.
"""
import itertools
import os
import signal
import subprocess

PROGRAM = os.environ["PROGRAM"]
LISTING = b".dialect none\n.bytes 48 49\n"

# The last of these fails with exit code 1, unless it's refused.
RUNS = [("list", b"HELLO"), ("list --label --salvage", b""), ("tokenize", LISTING), ("tokenize", b"?")]
INPUTS = ['"$IN"', '< "$IN"', '- <> "$IN"', '/dev/stdin < "$IN"', '/dev/fd/3 3< "$IN"']
OUTPUTS = ["a.lst", "x" * 255, os.fsdecode(b"\xff.lst"), "shelf/b.lst", "link-to-shelf"]


def files():
    paths = (os.path.join(folder, name) for folder, _, names in os.walk(".") for name in names)
    return {path for path in paths if not os.path.islink(path)}


def contents_of(paths):
    return {path: open(path, "rb").read() for path in paths}


def leftovers(output):
    """Interrupts two runs that are writing the output at once, and returns the files they leave."""
    before, runs = files(), []
    for _ in range(2):
        runs.append(subprocess.Popen([PROGRAM, "list", "-o", output], stdin=subprocess.PIPE))
        runs[-1].stdin.write(bytes(2 << 20))  # This is more than a pipe holds, so the run is under way.
        runs[-1].stdin.flush()
    for run in runs:
        run.send_signal(signal.SIGTERM)
        run.communicate(timeout=30)
    left = files() - before
    assert left, "the runs left nothing to try"
    return sorted(left)


def shell(line, source, output):
    variables = {**os.environ, "IN": source, "OUT": output}
    return subprocess.run(f'"$PROGRAM" {line}', shell=True, env=variables, capture_output=True, timeout=30)


for number, output in enumerate(OUTPUTS):
    os.makedirs(f"{number}/shelf")
    os.chdir(str(number))
    os.symlink("shelf/b.lst", "link-to-shelf")
    os.symlink("soft-link", "link-to-link")
    for leftover in leftovers(output):
        os.symlink(leftover, "soft-link")
        for (command, contents), way in itertools.product(RUNS, INPUTS):
            with open(leftover, "wb") as file:
                file.write(contents)
            before = contents_of(files())
            for source in [leftover, os.path.abspath(leftover), "soft-link", "link-to-link"]:
                result = shell(f'{command} {way} -o "$OUT"', source, output)
                assert contents_of(files()) == before, f"{result.args} changed a file, with IN={source!r}"
                assert (result.returncode, result.stdout) == (2, b""), result

            # Without -o, it's read like any other file.
            result = shell(f"{command} {way}", leftover, output)
            assert result.returncode == (1 if contents == b"?" else 0), result
            assert contents_of(files()) == before, f"{result.args} changed a file"
        os.remove("soft-link")

    # Leftovers don't get in the way of another input, even one that has no name.
    for line in ['in -o "$OUT"', '-o "$OUT" < in', '-o "$OUT" <<END\nHI\nEND', '-o "$OUT" <&3']:
        with open("in", "wb") as file:
            file.write(b"HI\n")
        setup = "exec 3< in; rm in; " if "&3" in line else ""
        subprocess.run(f'{setup}"$PROGRAM" list {line}', shell=True, env={**os.environ, "OUT": output}, check=True)
        assert b"|HI.|" in contents_of([output])[output], line
        os.remove(os.path.realpath(output))
    os.chdir("..")
