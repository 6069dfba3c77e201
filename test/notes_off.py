#!/usr/bin/env python3
"""Takes the notes off with README.md's sed, on every short line of the bytes that matter to it."""
import itertools
import os
import subprocess

from histories import entry, save

PROGRAM = os.environ["PROGRAM"]
SED = ["env", "LC_ALL=C", "sed", "-E", r"s/\t#[^\t\r]*(\r?)$/\1/"]
PIECES = [b"\t", b"#", b"\r", b" -", b"\xff", b"\0", b" pid=7 "]


def lines_up_to(size):
    return [b"".join(pieces) for n in range(size + 1) for pieces in itertools.product(PIECES, repeat=n)]


def through(command, text):
    return subprocess.run(command, input=text, stdout=subprocess.PIPE, check=True).stdout


save("history", [entry(1000)])

# A last line may have no line break, so the shortest lines are each a log of their own too.
for log in [b"\n".join(lines_up_to(6)) + b"\n"] + lines_up_to(3):
    full = through([PROGRAM, "annotate", "history"], log)
    short = through([PROGRAM, "annotate", "history", "--short"], log)
    assert through(SED, full) == log and through(SED, short) == log, log[:20]

    # A line is bare just if it has no number, and sed would leave it alone.
    for line, cut, printed in zip(*(text.split(b"\n") for text in [log, through(SED, log), short])):
        assert (printed == line) == (b"pid" not in line and cut == line), line
