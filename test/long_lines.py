#!/usr/bin/env python3
"""Checks that a line of a megabyte takes under a second, with patterns that invite backtracking."""
import os
import resource
import subprocess

from histories import entry, save

PROGRAM = os.environ["PROGRAM"]
SIZE = 1 << 20

# No line has a `!`, so each search has to go to the end.
PATTERNS = [
    "%*a%*a%*a%*a%*%s!",
    "%* %* %* %* %* %t!",
    "%*%*%*%*%*%t!",
    "%*%p%*%p%*%p%*%L%*!",
    "%* %p %s!",
    "%*\t %U!",
    "%*1%p %s!",
    "%*%Y%m%d%H%M%S%f!",
    "%*%b %d %H:%M%z!",
]

PIECES = [b"a", b" ", b"\t", b"0", b"1", b"1 ", b"1.", b"J", b"Jan 1 1:11 ", b"2027-01-05 12:00:00,1 "]
LINES = [piece * (SIZE // len(piece)) for piece in PIECES]
LINES += [blank * (SIZE // 2) + b"1" * (SIZE // 2) for blank in [b" ", b"\t"]]


def cpu_seconds(pattern, line):
    began = sum(resource.getrusage(resource.RUSAGE_CHILDREN)[:2])
    command = [PROGRAM, "annotate", "history", "--format", pattern, "--continues", "%*a%* %*1%*%*!"]
    output = subprocess.run(command, input=line, capture_output=True, check=True, timeout=60)
    assert output.stdout == line + b"\t# -" and b"unmatched lines: 1," in output.stderr
    return sum(resource.getrusage(resource.RUSAGE_CHILDREN)[:2]) - began


save("history", [entry(1000)])
seconds, pattern, start = max((cpu_seconds(one, line), one, line[:20]) for one in PATTERNS for line in LINES)
print(f"the slowest took {seconds:.2f} s: {pattern!r} on {start}...")
assert seconds < 1
