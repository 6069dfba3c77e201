#!/usr/bin/env python3
"""Annotates a long log against a long history. An argument sets how many lifetimes and lines."""
import os
import subprocess
import sys
import time

from histories import BOOT, birth, entry, save

PROGRAM = os.environ["PROGRAM"]
COUNT = int(sys.argv[1]) if len(sys.argv) > 1 else 200_000
NUMBERS = 30_000


def pid_of(job):
    return 1000 + job % NUMBERS


def start_of(job):
    return 10_000 + job * 2000


def entry_for(job):
    """Each job starts just before a sample, and is gone at the next entry, two seconds later."""
    at = start_of(job) + 50
    born = [birth(
        pid_of(job),
        start_of(job),
        alone_from=start_of(job) - 1000,
        parent={"pid": 500, "started": 100, "name": "scheduler"},
        program={"name": "job", "command": ["job", str(job)]},
    )]
    if job == 0:
        return entry(at, born=born)

    return entry(at, after=at - 2000, born=born, gone=[pid_of(job - 1)], released=[pid_of(job - 1)])


save("history", map(entry_for, range(COUNT + 1)))

lines = []
for job in reversed(range(COUNT)):
    stamp = time.strftime("%Y-%m-%dT%H:%M:%S.500Z", time.gmtime((BOOT + start_of(job)) // 1000))
    lines.append(f"{stamp} host job[{pid_of(job)}]: working".encode())

# Long lines that a careless search would take quadratic time over.
long_lines = [piece * 1_000_000 for piece in [b"1 ", b"pid=5 ", b"a1", b"[", b"\xff", b"Jan "]]
long_lines += [b'{"pid":5,"a":' + piece * 1_000_000 for piece in [b"[", b'"\\"",', b'{"b":', b"\\"]]
long_lines += [piece * 300_000 + b" 1 Jan 2020 00:00 pid=5" for piece in [b"1:", b"123:", b"1.:", b"a.b:1:11."]]
with open("log", "wb") as file:
    file.write(b"\n".join(lines + long_lines))

began = time.monotonic()
output = subprocess.run([PROGRAM, "annotate", "history", "log"], stdout=subprocess.PIPE, check=True)
print(f"annotated {COUNT} lines against as many lifetimes in {time.monotonic() - began:.1f} s")

noted = [line.rsplit(b"\t# ", 1) for line in output.stdout.split(b"\n")]
assert [text for text, _ in noted] == lines + long_lines
for job, (_, note) in zip(reversed(range(COUNT)), noted):
    pid = pid_of(job)
    expected = f'{pid} identified: aaaaaaaa/{pid}/{start_of(job)} running job "job {job}", '
    assert note.decode().startswith(expected), note

began = time.monotonic()
output = subprocess.run([PROGRAM, "annotate", "--short", "history", "log"], stdout=subprocess.PIPE, check=True)
print(f"with --short, that took {time.monotonic() - began:.1f} s")

short = [b"%s\t# %d identified: job" % (line, pid_of(job)) for job, line in zip(reversed(range(COUNT)), lines)]
short += [text if note == b"-" else text + b"\t# " + note for text, note in noted[COUNT:]]
assert output.stdout.split(b"\n") == short

listing = subprocess.run([PROGRAM, "list", "history"], stdout=subprocess.PIPE, check=True)
assert listing.stdout.count(b"  started  ") == COUNT + 1
