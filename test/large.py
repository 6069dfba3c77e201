#!/usr/bin/env python3
"""Annotates a long log against a long history. An argument sets how many lifetimes and lines."""
import json
import os
import subprocess
import sys
import time
import zlib

PROGRAM = os.environ["PROGRAM"]
COUNT = int(sys.argv[1]) if len(sys.argv) > 1 else 200_000
NUMBERS = 30_000
BOOT = 1_799_000_000_000


def pid_of(job):
    return 1000 + job % NUMBERS


def start_of(job):
    return 10_000 + job * 2000


def entry(job):
    """Each job starts just before a sample, and is gone at the next entry, two seconds later."""
    at = start_of(job) + 50
    fields = {
        "boot": {"id": "aaaaaaaa", "init_started": 0},
        "sampled": {"from": at, "to": at + 5},
        "offset": {"from": BOOT - 2, "to": BOOT + 3},
        "born": [{
            "pid": pid_of(job),
            "started": start_of(job),
            "alone_from": start_of(job) - 1000,
            "parent": {"pid": 500, "started": 100, "name": "scheduler"},
            "program": {"name": "job", "command": ["job", str(job)]},
        }],
    }
    if job > 0:
        fields["follows"] = {"entry": at - 2000, "sample": at - 200}
        fields["gone"] = fields["released"] = [pid_of(job - 1)]

    body = json.dumps(fields, separators=(",", ":")).encode()
    return b"%08x %s\n" % (zlib.crc32(body), body)


with open("history", "wb") as file:
    file.write(b"who-had-that-number history 1\n")
    file.writelines(entry(job) for job in range(COUNT + 1))

lines = []
for job in reversed(range(COUNT)):
    stamp = time.strftime("%Y-%m-%dT%H:%M:%S.500Z", time.gmtime((BOOT + start_of(job)) // 1000))
    lines.append(f"{stamp} host job[{pid_of(job)}]: working".encode())

# Long lines that a careless search would take quadratic time over.
long_lines = [piece * 1_000_000 for piece in [b"1 ", b"pid=5 ", b"a1", b"[", b"\xff", b"Jan "]]
with open("log", "wb") as file:
    file.write(b"\n".join(lines + long_lines))

began = time.monotonic()
output = subprocess.run([PROGRAM, "annotate", "history", "log"], stdout=subprocess.PIPE, check=True)
print(f"annotated {COUNT} lines against as many lifetimes in {time.monotonic() - began:.1f} s")

noted = [line.rsplit(b"\t# ", 1) for line in output.stdout.split(b"\n")]
assert [text for text, _ in noted] == lines + long_lines
for job, (_, note) in zip(reversed(range(COUNT)), noted):
    pid = pid_of(job)
    expected = f'{pid} identified: aaaaaaaa/{pid}/{start_of(job)} running job "job {job}", '
    assert note.decode().startswith(expected), note

listing = subprocess.run([PROGRAM, "list", "history"], stdout=subprocess.PIPE, check=True)
assert listing.stdout.count(b"  started  ") == COUNT + 1
