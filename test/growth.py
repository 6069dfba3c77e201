#!/usr/bin/env python3
"""Checks that a line doesn't take much longer to annotate when the history is long."""
import os
import resource
import subprocess

from histories import BOOT, birth, entry, save

PROGRAM = os.environ["PROGRAM"]
LINES = 50_000
MINUTE = 60_000


# Each of these says what happens in the history's nth minute, as arguments for `entry`.
def clock_steps(n):
    return {"at": n * MINUTE, "after": n * MINUTE - MINUTE // 2, "offset": BOOT + 20 * (n % 2)}


def reboots(n):
    return {"at": 1000, "offset": BOOT + n * MINUTE, "boot": f"{n:08}"}


def recordings(n):
    return {"at": n * MINUTE, "in_use": [7]}


def programs(n):
    ran = [{"pid": 7, "program": {"name": f"job{n}", "command": []}}]
    return {"at": n * MINUTE, "after": n * MINUTE - MINUTE // 2, "ran": ran}


def history(kind, minutes):
    """Number 7 starts in the middle minute. Each minute has a second entry halfway through it."""
    for n in range(1, minutes):
        first = {"offset": BOOT, "boot": "aaaaaaaa", **kind(n)}
        at = first["at"]
        if n == 1:
            first["after"] = None
        if n == minutes // 2:
            first["born"] = [birth(7, at - 100)]

        yield entry(**first)
        yield entry(at + MINUTE // 2, after=at, offset=first["offset"], boot=first["boot"])


def cpu_seconds(line, count):
    began = sum(resource.getrusage(resource.RUSAGE_CHILDREN)[:2])
    output = subprocess.run([PROGRAM, "annotate", "growing"], input=line * count, stdout=subprocess.PIPE, check=True)
    assert output.stdout.count(b"# 7 identified: ") == count
    return sum(resource.getrusage(resource.RUSAGE_CHILDREN)[:2]) - began


def cost_of_lines(kind, minutes):
    save("growing", history(kind, minutes))
    line = b"%d a[7]: x\n" % ((BOOT + minutes // 2 * MINUTE) // 1000 + 10)
    return cpu_seconds(line, LINES) - cpu_seconds(line, 0)


is_slow = False
for kind in [clock_steps, reboots, recordings, programs]:
    short, long = cost_of_lines(kind, 4), cost_of_lines(kind, 20_000)
    print(f"{kind.__name__}: {long:.2f} s, against {short:.2f} s with a short history")
    is_slow = is_slow or long > 15 * short + 0.5

assert not is_slow
