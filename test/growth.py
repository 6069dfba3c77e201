#!/usr/bin/env python3
"""Checks that a line doesn't take much longer to annotate when the history is long."""
import os
import resource
import subprocess
from functools import partial

from histories import BOOT, birth, entry, save

PROGRAM = os.environ["PROGRAM"]
LINES = 50_000
MINUTE = 60_000


# Each of these says what happens in the history's nth minute, as arguments for `entry`.
def clock_steps(n):
    return {"at": n * MINUTE, "after": n * MINUTE - MINUTE // 2, "offset": BOOT + 20 * (n % 2)}


def reboots(n):
    return {"at": 1000, "offset": BOOT + n * MINUTE, "boot": f"{n:08}"}


def recordings(n):
    return {"at": n * MINUTE, "in_use": [7]}


def programs(n):
    ran = [{"pid": 7, "program": {"name": f"job{n}", "command": []}}]
    return {"at": n * MINUTE, "after": n * MINUTE - MINUTE // 2, "ran": ran}


def history(kind, minutes):
    """Number 7 starts in the middle minute. Each minute has a second entry halfway through it."""
    for n in range(1, minutes):
        first = {"offset": BOOT, "boot": "aaaaaaaa", **kind(n)}
        at = first["at"]
        if n == 1:
            first["after"] = None
        if n == minutes // 2:
            first["born"] = [birth(7, at - 100)]

        yield entry(**first)
        yield entry(at + MINUTE // 2, after=at, offset=first["offset"], boot=first["boot"])


def cpu_seconds(line, count, answer):
    began = sum(resource.getrusage(resource.RUSAGE_CHILDREN)[:2])
    output = subprocess.run([PROGRAM, "annotate", "growing"], input=line * count, stdout=subprocess.PIPE, check=True)
    assert output.stdout.count(b"# 7 " + answer) == count
    return sum(resource.getrusage(resource.RUSAGE_CHILDREN)[:2]) - began


def cost_of_lines(kind, minutes):
    save("growing", history(kind, minutes))
    line = b"%d a[7]: x\n" % ((BOOT + minutes // 2 * MINUTE) // 1000 + 10)
    return cpu_seconds(line, LINES, b"identified: ") - cpu_seconds(line, 0, b"")


def unset_boots(minutes):
    """A line with no year may be from any of these boots, which don't overlap."""
    save("growing", (entry(1000, offset=n * MINUTE, boot=f"{n:08}") for n in range(minutes)))
    line = b"Jun  1 12:00:00 a[7]: x\n"
    return cpu_seconds(line, LINES, b"unknown") - cpu_seconds(line, 0, b"")


costs = {kind.__name__: partial(cost_of_lines, kind) for kind in [clock_steps, reboots, recordings, programs]}
costs["unset_boots"] = unset_boots

is_slow = False
for name, cost in costs.items():
    short, long = cost(4), cost(20_000)
    print(f"{name}: {long:.2f} s, against {short:.2f} s with a short history")
    is_slow = is_slow or long > 15 * short + 0.5

assert not is_slow
