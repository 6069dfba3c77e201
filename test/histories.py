"""Writes histories for the scripts."""
import json
import zlib

BOOT = 1_799_000_000_000


def birth(pid, started, **more):
    program = {"name": "job", "command": []}
    return {"pid": pid, "started": started, "alone_from": started, "parent": None, "program": program, **more}


def entry(at, after=None, offset=BOOT, boot="aaaaaaaa", **changes):
    """Returns the line for a sample at this uptime. `after` is that of the entry that it follows."""
    fields = {
        "boot": {"id": boot, "init_started": 0},
        "sampled": {"from": at, "to": at + 5},
        "offset": {"from": offset - 2, "to": offset + 3},
        **changes,
    }
    if after is not None:
        fields["follows"] = {"entry": after, "sample": at - 200}

    body = json.dumps(fields, separators=(",", ":")).encode()
    return b"%08x %s\n" % (zlib.crc32(body), body)


def save(path, entries):
    with open(path, "wb") as file:
        file.write(b"who-had-that-number history 1\n")
        file.writelines(entries)
