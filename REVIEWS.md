# Reviews

## 2027-01-08, of 2c9cdfe
Four bugs, all in code that isn't proved. None is in `--short` itself, or in matching patterns.

**Tried, and found right:** 300,000 real processes through about nine laps of the counter, half of
them in the recorded tree. None of their 615,000 lines got a wrong identity, short and full notes had
the same words, `--format` gave the same notes, and the `sed` gave the log back. Also: command lines
with odd bytes or of 1.8 MB; a history that's cut short, doubled, linked or piped, or that's moved,
emptied or replaced while it's recorded; a log that's annotated twice, or onto its own end; a live
pipe, a full disk, `nohup` and a line of 300 MB; and the edges of `TZ`, `--slack` and `--year`. Clock
steps were only tried in written histories, and reboots not at all.

**To repeat the cases below,** run `stet build`, and make this history. Number 4127 has a new holder
in each hour of 7 January 2027 (UTC), so `h12` had it from 12:00 to 13:00.

```sh
PYTHONPATH=test python3 -B -c '
from histories import *
H = 3_600_000
save("tmp/h", [entry(n*H + 1000, (n-1)*H + 1000 if n else None, 1_799_280_000_000,
  gone=[4127], released=[4127], born=[birth(4127, n*H + 900, program={"name": f"h{n:02}"})])
  for n in range(25)])'
echo 'LINE' | TZ=UTC tmp/main annotate --short tmp/h
```

### Bug 1. A zone or a PM that a line states is ignored, and the wrong process is identified
| Line | Right | Given, as `identified` |
|-|-|-|
| `2027-01-07 12:30:00 -03:10.0.0.5(5432):app@db:[4127]:LOG: x` | `h15` | `h12` |
| `2027-01-07 12:30:00 -03: pid=4127` | `h15` | `h12` |
| `2027-01-07 12:30:00:123 -0300 pid=4127` | `h15` | `h12` |
| `2027-01-07 02:30:00:123 PM pid=4127` | `h14` | `h02` |
| `2027-01-07 12:30:00 (UTC-03:00) pid=4127` | `h15` | `h12` |
| `2027-01-07 12:30:00 -0300 pid=4127`, with two spaces before the `-0300` | `h15` | `h12` |
| `2027-01-07 12:30:00 (CET) pid=4127` | `undated` | `h12` |
| `2027-01-07 02:30:00 P.M. pid=4127` | `h14` | `h02` |

The first is Postgres with the prefix `%t:%r:%u@%d:[%p]:`, in São Paulo. README.md says that a zone
may be an offset, and only a time with no zone is local. Both `-03` and `-0300:` do give `h15`.
`undated` would be safe too, but SPEC.md rules out naming a process that didn't have the number then.
There's no warning. The second to fourth lines were also tried with `--format '%t'`, and are as wrong.

### Bug 2. A date in the message is used, though the line's own time of day comes first
```
01/07/2027:12:30:00 pid=4127 due 2027-01-07 03:30:00
ERROR:12:30:00 pid=4127 due 2027-01-07 03:30:00
12:30:00::ERROR:: pid=4127 due 2027-01-07 03:30:00
2027-01-07 24:30:00 pid=4127 due 2027-01-07 03:30:00
2027-01-07 23:59:60 pid=4127 due 2027-01-07 03:30:00
```
Each should be `undated`. NOTES.md says so "if a time of day that can't be read comes before its
timestamp", and README.md only lets the message's date pass "if no time of day comes before the date".
Each gets `identified: h03`, with no warning. With a space after `01/07/2027`, the first is `undated`.

### Bug 3. A note is sure of a program that had already been replaced
`python3 first.py` sleeps for 1.1 s, and then execs `python3 second.py`, which logs its time and
number and exits at once. Its parent only waits for it at 2 s, as a supervisor that polls would.
Record it from its start, and annotate that line:

    1799378198.670 pid=11575 second.py failed	# 11575 identified: … running python3 "python3 first.py", …

It should say `probably running`, which README.md promises "unless one program was seen both before
and after the line". A program is its name and command line, and no sample after the line showed
`first.py`, only a zombie. `list` also has `first.py` as seen until the zombie's last sample, 0.7 s
after the line. This happened in four runs of four. The process is the right one.

### Bug 4. Each full note takes longer, the longer the process's command line is
Record one process with many arguments like `data/part-000001.csv`, as from `job data/*`, and annotate
a million lines that mention it. That took 1 s with no such arguments, 10 s with 5,000, 36 s with
20,000 and **119 s** with 65,000. Each should take about 1 s, since a note shows only 60 bytes of the
command line. With `--short`, each takes 0.5 s.

### For the owner to decide
These were seen too, and could mislead a user, though they may be what's wanted.
- **A line with no year that's older than the history is taken for a newer one.** Last year's
  `Wed Jan  7 12:30:00 host cron[4127]: x` gets `identified: h12`, though that day is a Thursday in
  2027. NOTES.md has the rule, but README.md's "Limits" doesn't warn of it.
- **An unknown zone passes for the local one.** `2027-01-07 12:30:00 BRT pid=4127` gets `h12`, and is
  from `h15`'s hour. That's also only in NOTES.md.
- **A host that's named just `pm` or `am` moves the time.** `Jan  7 02:30:00 pm sshd[4127]: x` gets `h14`.
- **A count can pass for a process,** as in `failed to process 4127 records`.
- **One damaged line ends a daemon's identities.** With the fourth of 2,000 idle entries damaged, a
  line from half an hour later is `uncertain`. NOTES.md has the rule.
- **Damage can give a wrong identity, but the message only says "some answers are lost".** With the
  one entry that told of a step back damaged, `ambiguous: backup | mailer` became `identified: backup`.
  README.md's "Limits" allows that.

These limits are already settled, and did as README.md says: a date before a logfmt line's `time=`,
`%*` in a syslog line with `-` for its process, a real thread's id that a process got next, a clock
that's fast at boot, and a pause before the clock has settled. A number that's chosen by hand and a lap
of failed forks weren't tried again.
