# Reviews

## 2027-01-08, of 2c9cdfe
Four bugs, all in code that isn't proved. None is in `--short` itself, or in matching patterns.

**Tried, and found right:** 300,000 real processes through about nine laps of the counter, half of
them in the recorded tree. None of their 615,000 lines got a wrong identity, short and full notes had
the same words, `--format` gave the same notes, and the `sed` gave the log back. Also: command lines
with odd bytes or of 1.8 MB; a history that's cut short, doubled, linked or piped, or that's moved,
emptied or replaced while it's recorded; a log that's annotated twice, or onto its own end; a live
pipe, a full disk, `nohup` and a line of 300 MB; and the edges of `TZ`, `--slack` and `--year`. Clock
steps were only tried in written histories, and reboots not at all.

**To repeat the cases below,** run `stet build`, and make this history. Number 4127 has a new holder
in each hour of 7 January 2027 (UTC), so `h12` had it from 12:00 to 13:00.

```sh
PYTHONPATH=test python3 -B -c '
from histories import *
H = 3_600_000
save("tmp/h", [entry(n*H + 1000, (n-1)*H + 1000 if n else None, 1_799_280_000_000,
  gone=[4127], released=[4127], born=[birth(4127, n*H + 900, program={"name": f"h{n:02}"})])
  for n in range(25)])'
echo 'LINE' | TZ=UTC tmp/main annotate --short tmp/h
```

### Bug 1. A zone or a PM that a line states is ignored, and the wrong process is identified
| Line | Right | Given, as `identified` |
|-|-|-|
| `2027-01-07 12:30:00 -03:10.0.0.5(5432):app@db:[4127]:LOG: x` | `h15` | `h12` |
| `2027-01-07 12:30:00 -03: pid=4127` | `h15` | `h12` |
| `2027-01-07 12:30:00:123 -0300 pid=4127` | `h15` | `h12` |
| `2027-01-07 02:30:00:123 PM pid=4127` | `h14` | `h02` |
| `2027-01-07 12:30:00 (UTC-03:00) pid=4127` | `h15` | `h12` |
| `2027-01-07 12:30:00 -0300 pid=4127`, with two spaces before the `-0300` | `h15` | `h12` |
| `2027-01-07 12:30:00 (CET) pid=4127` | `undated` | `h12` |
| `2027-01-07 02:30:00 P.M. pid=4127` | `h14` | `h02` |

The first is Postgres with the prefix `%t:%r:%u@%d:[%p]:`, in São Paulo. README.md says that a zone
may be an offset, and only a time with no zone is local. Both `-03` and `-0300:` do give `h15`.
`undated` would be safe too, but SPEC.md rules out naming a process that didn't have the number then.
There's no warning. The second to fourth lines were also tried with `--format '%t'`, and are as wrong.

### Bug 2. A date in the message is used, though the line's own time of day comes first
```
01/07/2027:12:30:00 pid=4127 due 2027-01-07 03:30:00
ERROR:12:30:00 pid=4127 due 2027-01-07 03:30:00
12:30:00::ERROR:: pid=4127 due 2027-01-07 03:30:00
2027-01-07 24:30:00 pid=4127 due 2027-01-07 03:30:00
2027-01-07 23:59:60 pid=4127 due 2027-01-07 03:30:00
```
Each should be `undated`. NOTES.md says so "if a time of day that can't be read comes before its
timestamp", and README.md only lets the message's date pass "if no time of day comes before the date".
Each gets `identified: h03`, with no warning. With a space after `01/07/2027`, the first is `undated`.

### Bug 3. A note is sure of a program that had already been replaced
`python3 first.py` sleeps for 1.1 s, and then execs `python3 second.py`, which logs its time and
number and exits at once. Its parent only waits for it at 2 s, as a supervisor that polls would.
Record it from its start, and annotate that line:

    1799378198.670 pid=11575 second.py failed	# 11575 identified: … running python3 "python3 first.py", …

It should say `probably running`, which README.md promises "unless one program was seen both before
and after the line". A program is its name and command line, and no sample after the line showed
`first.py`, only a zombie. `list` also has `first.py` as seen until the zombie's last sample, 0.7 s
after the line. This happened in four runs of four. The process is the right one.

### Bug 4. Each full note takes longer, the longer the process's command line is
Record one process with many arguments like `data/part-000001.csv`, as from `job data/*`, and annotate
a million lines that mention it. That took 1 s with no such arguments, 10 s with 5,000, 36 s with
20,000 and **119 s** with 65,000. Each should take about 1 s, since a note shows only 60 bytes of the
command line. With `--short`, each takes 0.5 s.

### For the owner to decide
These were seen too, and could mislead a user, though they may be what's wanted.
- **A line with no year that's older than the history is taken for a newer one.** Last year's
  `Wed Jan  7 12:30:00 host cron[4127]: x` gets `identified: h12`, though that day is a Thursday in
  2027. NOTES.md has the rule, but README.md's "Limits" doesn't warn of it.
- **An unknown zone passes for the local one.** `2027-01-07 12:30:00 BRT pid=4127` gets `h12`, and is
  from `h15`'s hour. That's also only in NOTES.md.
- **A host that's named just `pm` or `am` moves the time.** `Jan  7 02:30:00 pm sshd[4127]: x` gets `h14`.
- **A count can pass for a process,** as in `failed to process 4127 records`.
- **One damaged line ends a daemon's identities.** With the fourth of 2,000 idle entries damaged, a
  line from half an hour later is `uncertain`. NOTES.md has the rule.
- **Damage can give a wrong identity, but the message only says "some answers are lost".** With the
  one entry that told of a step back damaged, `ambiguous: backup | mailer` became `identified: backup`.
  README.md's "Limits" allows that.

These limits are already settled, and did as README.md says: a date before a logfmt line's `time=`,
`%*` in a syslog line with `-` for its process, a real thread's id that a process got next, a clock
that's fast at boot, and a pause before the clock has settled. A number that's chosen by hand and a lap
of failed forks weren't tried again.

## 2027-01-08, a second review, of 346cec2
Four more bugs, all in code that isn't proved. The code hasn't changed, so bugs 1 to 4 are still open.
Bugs 5 and 7 use the history `tmp/h` from above.

**Tried, and found right:** the real recorder through 22 steps of its clock and 10 stops or kills,
with 95,000 real processes. A tracer shifted what it read of the wall clock. No line got a wrong
identity, and none left out its process if that was recorded. Also: command lines of 5.5 MB, of
500,000 empty arguments, and with every Unicode character; odd names and devices for HISTORY; a huge
`--interval`; patterns that aren't UTF-8 or begin with `--`; and `TZ` as a rule or misspelt. Real
reboots and a real change of the machine's clock still haven't been tried.

### Bug 5. The start of a message is taken for a zone or a PM, and the wrong process is identified
| Line | Right | Given, as `identified` |
|-|-|-|
| `2027-01-07T12:30:00Z -11 returned by pid 4127` | `h12` | `h23` |
| `2027-01-07T12:30:00.123456789Z +10 workers, pid 4127` | `h12` | `h02` |
| `2027-01-07T12:30:00Z +01:00:07 elapsed, pid 4127` | `h12` | `h11` |
| `2027-01-07 12:30:00 +10,000 rows from pid 4127` | `h12` or `undated` | `h02` |
| `2027-01-07 02:30:00 pm=dynamic pid=4127` | `h02` or `undated` | `h14` |
| `2027/01/07 02:30:00 pm/main.go:12: pid=4127` | `h02` or `undated` | `h14` |

The first three have already given their zone, by the `Z`. `docker logs -t` puts any message straight
after such a time. With `+00:00` for its `Z`, the first does give `h12`. For the others, NOTES.md says
that a line is `undated` "if what follows its time may or may not be a part of it". There's no warning.
With `--format '%t '`, the first two are as wrong, and the rest are unmatched. This is the reverse of
bug 1, so try both tables on a fix for either.

### Bug 6. The recorder stops, with exit code 0, while a process that it's recording is alive
A script starts its next step in the background and exits, 1,000 times, and the last step takes 8 s.
The launcher gives it a session, and only waits for it at the end.

```sh
echo 'if [ $1 -gt 0 ]; then sh $0 $(($1 - 1)) &
else sleep 6; echo "$(date +%s) pid=$$"; sleep 2; fi' > tmp/relay.sh
python3 -c '
from subprocess import *
job = Popen("sleep 0.5; sh tmp/relay.sh 1000", shell=True, start_new_session=True, stdout=PIPE)
print(run(["tmp/main", "record", "tmp/relay", str(job.pid)]).returncode)
run(["tmp/main", "annotate", "--short", "tmp/relay"], stdin=job.stdout)
job.wait()'
```

README.md says that it stops "2 s after it sees the last of them end", so it should run for about 11 s,
and the line should get `identified: sh`. With 1 for the 1000, that's what happens. With 1000, it stops
silently at 2.7 s, and the line gets `uncertain: probably sh | something unrecorded`. It had found the
last step: `list` shows that, with `no end recorded`. Whatever the tree does later is lost. It depends
on timing, but the recorder stopped early in every run with 1,000 steps.

### Bug 7. A syslog line from a host like `2001:db8::5` is dated to the year 2001
`Jan  7 12:30:00 2001:db8::5 sshd[4127]: x` should get `identified: h12`, by rule 2 of NOTES.md, as it
does with `10.0.0.5` or `2a01:db8::5` for its host. It gets `unknown`, with no warning, even with
`--year 2027`. That's every line of a log whose collector names the machine by such an address.
`Jan  7 12:30:00 2000/5000 done pid 4127` is `unknown` too. The owner has settled that `%t` takes a
year, but this is without `--format`, and the digits are only the start of a word.

### Bug 8. Just after a clock step, printed times are out by the whole step
Record, stop, and put the clock forward a day, as after a virtual machine's pause. Then start a
process, and record again. I saw this with the real recorder, and this history repeats it:

```sh
PYTHONPATH=test python3 -B -c '
from histories import *
save("tmp/step", [entry(1000, None, 1_799_280_000_000),
  entry(3_600_000, None, 1_799_366_400_000, born=[birth(4127, 3_599_000)])])'
tmp/main list tmp/step
```

`list` says `seen once, at about 2027-01-07T01:00:00.000Z`, and gives that as `last sampled` too. Both
should be 8 January, which is what that very sample read from the clock. `started` is also given as
7 January, in `list` and in full notes, with no sign of doubt, though the history allows either day. So
a real `sleep 2` had a note that it started a day before its line. The identity is right.

### For the owner to decide
- **A program that puts itself in the background leaves the recording.** In bug 6's case, with just
  one step and a launcher that waits at once, the recorder exits with 0 after 2.6 s, and the line is
  `unknown`. NOTES.md has a rule for orphans, but README.md just says "and their descendants".
- **Many threads anywhere on the machine cost identities, and nothing says so.** With pid_max at
  32,768, 15 processes each logged a line, to the second, as they ended. All were `identified` beside
  10,000 idle threads, and all were `uncertain` beside 11,000.
- **A line that holds two entries gets the first one's time.** `2027-01-07 03:30:00 50%`, a lone CR,
  and then `2027-01-07 12:30:00 pid=4127` gives `identified: h03`, as after a progress bar.
- **Bytes that a reader can't see change which time is used.** A byte order mark or NULs before `{"`,
  or a colour code before dmesg's `[`, let a date in the message give a wrong identity. A colour code
  straight before a timestamp makes the line `undated`.
- **JSON's escapes hide numbers,** as in Docker's `"log":"{\"pid\":4127}\n"`, or in
  `"failed\npid=4127"`. They get no answer, and neither does `Pid:` with a tab after it.
- **A process that keeps changing its title makes coarse lines slow.** A million lines dated to the
  minute took 55 s. Dated to the second they're 17 times as quick, but not with `--slack 30s`.
- **One wrong byte in a history's first line gets all of it refused,** as not a history. And one that a
  crash cut short counts as damaged once another is joined on with `cat`, though nothing more is lost.

Two limits that the first review left out did as README.md says. A brief process's line was
`identified` as the holder before it in three tries of three with a number chosen by hand, and in four
of eight after a lap of failed forks, with `--interval 1s`.
