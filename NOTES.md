# Notes

## Open questions
None.

## Rules that must always hold
These hold as far as what README.md takes on trust does.

1. I'm never given one name for a number if another process could have had it then, whether or not
   that process was recorded.
2. When exactly one recorded lifetime fits, and nothing could hide another, I'm given its name.
3. When several recorded lifetimes fit, through a coarse timestamp or a step in the clock, I'm shown
   all of them.
4. Processes from different boots are never taken for the same one.
5. My log comes back byte for byte, and in order, when I take the notes off, whatever the patterns,
   and with or without `--short`.
6. A crash, a power cut or a damaged history can cost me answers, but doesn't give me wrong ones.
7. No date in the message of a dmesg line, or of a JSON line with a top-level `time`, `timestamp`,
   `@timestamp` or `ts`, changes the line's answer. With `--format`, rule 10 holds instead.
8. Pausing a machine whose clock had settled doesn't cost me the identities of lines from before the
   pause.
9. A line from 2020 or later is answered as if the boots that were only sampled with an unset clock
   weren't in the history, however far its slack reaches. For `list` and for an earlier line, which
   one with no year may be, every boot counts.
10. With `--format`, a line's time only comes from where my pattern says, in that line or its own
    entry's first.
11. A number and a time of the same precision get the same answer, however the log writes them.
12. `--short` never changes which numbers get an answer, their order, or the word that each one gets.
13. A zone or PM that's written in one of the ways that README.md gives gets me the right time or
    `undated`, and no message changes a time that has ended with `Z`.
14. The recorder never stops by itself, short of a failure, while its latest sample shows a process
    that it waits for.
15. A note says `running` without `probably` only if that name and command line were seen both before
    and after the line.

## Other rules

### Recording
- A process stays in its tree when its parent ends, until that recording stops. An orphan that no
  sample saw with its parent is only found if its session's leader is in the tree.
- A process's parent is the one that it had when it was first seen, which may have adopted it.
- Any change of name or command line counts as a new program, except losing the command line. A sample
  that shows no command line isn't a sighting of a program that had one.
- A recorder doesn't wait for itself or for a zombie, though a zombie's lifetime lasts until it's
  reaped. It does wait for a `sudo` in the tree that's running it, so that needs a signal. Its last
  2 s begin again whenever it finds a new process in its trees, even a zombie.
- Each start of a container counts as a boot. A /proc that hides process 1, as `hidepid` does from
  other users, or that belongs to another PID namespace, is refused.

### The history
- The recorder writes at every change and at least every 5 s, or at every sample if those are further
  apart. A kill loses the time since that write, and a power cut up to about 6 s more.
- A history has one recorder at a time, and can be read meanwhile. A new one is private to its owner,
  and nothing in it expires.
- Histories of one machine can be joined with `cat`, oldest first. If two were recorded at the same
  time, or one is a copy of the other, that boot's lines then get no identity.
- A lifetime that's recorded twice is shown once in an answer, with the programs of both records, and
  is `uncertain` if it's the only one. `list` shows both records. Two runs of one snapshot look the
  same, where a process has the same number and start in both.
- A last line that a crash cut short isn't damage, but one that a power cut left a hole in is. After
  a damaged line, the processes that were then alive have no recorded end, and those that start later
  are recorded as usual.

### Coverage and clocks
- A line from before a boot's first sample or after its last gets no identity. One from between two
  recordings of a boot does, if both saw the process.
- Before and after a lifetime, its number is known to be unused for about two minutes at most.
- A boot's settled setting is the first reading of its clock that's recorded ten minutes or more, in
  uptime, after its first sample. The boot is taken to have begun by the start that the later of its
  first and its settled setting gives, if that's in 2020 or later, and after the last sample of the
  boot before, if there is one. Otherwise, and for lines from before 2020, its start goes by the later
  of its first and its last setting.
- The times before a boot's start are uncertain, back to the boot before it, even when the clock shows
  them again after a step back.
- If the samples show that the clock went back at a reboot, the old boot may have run on unrecorded.
  So lines after its last sample get no identity until a boot that began later than that sample. A
  later setting that puts the new boot's start after that sample is taken to be a correction, and the
  old boot to have ended by then.

### A line's time
- A timestamp covers all that its last digit leaves open, and both of the hours that share a name when
  summer time ends.
- A timestamp with no year may be from any year since 2020 that puts it between the first sample and
  when it's read. If it's none, it's from the last year before, unless that's before 2020. It may also
  be from an earlier time that a clock showed between its boot's first and last samples, as in 1970,
  and then the candidates of both times are listed. `--year` picks one year, which may be any. With
  no year that fits, the line is `undated`.
- A line with a two-digit year, as in `07 Jan 27 12:00`, is `undated`.
- A zone's abbreviation, other than UTC or GMT, has to be the local zone's, or the line is `undated`.
  One that the tz database doesn't have, such as BRT, is only noticed before a year.
- A zone such as `Europe/Berlin` on a line goes by a copy of the tz database that's built in.
- After a time in syslog's form, a name like `pm-db` is the host's, and leaves no doubt of the time.
  A year that follows a joined `Z` there is a part of the message.
- Where a time of day that can't be read keeps a later timestamp from being used, any digits like
  `99:99:99` count as one, outside an IP or MAC address. With no seconds, they count up to `24:59`,
  unless they look like a host and port or a place in a file. `::12:30:00`, `4127::12:30:00` and
  `12:30:00::` count as times, though they're also IPv6 addresses.
- In JSON, a string that's just a timestamp may have escapes, and begin with a weekday such as `Thu`.
  Ten digits are only seconds since 1970 in a string under one of the four names for the time.
  The abbreviation after an offset may be one of the tz database's, such as `CET` or `-03`, or any three
  or four capitals that end in `T`. `%t` doesn't take it.
- An uptime in brackets is any spaces, one to nine digits, a point and a fraction.

### Patterns
- A pattern doesn't see a line's LF or CR LF. An empty line that matches nothing counts as unmatched.
- `%p` may have zeros in front. It needs at least one digit, as `%s`, `%L`, `%U` and `%f` do.
- `%t` may begin with a weekday. It gives back none of the timestamp to let the rest match, but leaves
  a last `.`, `:` or `,4127` that adds nothing to the time.
- `%t` reads ten digits as seconds since 1970. Straight after `%*` and any spaces, they could be any
  number, so there they have to begin the line, or follow its opening `[` or an `audit(`.
- `%z` is a part, so it can't go with `%t`, `%s`, `%L` or `%U`. It also reads whole hours, as in `+03`.
- `%b` and `%m` are the same part.
- Hour 24, second 60 and a `%z` beyond 23 hours or 59 minutes are times that don't exist. For `%s`,
  `%L` and `%U`, the year 9999 ends by UTC.

### Notes on a line
- A full note shows 60 bytes of a command line, three programs and three ancestors. `list` shows them
  all.
