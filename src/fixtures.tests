// Times, samples, entries and a /proc for tests, written in short.
import system { FakeDisk }
import time
import zone
import ./counter { Pid, Reading }
import ./entries { Birth, BootId, Entry, Link, Parent, Program }
import ./history { Builder, History }
import ./samples { Process, Sample }
import ./spans { Millis, Span }

pub fn ms(text: Str) -> Int { (time.parse(text) else panic("not a time: {text}")).ms() }

pub const berlin_rule = "CET-1CEST,M3.5.0,M10.5.0/3"

pub fn berlin() -> zone.Zone { zone.parse_posix(berlin_rule) else panic("not a zone") }

// A sample that takes 2 ms. Each row has a process's number, its start, its parent and its name.
// The counter stands at `last`, and has started a task at each step, in `laps` whole laps too.
pub fn sample(at: Int, last: Int, rows: [(Pid, Millis, Int, Str)], laps: Size = 0) -> Sample {
  reading = Reading { last, limit: 1000, forks: laps * 1000 + last, tasks: 5 }
  Sample {
    taken: Span { from: at, to: at + 2 },
    offset: Span { from: 1_000_000, to: 1_000_001 },
    counter_before: reading,
    counter_after: reading,
    processes: Map.of(rows, ((pid, started, parent, name)) => {
      (pid, Process { started, parent, session: 0, name })
    }),
    programs: Map.of(rows, ((pid, _, _, name)) => (pid, Program { name, command: [name] })),
  }
}

// An entry of boot "b1" with nothing to tell, whose sample takes 2 ms. It follows the entry at
// `after`, and the sample before it was 100 ms earlier.
pub fn entry(
  at: Millis,
  after: Millis? = none,
  offset: Int = 1_000_000,
  boot: Str = "b1",
) -> Entry {
  Entry {
    boot: BootId { id: boot, init_started: 0 },
    sampled: Span { from: at, to: at + 2 },
    offset: Span { from: offset, to: offset },
    follows: after.map(earlier => Link { entry: earlier, sample: at - 100 }),
  }
}

pub const in_2027 = 1_799_000_000_000

// The same entries, from a clock that's set this much later.
pub fn shifted(all: [Entry], by: Int) -> List<Entry> {
  all.map(one => Entry {
    ..one,
    offset: Span { from: one.offset.from + by, to: one.offset.to + by },
  })
}

pub fn birth(pid: Pid, started: Millis, name: Str, alone_from: Millis? = none) -> Birth {
  Birth {
    pid,
    started,
    alone_from: alone_from else started + 10,
    parent: none,
    program: Program { name },
  }
}

pub fn program(command: Str) -> Program {
  Program { name: command.cut(' ').0, command: command.words().map(word => copy word) }
}

pub fn child_of(elder: Birth, pid: Pid, started: Int, command: Str) -> Birth {
  parent = Parent { pid: elder.pid, started: elder.started, name: elder.program.name }
  Birth { ..birth(pid, started, ""), parent, program: program(command) }
}

// An entry of a boot that was at 09:00 on 5 January 2027.
pub fn on_the_fifth(at: Int, after: Int? = none) -> Entry {
  entry(at, after, offset: 1_799_139_600_000, boot: "aaaa0001")
}

// That boot, recorded until 13:00. Under cron, `pid` is a backup until just before 11:00, and then
// a mailer. Number 5200 is a worker throughout, and two others have names that need quotes.
pub fn backup_then_mailer(pid: Pid = 4127) -> List<Entry> {
  cron = birth(900, 500, "cron")
  first = [
    cron,
    child_of(cron, pid, 1000, "backup --all"),
    birth(5200, 2000, "worker"),
    birth(5300, 2100, "Web Content"),
    birth(5400, 2200, "a\tb\""),
  ]

  second = Birth { ..child_of(cron, pid, 7_199_900, "mailer -q"), alone_from: 7_199_810 }
  [
    Entry { ..on_the_fifth(5000), born: first },
    Entry { ..on_the_fifth(7_199_600, after: 5000), gone: [pid] },
    Entry { ..on_the_fifth(7_200_000, after: 7_199_600), released: [pid], born: [second] },
    on_the_fifth(14_400_000, after: 7_200_000),
  ]
}

// How a full note gives those two lifetimes.
pub fn the_backup(pid: Pid = 4127, verb: Str = "running") -> Text {
  "aaaa0001/{pid}/1000 {verb} backup \"backup --all\", "
    + "started 2027-01-05T09:00:01.000Z, under cron[900]"
}

pub fn the_mailer(pid: Pid = 4127, verb: Str = "running") -> Text {
  "aaaa0001/{pid}/7199900 {verb} mailer \"mailer -q\", "
    + "started 2027-01-05T10:59:59.900Z, under cron[900]"
}

pub fn history_of(all: [Entry]) -> History {
  var builder = Builder.new()
  for one in all { builder.add_line(one.to_line()) }
  builder.finish()
}

pub fn stat_line(pid: Pid, name: Str, parent: Int, ticks: Int) -> Text {
  "{pid} ({name}) S {parent} 5 6 0 -1 4194304 100 0 1 0 0 0 0 0 20 0 1 0 {ticks} 3133440 374 0\n"
}

// Has init and a `sleep 5` with number 70.
pub fn proc_disk() -> FakeDisk {
  var disk = FakeDisk.new()
  for (path, text) in [
    ("self/status", "Name:\trecorder\nNSpid:\t4242\n"),
    ("1/stat", stat_line(1, "init", 0, 2)),
    ("70/stat", stat_line(70, "sleep", 1, 300)),
    ("70/cmdline", "sleep\05\0"),
    ("71/cmdline", "ended\0"),
    ("stat", "cpu 1 2 3\nbtime 5\nprocesses 2321\nprocs_running 1\n"),
    ("loadavg", "1.14 0.27 0.09 2/152 2208\n"),
    ("sys/kernel/pid_max", "32768\n"),
    ("sys/kernel/random/boot_id", "f2199ff5-246b\n"),
  ] {
    disk.files["/proc/{path}"] = text.bytes
  }

  disk
}
