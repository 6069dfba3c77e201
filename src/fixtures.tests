// Samples, entries and a /proc for tests, written in short.
import system { FakeDisk }
import ./counter { Pid, Reading }
import ./entries { Birth, BootId, Entry, Link, Program }
import ./history { Builder, History }
import ./samples { Process, Sample }
import ./spans { Millis, Span }

// A sample that takes 2 ms. Each row has a process's number, its start, its parent and its name.
// The counter stands at `last`, and has started a task at each step, in `laps` whole laps too.
pub fn sample(at: Int, last: Int, rows: [(Pid, Millis, Int, Str)], laps: Size = 0) -> Sample {
  reading = Reading { last, limit: 1000, forks: laps * 1000 + last, tasks: 5 }
  Sample {
    taken: Span { from: at, to: at + 2 },
    offset: Span { from: 1_000_000, to: 1_000_001 },
    counter_before: reading,
    counter_after: reading,
    processes: Map.of(rows, ((pid, started, parent, name)) => {
      (pid, Process { started, parent, session: 0, name })
    }),
    programs: Map.of(rows, ((pid, _, _, name)) => (pid, Program { name, command: [name] })),
  }
}

// An entry of boot "b1" with nothing to tell, whose sample takes 2 ms. It follows the entry at
// `after`, and the sample before it was 100 ms earlier.
pub fn entry(
  at: Millis,
  after: Millis? = none,
  offset: Int = 1_000_000,
  boot: Str = "b1",
) -> Entry {
  Entry {
    boot: BootId { id: boot, init_started: 0 },
    sampled: Span { from: at, to: at + 2 },
    offset: Span { from: offset, to: offset },
    follows: after.map(earlier => Link { entry: earlier, sample: at - 100 }),
  }
}

pub const in_2027 = 1_799_000_000_000

// The same entries, from a clock that's set this much later.
pub fn shifted(all: [Entry], by: Int) -> List<Entry> {
  all.map(one => Entry {
    ..one,
    offset: Span { from: one.offset.from + by, to: one.offset.to + by },
  })
}

pub fn birth(pid: Pid, started: Millis, name: Str, alone_from: Millis? = none) -> Birth {
  Birth {
    pid,
    started,
    alone_from: alone_from else started + 10,
    parent: none,
    program: Program { name },
  }
}

pub fn history_of(all: [Entry]) -> History {
  var builder = Builder.new()
  for one in all { builder.add_line(one.to_line()) }
  builder.finish()
}

pub fn stat_line(pid: Pid, name: Str, parent: Int, ticks: Int) -> Text {
  "{pid} ({name}) S {parent} 5 6 0 -1 4194304 100 0 1 0 0 0 0 0 20 0 1 0 {ticks} 3133440 374 0\n"
}

// Has init and a `sleep 5` with number 70.
pub fn proc_disk() -> FakeDisk {
  var disk = FakeDisk.new()
  for (path, text) in [
    ("self/status", "Name:\trecorder\nNSpid:\t4242\n"),
    ("1/stat", stat_line(1, "init", 0, 2)),
    ("70/stat", stat_line(70, "sleep", 1, 300)),
    ("70/cmdline", "sleep\05\0"),
    ("71/cmdline", "ended\0"),
    ("stat", "cpu 1 2 3\nbtime 5\nprocesses 2321\nprocs_running 1\n"),
    ("loadavg", "1.14 0.27 0.09 2/152 2208\n"),
    ("sys/kernel/pid_max", "32768\n"),
    ("sys/kernel/random/boot_id", "f2199ff5-246b\n"),
  ] {
    disk.files["/proc/{path}"] = text.bytes
  }

  disk
}
