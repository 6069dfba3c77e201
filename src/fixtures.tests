// Samples and entries for tests, written in short.
import ./counter { Pid, Reading }
import ./entries { Birth, BootId, Entry, Link, Program }
import ./history { Builder, History }
import ./samples { Process, Sample }
import ./spans { Millis, Span }

// A sample that takes 2 ms. Each row has a process's number, its start, its parent and its name.
// The counter stands at `last`, and has started a task at each step, in `laps` whole laps too.
pub fn sample(at: Int, last: Int, rows: [(Pid, Millis, Int, Str)], laps: Size = 0) -> Sample {
  reading = Reading { last, limit: 1000, forks: laps * 1000 + last, tasks: 5 }
  Sample {
    taken: Span { from: at, to: at + 2 },
    offset: Span { from: 1_000_000, to: 1_000_001 },
    counter_before: reading,
    counter_after: reading,
    processes: Map.of(rows, ((pid, started, parent, name)) => {
      (pid, Process { started, parent, session: 0, name })
    }),
    programs: Map.of(rows, ((pid, _, _, name)) => (pid, Program { name, command: [name] })),
  }
}

// An entry of boot "b1" with nothing to tell, whose sample takes 2 ms. It follows the entry at
// `after`, and the sample before it was 100 ms earlier.
pub fn entry(
  at: Millis,
  after: Millis? = none,
  offset: Int = 1_000_000,
  boot: Str = "b1",
) -> Entry {
  Entry {
    boot: BootId { id: boot, init_started: 0 },
    sampled: Span { from: at, to: at + 2 },
    offset: Span { from: offset, to: offset },
    follows: after.map(earlier => Link { entry: earlier, sample: at - 100 }),
  }
}

pub fn birth(pid: Pid, started: Millis, name: Str, alone_from: Millis? = none) -> Birth {
  Birth {
    pid,
    started,
    alone_from: alone_from else started + 10,
    parent: none,
    program: Program { name },
  }
}

pub fn history_of(all: [Entry]) -> History {
  var builder = Builder.new()
  for one in all { builder.add_line(one.to_line()) }
  builder.finish()
}
