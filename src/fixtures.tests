// Samples for tests, written in short.
import ./counter { Pid, Reading }
import ./entries { Program }
import ./samples { Process, Sample }
import ./spans { Millis, Span }

// A sample that takes 2 ms. Each row has a process's number, its start, its parent and its name.
// The counter stands at `last`, and has started a task at each step, in `laps` whole laps too.
pub fn sample(at: Int, last: Int, rows: [(Pid, Millis, Int, Str)], laps: Size = 0) -> Sample {
  reading = Reading { last, limit: 1000, forks: laps * 1000 + last, tasks: 5 }
  Sample {
    taken: Span { from: at, to: at + 2 },
    offset: Span { from: 1_000_000, to: 1_000_001 },
    counter_before: reading,
    counter_after: reading,
    processes: Map.of(rows, ((pid, started, parent, name)) => {
      (pid, Process { started, parent, session: 0, name })
    }),
    programs: Map.of(rows, ((pid, _, _, name)) => (pid, Program { name, command: [name] })),
  }
}
