import ./fixtures { sample }
import ./spans { Millis }

const shell: (Pid, Millis, Int, Str) = (350, 10, 1, "sh")

// A tracker whose first sample, at 100 ms, had just the shell.
fn started() -> Tracker {
  Tracker.start(BootId { id: "b1", init_started: 0 }, sample(100, 400, [shell])).0
}

fn program(name: Str) -> Program { Program { name, command: [name] } }

test "the first entry has the trees' processes, and every number that's in use" {
  var first = sample(100, 400, [shell, (1, 0, 0, "init")])
  _ = first.programs.swap_remove(1)
  (_, entry) = Tracker.start(BootId { id: "b1", init_started: 0 }, first)
  parent = Parent { pid: 1, started: 0, name: "init" }
  expect entry.born
    == [Birth { pid: 350, started: 10, alone_from: 20, parent, program: program("sh") }]
  expect entry.in_use == [1, 350] and entry.follows is none
}

test "a quiet sample makes an entry only at a heartbeat or at the end" {
  var tracker = started()
  expect tracker.observe(sample(5099, 400, [shell])) is none
  expect tracker.observe(sample(5100, 400, [shell]))?.follows == Link { entry: 100, sample: 5099 }
  expect tracker.observe(sample(5200, 400, [shell])) is none
  expect tracker.observe(sample(5300, 400, [shell]), is_last: true)?.follows
    == Link { entry: 5100, sample: 5200 }
}

test "a child is born, runs another program and ends" {
  var tracker = started()
  born = tracker.observe(sample(200, 401, [shell, (401, 150, 350, "sh")]))?.born
  parent = Parent { pid: 350, started: 10, name: "sh" }
  expect born == [Birth { pid: 401, started: 150, alone_from: 102, parent, program: program("sh") }]
  expect tracker.observe(sample(300, 401, [shell, (401, 150, 350, "cat")]))?.ran
    == [ProgramChange { pid: 401, program: program("cat") }]
  expect tracker.observe(sample(400, 401, [shell]))?.gone == [401]
}

test "a number with a new start is a new lifetime, even if it runs the same program" {
  var tracker = started()
  entry = tracker.observe(sample(200, 400, [(350, 150, 1, "sh")], laps: 1)) else panic("no entry")
  expect entry.gone == [350] and entry.released == [350] and entry.ran.is_empty()
  expect entry.born.map(born => born.started) == [150]
}

test "the loss of a command line is told of, once" {
  var tracker = started(), next = sample(200, 400, [shell])
  next.programs[350] = Program { name: "sh" }
  expect tracker.observe(next)?.ran == [ProgramChange { pid: 350, program: Program { name: "sh" } }]

  next.taken = Span { from: 300, to: 302 }
  expect tracker.observe(next) is none
}

test "an orphan stays in its tree, and a stranger with the root's number doesn't join it" {
  var tracker = started()
  _ = tracker.observe(sample(200, 401, [shell, (401, 150, 350, "job")]))
  later =
    sample(300, 402, [(350, 250, 1, "stranger"), (401, 150, 1, "job"), (402, 260, 401, "cat")])
  expect tracker.members(later.processes) == Set.of([401, 402])
}

test "a step in the clock makes an entry, and jitter doesn't" {
  var tracker = started(), next = sample(200, 400, [shell])
  next.offset = Span { from: 1_000_001, to: 1_000_002 }
  expect tracker.observe(next) is none

  next = sample(300, 400, [shell])
  next.offset = Span { from: 999_900, to: 999_901 }
  expect tracker.observe(next)?.offset == Span { from: 999_898, to: 999_903 }
}

test "a reading that was held up doesn't hide a small step after it" {
  var tracker = started(), next = sample(200, 400, [shell])
  next.offset = Span { from: 999_950, to: 1_000_050 }
  expect tracker.observe(next) is not none
  expect tracker.observe(sample(300, 400, [shell]))?.offset == Span { from: 999_998, to: 1_000_003 }
}

test "a new name or a new command line is enough to make a new program" {
  var tracker = started(), next = sample(200, 400, [shell])
  changed =
    each(Program { name: "sh", command: ["sh", "job"] }, Program { name: "job", command: ["sh"] })
  next.programs[350] = changed
  expect tracker.observe(next)?.ran == [ProgramChange { pid: 350, program: changed }]
}
