// A simulated machine that knows who really had each number, with a recorder running on it. It has
// only 40 numbers, so they're reused all the time.
import random
import ./counter { Pid, Reading }
import ./entries { BootId, Entry, Program }
import ./samples { Process, Processes, Sample }
import ./spans { Span, end_of_time }
import ./tracker { Tracker }
import ./truth { Holder, Places }

const lowest = 300
const limit = 340

// A line that a process wrote. `setting` counts the times that the clock had been set.
pub data Line { boot: Int, pid: Pid, started: Int, uptime: Int, wall: Int, setting: Int }

// An entry that reached the history, with the clock setting that it read.
pub data Saved { entry: Entry, boot: Int, setting: Int }

// A sample, with where the counter really was, and the numbers in use at its first reading.
pub data Look { boot: Int, sample: Sample, at: Places, in_use: List<Int> }

pub data Machine {
  rng: random.Rng,
  boot: Int = 0,
  uptime: Int = 100,
  offset: Int,
  setting: Int = 0,
  set_back: List<Int> = [],  // the settings that put the clock back
  last: Int = lowest,
  laps: Int = 0,
  forks: Int = 0,
  processes: Processes = Map(),
  tracker: Tracker? = none,
  saved: List<Saved> = [],
  lines: List<Line> = [],
  looks: List<Look> = [],
  holders: List<(Int, Holder)> = [],  // every process that there has been, with its boot
}

pub fn run(
  seed: u32,
  steps: Int,
  has_steady_clock: Bool = false,
  offset: Int = 1_000_000,
) -> Machine {
  var machine = Machine { rng: random.new(u64(seed)), offset }
  for _ in 0..steps {
    match machine.rng.below(100) {
      0..=2 if has_steady_clock => {}
      0 => machine.reboot()
      1 | 2 => machine.set_clock(machine.offset + machine.rng.below(4000) - 2000)
      3 => machine.tracker = none
      4..=40 => machine.sample()
      else => machine.work()
    }
  }

  machine
}

fn Machine.work(edit self) {
  match @rng.below(10) {
    0..=2 => if @processes.size < 6 { _ = @fork() }
    3 | 4 => if @rng.choice(@processes.keys()) is some(pid) { @exit(pid) }
    5 => for _ in 0..@rng.below(45) { @exit(@fork()) }
    6 | 7 => for _ in 0..@rng.below(10) { @exit(@fork()) }
    else => {
      @uptime += @rng.below(400)
      for pid in @processes.keys() { @write_line(pid) }
    }
  }
}

// Some processes have a parent among the others, and some are strangers to them all.
fn Machine.fork(edit self) -> Pid {
  parent = @rng.choice(@processes.keys() + [1]) else panic("there's always 1")
  loop {
    @last = if @last + 1 == limit { lowest } else { @last + 1 }
    if @last == lowest { @laps += 1 }
    if not @processes.has(@last) { break }
  }

  @forks += 1
  @uptime += 1
  started = @uptime / 10 * 10
  @processes[@last] = Process { started, parent, session: 0, name: "p" }
  held = Span { from: @uptime, to: end_of_time }
  @holders.push((@boot, Holder { pid: @last, started, held, place: @place() }))
  @write_line(@last)
  @last
}

fn Machine.exit(edit self, pid: Pid) {
  @write_line(pid)
  _ = @processes.swap_remove(pid)
  if edit @holders.last_where(((_, who)) => who.pid == pid) is some((_, who)) {
    who.held.to = @uptime
  }

  for _, edit process in @processes {
    if process.parent == pid { process.parent = 1 }
  }
}

fn Machine.write_line(edit self, pid: Pid) {
  started = @processes.get(pid)?.started else panic("only a live process writes")
  wall = @uptime + @offset
  @lines.push(Line { boot: @boot, pid, started, uptime: @uptime, wall, setting: @setting })
}

fn Machine.set_clock(edit self, offset: Int) {
  @setting += 1
  if offset < @offset { @set_back.push(@setting) }
  @offset = offset
}

// The machine is down for up to 3 s, but its clock may come back as much as 3 s slow.
fn Machine.reboot(edit self) {
  @offset += @uptime
  @set_clock(@offset + @rng.below(6000) - 3000)
  (@boot, @uptime, @last, @forks) = (@boot + 1, 100, lowest, 0)
  @processes.clear()
  @tracker = none
}

fn Machine.place(self) -> Int { @laps * limit + @last }

fn Machine.reading(self) -> Reading {
  Reading { last: @last, limit, forks: @forks, tasks: @processes.size }
}

// Starts a recorder if there's none. The machine may go on working in the middle of a sample, and
// now and then an entry is lost.
fn Machine.sample(edit self) {
  began = @uptime - 1
  (counter_before, place_before, in_use) =
    (@reading(), @place(), @processes.map((pid, _) => Int(pid)))
  if @rng.below(10) == 0 { @work() }
  processes = copy @processes
  if @rng.below(10) == 0 { @work() }

  members = match @tracker {
    some(running) => running.members(processes)
    none => samples.trees(processes, processes.keys().first_items(2))
  }

  taken = Sample {
    taken: Span { from: began, to: @uptime + 1 },
    offset: Span { from: @offset, to: @offset + 1 },
    counter_before,
    counter_after: @reading(),
    processes,
    programs: Map.of(members.keys(), pid => (pid, Program { name: "p" })),
  }

  at = Places { before: place_before, after: @place() }
  @looks.push(Look { boot: @boot, sample: taken, at, in_use })
  @uptime += 1

  var entry: Entry? = none
  if edit @tracker is some(running) {
    entry = running.observe(taken, is_last: @rng.below(5) == 0)
    if not running.latest.has_live_member() and @rng.below(3) == 0 { @tracker = none }
  } else {
    (started, first) = Tracker.start(BootId { id: "{@boot}", init_started: 0 }, taken)
    (@tracker, entry) = (started, first)
  }

  if entry is some(made) and @rng.below(50) > 0 {
    @saved.push(Saved { entry: made, boot: @boot, setting: @setting })
  }
}

// Returns whether the history has any trace of the clock that dated this line. NOTES.md says what
// has to be taken on trust: a setting that was never read, or unrecorded time that the clock went
// back over before the next boot's first sample, looks just like no step at all.
pub fn Machine.has_trace_of(self, line: Line) -> Bool {
  (before, after) = (
    @saved.last_where(one => (one.boot, one.entry.sampled.from) < (line.boot, line.uptime)),
    @saved.first_where(one => (one.boot, one.entry.sampled.from) >= (line.boot, line.uptime)),
  )

  if before is some(sample) and sample.boot == line.boot {
    if after?.boot == line.boot { return @has_read(line.setting) }
    if line.uptime <= sample.entry.sampled.to and not @has_read(line.setting) { return false }
  }

  (first, last) = (before?.setting else 0, after?.setting else @setting)
  not @set_back.any(setting => first < setting <= last)
    or (after?.boot == line.boot and after?.setting == line.setting)
}

pub fn Machine.has_read(self, setting: Int) -> Bool { @saved.any(one => one.setting == setting) }
