// Takes samples from Linux's /proc and clocks.
import io
import system
import tasks
import unix
import ./counter { Limit, Pid, Reading }
import ./entries { BootId, Program, tick }
import ./samples { Process, Processes, Sample }
import ./spans { Millis, Span }

const nanos_per_milli = 1_000_000

pub type Unusable = garbled(Text) | hides_processes | foreign

pub Unusable is Shown {
  fn text(self) -> LogLine {
    match self {
      :garbled(path) => "{path} isn't in the form that Linux gives it"
      :hides_processes => "/proc hides other users' processes, so their numbers can't be ruled out"
      :foreign => "/proc belongs to another PID namespace"
    }
  }
}

// Also checks that /proc can be relied on to show who has each number.
pub fn identify_boot() -> BootId {
  // This line has our number in each namespace, from /proc's down to our own.
  numbers = find_line(io.read("/proc/self/status"), "NSpid:")
  if numbers is some(line) and line.words().count() > 1 { fail Unusable.foreign }

  init = read_process(1) catch io.Error { reason: :denied, .. } { none }
  init_started = init?.started else fail Unusable.hides_processes
  BootId { id: io.read_text("/proc/sys/kernel/random/boot_id").trim(), init_started }
}

// `choose` picks the processes whose programs are wanted.
pub fn take_sample(choose: fn(Processes) -> Set<Pid>) -> Sample {
  // The reads nest: uptime, offset, forks, counter, the processes, counter, forks, uptime.
  claim before read_offset() { uptime called }
  claim before read_forks() { read_offset called and uptime.calls.size == 1 }
  claim before read_counter(_) { read_forks.calls.size == 1 }
  claim before read_processes() { read_counter.calls.size == 1 }
  claim before read_counter(_) { read_counter never called or read_processes called }
  claim before read_command(_, _) { uptime.calls.size == 1 }

  // The first and the last of each are what the sample has.
  claim if succeeds {
    uptime.calls.size == 2
      and uptime.calls[0].result == result.taken.from + 1
      and uptime.calls[1].result == result.taken.to - 1
  }

  claim if succeeds {
    read_forks.calls.size == 2
      and read_forks.calls[0].result == result.counter_before.forks
      and read_forks.calls[1].result == result.counter_after.forks
  }

  claim if succeeds {
    read_counter.calls.size == 2
      and read_counter.calls[0].result == result.counter_before
      and read_counter.calls[1].result?.last == result.counter_after.last
  }

  claim if succeeds {
    last read_processes returned found and identical(found, result.processes)
  }

  claim if succeeds { last read_offset returned found and found == result.offset }

  // Both ends are moved out by a millisecond, so that rounding can't put a reading outside them.
  began = uptime() - 1
  offset = read_offset()

  // Forks are counted outside both readings of the last number, so that none between is left out.
  forks_before = read_forks()
  counter_before = read_counter(forks_before)
  processes = read_processes()
  counter_after = Reading { ..read_counter(forks_before), forks: read_forks() }

  var programs = Map<Pid, Program>()
  for pid in choose(processes) {
    process = processes.get(pid) else panic("`choose` picks among the processes")
    programs[pid] = Program { name: process.name, command: read_command(pid, process) }
  }

  taken = Span { from: began, to: uptime() + 1 }
  Sample { taken, offset, counter_before, counter_after, processes, programs }
}

// Returns once a new sample would begin later than this. A history orders its samples by the
// millisecond in which they began, so two in the same one would look like damage.
pub fn wait_past(began: Int) {
  while uptime() - 1 <= began and tasks.sleep(1ms) is :woke {}
}

// This clock counts the time that the machine is asleep, as a process's start time does.
fn uptime() -> Int { unix.Process.read_clock(:since_boot) / nanos_per_milli }

// The two clocks can't be read at one instant, so this keeps the tightest of a few tries.
fn read_offset() -> Span {
  tries = List.filled_by(3, _ => {
    before = unix.Process.read_clock(:since_boot)
    wall = unix.Process.read_clock(:wall)
    after = unix.Process.read_clock(:since_boot)
    Span {
      from: (wall - after).floor_div(nanos_per_milli),
      to: (wall - before).floor_div(nanos_per_milli) + 1,
    }
  })

  tries.min_by(span => span.to - span.from) else panic("there are three")
}

fn read_forks() -> Size {
  parse_forks(io.read("/proc/stat")) else fail Unusable.garbled("/proc/stat")
}

fn read_counter(forks: Size) -> Reading {
  (task_count, last) =
    parse_load(io.read("/proc/loadavg")) else fail Unusable.garbled("/proc/loadavg")
  limit = parse_limit(io.read("/proc/sys/kernel/pid_max"))
    else fail Unusable.garbled("/proc/sys/kernel/pid_max")
  Reading { last, limit, forks, tasks: task_count }
}

fn read_processes() -> Processes {
  // No process that was found is left out, whatever kind it is.
  claim if succeeds {
    every read_process(pid) returned found { found is none or result.has(pid) }
  }

  var processes = Processes()
  for name in io.list_names("/proc") {
    number = name.to_int() else continue
    pid = Pid.of(number) else continue
    if read_process(pid) is some(process) { processes[pid] = process }
  }

  processes
}

// Returns none if the process has ended. One that can't be read mustn't pass for ended.
fn read_process(pid: Pid) -> Process? {
  path: Path = "/proc/{pid}/stat"
  stat = try read_if_present(path)
  parse_stat(stat) else fail Unusable.garbled("{path}")
}

// Returns nothing if the process has ended or changed its name since it was read, as the command
// line could then be another program's.
fn read_command(pid: Pid, process: Process) -> List<Text> {
  arguments = read_if_present("/proc/{pid}/cmdline") else return []
  now = read_process(pid) else return []
  if now.started != process.started or now.name != process.name { return [] }
  parse_command(arguments)
}

// A process that ends between the open and the read gives an error with no name of its own, and
// its file is missing at the next try.
fn read_if_present(path: Path) -> List<u8>? {
  var tries = 0
  loop {
    tries += 1
    return io.read(path) catch e {
      if e.reason is :missing { return none }
      if tries < 3 { continue }
      fail e
    }
  }
}

// The name is in parentheses, and may itself have any bytes in it.
fn parse_stat(stat: [u8]) -> Process? {
  (_, some(from_name)) = stat.cut('(') else return none
  (name, some(rest)) = from_name.cut_last(')') else return none
  fields = rest.words().list()
  ticks = try (try fields.get(19)).to_int()
  threads = try (try fields.get(17)).to_int()
  Process {
    started: try Millis.of(try ticks.checked_mul(tick)),
    parent: try (try fields.get(1)).to_int(),
    session: try (try fields.get(3)).to_int(),
    name: system.decode_file_name(name),
    is_zombie: fields[0] == "Z".bytes and threads <= 1,  // The state is only its first thread's.
  }
}

// A process that rewrites its title may pad it with NULs.
fn parse_command(cmdline: [u8]) -> List<Text> {
  last = cmdline.find_last_where(byte => byte != 0) else return []
  cmdline[..last + 1].split(0).map(argument => system.decode_file_name(argument))
}

// Returns the rest of the first line that starts with the label.
fn find_line(text: [u8], label: Str) -> List<u8>? {
  for line in text.split('\n') {
    if line.strip_prefix(label) is some(rest) { return copy rest }
  }

  none
}

fn parse_forks(stat: [u8]) -> Size? { Size.of(try (try find_line(stat, "processes ")).to_int()) }

// Returns the number of tasks and the last process number, from the end of /proc/loadavg.
fn parse_load(load: [u8]) -> (Size, Int)? {
  [_, _, _, running_and_all, last] = load.words().list() else return none
  (_, some(all)) = running_and_all.cut('/') else return none
  (try Size.of(try all.to_int()), try last.to_int())
}

fn parse_limit(text: [u8]) -> Limit? { Limit.of(try text.trim().to_int()) }
