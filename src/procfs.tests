import system { At }
import unix { FakeProcess, SystemClock }
import ./fixtures { proc_disk, stat_line }

with Fs, Disk, FileInfo, FileControl = proc_disk(), unix.Process = FakeProcess.new()

test "a sample has every process, and the programs of the chosen ones" {
  sample = take_sample(_ => Set.of([70]))
  expect sample.processes.keys() == [1, 70]
  expect sample.processes.get(70) == Process { started: 3000, parent: 1, session: 6, name: "sleep" }
  expect sample.programs == Map.of_pairs([(70, Program { name: "sleep", command: ["sleep", "5"] })])
  expect sample.counter_after == Reading { last: 2208, limit: 32768, forks: 2321, tasks: 152 }
  expect sample.taken.has(uptime()) and sample.offset.has(Clock.now().ms() - uptime())
}

// A machine that starts a task whenever a file is read, so each number is also a count of forks.
type Busy { forks: Int = 1000, stat_reads: List<Int> = [] }

Busy is Fs {
  forward begin,
    write,
    list,
    list_with_stat,
    stat_path,
    prefetch,
    mkdir,
    mkdir_above,
    rename,
    remove

  fn read(edit self, at: At, max_bytes: Int) -> Fs.read {
    @forks += 1
    :path(path) = at else panic("/proc is read by path")
    match path.display() {
      "/proc/stat" => :ok(copy "processes {@forks}\n".bytes)
      "/proc/loadavg" => :ok(copy "0 0 0 1/1 {@forks}\n".bytes)
      else => {
        if path.display().ends_with("/stat") { @stat_reads.push(@forks) }
        Fs.read(at, max_bytes)
      }
    }
  }
}

test "on a busy machine, the counter is read around the processes, and the forks around that" {
  var busy = Busy {}
  sample = with Fs = edit busy { take_sample(_ => Set()) }
  (before, after) = (sample.counter_before, sample.counter_after)
  expect busy.stat_reads.size == 3
  expect busy.stat_reads.all(last => before.last < last < after.last)
  expect before.forks < before.last and after.last < after.forks
}

test "a sample has kernel threads, zombies and the highest number too" {
  Fs.files["/proc/3/stat"] = stat_line(3, "kworker/0:1", 2, 0).bytes
  Fs.files["/proc/80/stat"] = stat_line(80, "sh", 1, 9).replace(") S ", ") Z ").bytes
  Fs.files["/proc/4194303/stat"] = stat_line(4194303, "sh", 0, 9).bytes
  expect take_sample(_ => Set()).processes.keys().sorted() == [1, 3, 70, 80, 4194303]
}

// Clocks in nanoseconds, where `pauses` says how much time goes by before each reading.
type Clocks { offset: Int, pauses: List<u32>, uptime: Int = 0 }

Clocks is unix.Process {
  forward pid,
    user,
    group,
    identity,
    groups,
    is_alive,
    resource_limit,
    priority,
    host_name,
    program_name,
    program_path,
    system,
    uname,
    cpu_count,
    cpus,
    resource_usage

  fn read_clock(edit self, which: SystemClock) -> Int {
    @uptime += @pauses.pop() else 0
    if which is :wall { @uptime + @offset } else { @uptime }
  }
}

test "a reading of the offset has the true one, however it's held up" (
  offset: i32,
  pauses: List<u32>,
) {
  found = with unix.Process = Clocks { offset, pauses } { read_offset() }
  expect found.from * 1_000_000 <= offset <= found.to * 1_000_000
}

test "a reading of the offset is tight unless all three tries are held up" {
  pauses = List.filled(each(0..7), u32(0)) + [50_000_000, 50_000_000]
  found = with unix.Process = Clocks { offset: 7_300_000, pauses: pauses.reversed() } {
    read_offset()
  }

  expect found == Span { from: 7, to: 8 }
}

test "uptime counts the time that the machine was asleep" {
  unix.Process.time_asleep = 1h
  sample = take_sample(_ => Set())
  expect sample.taken.from >= 3_599_999 and sample.offset.has(Clock.now().ms() - uptime())
}

test "a /proc that can't be understood is refused, and isn't taken for a quiet one" {
  path = each("/proc/stat", "/proc/loadavg", "/proc/sys/kernel/pid_max", "/proc/70/stat")
  Fs.files[path] = each("", "0 0 0 x 5", "70 (sleep S 1").bytes
  expect take_sample(_ => Set()) fails Unusable.garbled(_)
}

test "a process that can't be read isn't taken to have ended" {
  Fs.denied = ["/proc/70/stat"]
  expect take_sample(_ => Set()) fails io.Error { reason: :denied, .. }
}

test "a command line isn't given to the process that had its number a moment before" {
  expect read_command(70, Process { started: 10, parent: 1, session: 6, name: "sleep" }).is_empty()
}

test "a command line isn't given to the program that ran a moment before" {
  expect read_command(70, Process { started: 3000, parent: 1, session: 6, name: "sh" }).is_empty()
}

test "a boot is known by its id and the start of process 1" {
  expect identify_boot() == BootId { id: "f2199ff5-246b", init_started: 20 }
}

test "a /proc that hides processes is refused" {
  if each(true, false) {
    _ = Fs.files.swap_remove("/proc/1/stat")
  } else {
    Fs.denied = ["/proc/1/stat"]
  }

  expect identify_boot() fails Unusable.hides_processes
}

test "another namespace's /proc is refused" {
  Fs.files["/proc/self/status"] = "NSpid:\t9000\t4242\n".bytes
  expect identify_boot() fails Unusable.foreign
}

test "a process can't forge its parent or its start by its name" {
  name = each(") S 9 9 9", "a b", "((", "x\n)", "")
  expect parse_stat(stat_line(7, name, 1, 3))
    == Process { started: 30, parent: 1, session: 6, name }
}

test "a process whose first thread has ended isn't a zombie while it has another" {
  stat = stat_line(7, "a", 1, 3).replace(") S ", ") Z ")
  expect parse_stat(stat)?.is_zombie == true
  expect parse_stat(stat.replace(" 20 0 1 0 ", " 20 0 2 0 "))?.is_zombie == false
}

test parse_command {
  ""                  => []
  "a\0\0b c\0"        => ["a", "", "b c"]
  "nginx: worker\0\0" => ["nginx: worker"]
}
