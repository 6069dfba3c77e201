import system { FakeDisk }
import unix { FakeProcess }

fn stat_line(pid: Pid, name: Str, parent: Int, ticks: Int) -> Text {
  "{pid} ({name}) S {parent} 5 6 0 -1 4194304 100 0 1 0 0 0 0 0 20 0 1 0 {ticks} 3133440 374 0\n"
}

fn machine() -> FakeDisk {
  var disk = FakeDisk.new()
  for (path, text) in [
    ("self/status", "Name:\trecorder\nNSpid:\t4242\n"),
    ("1/stat", stat_line(1, "init", 0, 2)),
    ("70/stat", stat_line(70, "sleep", 1, 300)),
    ("70/cmdline", "sleep\05\0"),
    ("71/cmdline", "ended\0"),
    ("stat", "cpu 1 2 3\nbtime 5\nprocesses 2321\nprocs_running 1\n"),
    ("loadavg", "1.14 0.27 0.09 2/152 2208\n"),
    ("sys/kernel/pid_max", "32768\n"),
    ("sys/kernel/random/boot_id", "f2199ff5-246b\n"),
  ] {
    disk.files["/proc/{path}"] = text.bytes
  }

  disk
}

with Fs, Disk, FileInfo, FileControl = machine(), unix.Process = FakeProcess.new()

test "a sample has every process, and the programs of the chosen ones" {
  sample = take_sample(_ => Set.of([70]))
  expect sample.processes.keys() == [1, 70]
  expect sample.processes.get(70) == Process { started: 3000, parent: 1, session: 6, name: "sleep" }
  expect sample.programs == Map.of_pairs([(70, Program { name: "sleep", command: ["sleep", "5"] })])
  expect sample.counter_after == Reading { last: 2208, limit: 32768, forks: 2321, tasks: 152 }
  expect sample.taken.has(uptime()) and sample.offset.has(Clock.now().ms() - uptime())
}

test "a process that can't be read isn't taken to have ended" {
  Fs.denied = ["/proc/70/stat"]
  expect take_sample(_ => Set()) fails io.Error { reason: :denied, .. }
}

test "a command line isn't given to the process that had its number a moment before" {
  expect read_command(70, Process { started: 10, parent: 1, session: 6, name: "sleep" }).is_empty()
}

test "a boot is known by its id and the start of process 1" {
  expect identify_boot() == BootId { id: "f2199ff5-246b", init_started: 20 }
}

test "a /proc that hides processes is refused" {
  _ = Fs.files.swap_remove("/proc/1/stat")
  expect identify_boot() fails Unusable.hides_processes
}

test "another namespace's /proc is refused" {
  Fs.files["/proc/self/status"] = "NSpid:\t9000\t4242\n".bytes
  expect identify_boot() fails Unusable.foreign
}

test "a process can't forge its parent or its start by its name" {
  name = each(") S 9 9 9", "a b", "((", "x\n)", "")
  expect parse_stat(stat_line(7, name, 1, 3))
    == Process { started: 30, parent: 1, session: 6, name }
}

test parse_command {
  ""                  => []
  "a\0\0b c\0"        => ["a", "", "b c"]
  "nginx: worker\0\0" => ["nginx: worker"]
}
