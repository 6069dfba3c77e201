import unix { SystemClock }
import ./fixtures { proc_disk }

// Reading the fake disk takes time, so this slows the clocks until a sample fits in a millisecond,
// as a real one does on a machine with few processes.
type SlowClocks {}

SlowClocks is unix.Process {
  forward pid,
    user,
    group,
    identity,
    groups,
    is_alive,
    resource_limit,
    priority,
    host_name,
    program_name,
    program_path,
    system,
    uname,
    cpu_count,
    cpus,
    resource_usage

  fn read_clock(self, which: SystemClock) -> Int { unix.Process.read_clock(which) / 1000 }
}

with Fs, Disk, FileInfo, FileControl = proc_disk(), unix.Process = unix.FakeProcess.new()
with sockets.Signals = sockets.FakeSignals.new()

test "a signal in the same millisecond as a sample doesn't damage the history" {
  // The first sample made an entry, and the one at 2 s didn't.
  sockets.Signals.after(each(0s, 2500ms), :term)
  with unix.Process = SlowClocks {} {
    sockets.receive_signals([:term], stop => record("history", [70], 2s, stop))
  }

  recorded = history_file.load("history")
  expect recorded.first_damaged_line is none and recorded.boots.size == 1
}
