// The loop that samples process trees and saves what it finds.
import sockets
import unix
import ./counter { Pid }
import ./history_file { Writer }
import ./procfs
import ./samples { Sample }
import ./tracker { Tracker }

// How long to go on after the last process has ended. A line about its end has a timestamp that
// reaches past it, and gets no identity unless that time was covered too.
const linger = 2s

pub data NoSuchProcess { pid: Pid }

pub NoSuchProcess is Shown {
  fn text(self) -> LogLine { "there's no process {@pid}" }
}

// Returns at a signal, or once every process in the trees has ended. The recorder may be in one of
// them, and doesn't wait for itself.
pub fn record(path: Path, roots: [Pid], interval: Duration, stop: sockets.SignalQueue) {
  // It never stops by itself while its latest sample shows a process that it waits for.
  claim if succeeds {
    (last sockets.SignalQueue.next returned some(_))
      or (last unix.Process.pid returned own
        and last procfs.take_sample returned sample
        and every pid, process in sample.processes {
          if sample.programs.has(pid) { process.is_zombie or pid == own }
        })
  }

  // No history is made or changed until a sample has shown every root.
  claim before Writer.open(_) {
    last procfs.take_sample returned sample and every pid in roots { sample.programs.has(pid) }
  }

  boot = procfs.identify_boot()
  var first = sample_trees(roots)
  var history = Writer.open(path)

  // Another recorder may have added to it since that sample, and entries have to be in order.
  if history.has_entries() { first = sample_trees(roots) }

  var (tracker, first_entry) = Tracker.start(boot, first)
  history.add(first_entry)

  own = unix.Process.pid()
  var stop_at: MonotonicTime? = none, is_last = false
  while not is_last {
    is_signaled = stop.next(wait: interval) is not none
    has_lingered = stop_at is some(time) and Clock.monotonic() >= time
    procfs.wait_past(tracker.latest.taken.from)
    sample = procfs.take_sample(processes => tracker.members(processes))

    // A sample can miss a job that keeps relaunching itself, or only find a step that has ended.
    if sample.has_live_member(own) {
      stop_at = none
    } else if stop_at is none or sample.has_new_member(tracker.latest) {
      stop_at = Clock.monotonic() + linger
    } else if has_lingered {
      is_last = true
    }

    if is_signaled { is_last = true }
    if tracker.observe(sample, is_last) is some(entry) { history.add(entry) }
  }

  history.sync()
}

fn sample_trees(roots: [Pid]) -> Sample {
  sample = procfs.take_sample(processes => samples.trees(processes, roots))
  for pid in roots {
    if not sample.programs.has(pid) { fail NoSuchProcess { pid } }
  }

  sample
}
