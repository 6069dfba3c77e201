// The loop that samples process trees and saves what it finds.
import sockets
import unix
import ./counter { Pid }
import ./history_file { Writer }
import ./procfs
import ./samples { Sample }
import ./tracker { Tracker }

// How long to go on after the last process has ended. A line about its end has a timestamp that
// reaches past it, and gets no identity unless that time was covered too.
const linger = 2s

pub data NoSuchProcess { pid: Pid }

pub NoSuchProcess is Shown {
  fn text(self) -> LogLine { "there's no process {@pid}" }
}

// Returns at a signal, or once every process in the trees has ended. The recorder may be in one of
// them, and doesn't wait for itself.
pub fn record(path: Path, roots: [Pid], interval: Duration, stop: sockets.SignalQueue) {
  // It never stops by itself while its latest sample shows a process that it waits for.
  claim if succeeds {
    (last sockets.SignalQueue.next returned some(_))
      or (last unix.Process.pid returned own
        and last procfs.take_sample returned sample
        and every pid, process in sample.processes {
          if sample.programs.has(pid) { process.is_zombie or pid == own }
        })
  }

  // No history is made or changed until a sample has shown every root.
  claim before Writer.open(_) {
    last procfs.take_sample returned sample and every pid in roots { sample.programs.has(pid) }
  }

  var (history, tracker) = start(path, roots)
  var countdown = Countdown { own: unix.Process.pid() }, is_last = false
  while not is_last {
    signal = stop.next(wait: interval)
    began = Clock.monotonic()
    sample = next_sample(tracker)
    countdown.update(sample, tracker.latest, Clock.monotonic())
    is_last = signal is not none or countdown.has_run_out(began)
    if tracker.observe(sample, is_last) is some(entry) { history.add(entry) }
  }

  history.sync()
}

// The rule for when a recorder, whose number is `own`, stops by itself.
type Countdown { own: Int, deadline: MonotonicTime? = none }

// It only runs while there's no process to wait for. A sample can miss a job that keeps relaunching
// itself, or only find a step that has ended, so even a new zombie starts it again.
fn Countdown.update(edit self, sample: Sample, earlier: Sample, now: MonotonicTime) {
  if sample.has_live_member(@own) {
    @deadline = none
  } else if @deadline is none or sample.has_new_member(earlier) {
    @deadline = now + linger
  }
}

// The last sample has to have begun at the deadline or later, so that all before it is covered.
fn Countdown.has_run_out(self, sample_began: MonotonicTime) -> Bool {
  @deadline is some(time) and sample_began >= time
}

// Takes the first sample, and saves the recording's first entry.
fn start(path: Path, roots: [Pid]) -> (Writer, Tracker) {
  boot = procfs.identify_boot()
  var first = first_sample(roots)
  var history = Writer.open(path)

  // Another recorder may have added to it since that sample, and entries have to be in order.
  if history.has_entries() { first = first_sample(roots) }

  (tracker, first_entry) = Tracker.start(boot, first)
  history.add(first_entry)
  (history, tracker)
}

fn first_sample(roots: [Pid]) -> Sample {
  sample = procfs.take_sample(processes => samples.trees(processes, roots))
  for pid in roots {
    if not sample.programs.has(pid) { fail NoSuchProcess { pid } }
  }

  sample
}

fn next_sample(tracker: Tracker) -> Sample {
  procfs.wait_past(tracker.latest.taken.from)
  procfs.take_sample(processes => tracker.members(processes))
}
