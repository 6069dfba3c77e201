// Keeps a history on disk. Entries are only ever added to its end.
import io
import ./entries { Entry, header }
import ./history { Builder, History }
import ./lines

const first_line: Text = "{header}\n"

pub type Refusal = not_a_history(Text) | being_recorded(Text)

pub Refusal is Shown {
  fn text(self) -> LogLine {
    match self {
      :not_a_history(path) => "{path} isn't a history of processes"
      :being_recorded(path) => "another recorder is writing to {path}"
    }
  }
}

// A sync can take longer than a sample, so entries that come faster than this share one.
const sync_interval = 1s

// While this exists, no other recorder can open the file.
pub unique type Writer { file: io.Appender, synced_at: MonotonicTime? = none }

// Creates the file if it's missing. Only its owner may read it, as command lines can hold secrets.
pub fn Writer.open(path: Path) -> Writer {
  if not io.exists(path) {
    io.save_new_private(path, first_line) catch io.Error { reason: :exists, .. } {}
  }

  var file = io.open_appender(path, wait: 0s) catch io.Error { reason: :busy, .. } {
    fail Refusal.being_recorded("{path}")
  }

  if file.size == 0 { file.add(first_line) }
  if file.file.read_exact(0, first_line.size) != first_line.bytes {
    fail Refusal.not_a_history("{path}")
  }

  // A crash may have left part of a line.
  file.cut_to(end_of_last_line(file.file, file.size))
  Writer { file }
}

fn end_of_last_line(file: io.File, size: Size) -> Size {
  var end = size
  while end > 0 {
    start = max(end - 4096, 0)
    block = file.read_exact(start, end - start) else fail file.error(:changed)
    if block.find_last('\n') is some(at) { return start + at + 1 }
    end = start
  }

  0
}

pub fn Writer.has_entries(self) -> Bool { @file.size > first_line.size }

pub fn Writer.add(edit self, entry: Entry) {
  @file.add("{entry.to_line()}\n")
  if @synced_at is some(time) and Clock.monotonic() - time < sync_interval { return }
  @sync()
}

pub fn Writer.sync(edit self) {
  @file.sync()
  @synced_at = Clock.monotonic()
}

// This takes no lock, so it can run beside a recorder. A last line with no line break is one that's
// being written, or that a crash cut short.
pub fn load(path: Path) -> History {
  var builder = Builder.new(), is_first = true
  lines.for_each(io.reader(path), line => {
    if is_first and line != first_line.bytes { fail Refusal.not_a_history("{path}") }
    is_first = false
    if line.strip_suffix("\n") is some(whole) { builder.add_line(whole) }
  })

  builder.finish()
}
