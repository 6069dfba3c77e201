// Matches a pattern against the start of a line, in time that's linear in the line's size.
import ./counter { Pid }
import ./cursors { digits }
import ./patterns { Item, Pattern }
import ./time_fields { WrittenTime }

// `pids` has the numbers at `%p` that a process can have, in order.
pub data Fields { pids: List<Pid>, time: WrittenTime }

// Each segment goes at the first place where it fits. A later one would only leave the next `%*`
// less to choose from, so there's no need to come back and try it.
pub fn fields(pattern: Pattern, line: [u8]) -> Fields? {
  var found = Fields { pids: [], time: WrittenTime.new() }, at: Size = 0
  for index, segment in pattern.segments {
    at = try if index == 0 { found.read(segment, line, at) } else { found.seek(segment, line, at) }
  }

  found
}

const blanks = ascii_set(" \t")

// Returns where the segment ends, if it begins at `start`.
fn Fields.read(edit self, segment: [Item], line: [u8], start: Size) -> Size? {
  var at = start
  for item in segment {
    match item {
      :text(text) => if line[at..].starts_with(text) { at += text.size } else { return none }
      :blanks => at = try end_of_run(line, at, blanks)
      :time(field) => at += try @time.read(field, line, at)
      :pid => {
        end = try end_of_run(line, at, digits)
        if line[at..end].to_int() is some(number) and Pid.of(number) is some(pid) {
          @pids.push(pid)
        }

        at = end
      }
    }
  }

  at
}

fn end_of_run(line: [u8], start: Size, set: AsciiSet) -> Size? {
  end = line.skip(start, set)
  if end > start { end } else { none }
}

// Like `read`, for a segment that follows a `%*`.
fn Fields.seek(edit self, segment: [Item], line: [u8], from: Size) -> Size? {
  pid_count = @pids.size
  var start = from
  while start <= line.size {
    if segment is [:text(text), ..] { start += try line[start..].find_bytes(text) }
    if not is_between_digits(line, start) and @read(segment, line, start) is some(end) {
      return end
    }

    @pids.truncate(pid_count)
    start = next_start(segment, line, start)
  }

  none
}

fn is_between_digits(line: [u8], at: Size) -> Bool {
  0 < at < line.size and line[at - 1].is_digit() and line[at].is_digit()
}

// A segment that began by taking all of a run of blanks would fail in the same way from further
// into that run, and trying would take quadratic time.
fn next_start(segment: [Item], line: [u8], failed: Size) -> Size {
  took_run = match segment {
    [:blanks, ..] => true
    [:text(text), :blanks, ..] => text.all(byte => byte == '\t')
    else => false
  }

  if took_run { max(line.skip(failed, blanks), failed + 1) } else { failed + 1 }
}
