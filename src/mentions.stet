// Finds the process numbers that a line of a log mentions.
import ./counter { Pid }
import ./cursors { digits }

const separators = ascii_set(" =:\"'#(")
const labels: [Str; 5] = ["pid", "ppid", "tgid", "process", "child"]

// Returns each number once, in the line's order.
pub fn find(line: [u8]) -> List<Pid> {
  var found = Set<Pid>(), end = 0
  while line[end..].find_in(digits) is some(distance) {
    start = end + distance
    end = line.skip(start, digits)
    if line[start] == '0' or not is_process_number(line[..start], line[end..]) { continue }
    number = line[start..end].to_int() else continue
    if Pid.of(number) is some(pid) { found.add(pid) }
  }

  found.keys()
}

fn is_process_number(before: [u8], after: [u8]) -> Bool {
  is_in_brackets(before, after)
    or is_before_thread(before, after)
    or (has_label(before) and not goes_on(after))
}

// sshd[4127]: or [4127] LOG
fn is_in_brackets(before: [u8], after: [u8]) -> Bool {
  before.ends_with("[")
    and after.starts_with("]")
    and (after.get(1) is none | some(':' | ' ' | '\t' | '\r' | '\n'))
}

// nginx's [error] 4127#4127:
fn is_before_thread(before: [u8], after: [u8]) -> Bool {
  before.ends_with("] ") and after.starts_with("#") and after.get(after.skip(1, digits)) == ':'
}

// pid=4127, "pid": 4127, MainPID=4127 or process 4127
fn has_label(before: [u8]) -> Bool {
  last = before.find_last_where(byte => not separators.has(byte)) else return false
  if last + 1 == before.size { return false }

  start = before[..last + 1].find_last_where(byte => not byte.is_letter()) else -1
  word = before[start + 1..last + 1]
  labels.any(label => word.equals_no_case_ascii(label))
    or word.ends_with("PID")
    or word.ends_with("Pid")
}

// Returns whether the digits were only the start of something else, such as 12ms or 10.0.0.1.
fn goes_on(after: [u8]) -> Bool {
  match after {
    ['.' | ':' | '-' | '/', next, ..] => next.is_digit()
    [next, ..] => next.is_letter()
    [] => false
  }
}
