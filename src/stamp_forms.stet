// Reads a timestamp in any of the forms that need no pattern.
import ./cursors { Cursor, digits, letters }
import ./spans { Span }
import ./stamps { ClockTime, Parts, Stamp, whole_second }
import ./suffixes { Doubt }

// A timestamp that was read as far as `end`. Its `face_value` leaves any doubt aside.
pub data Parsed { face_value: Stamp, end: Size, is_doubtful: Bool = false }

pub fn Parsed.stamp(take self) -> Stamp {
  if @is_doubtful { :unclear } else { @face_value }
}

// Reads the timestamp that begins just there, in any form.
pub fn read(line: [u8], at: Size) -> Parsed? {
  var cursor = Cursor { line, at }
  (form, bare) = date_and_time(edit cursor) else return seconds_since_1970(Cursor { line, at })
  parts = with_ending(edit cursor, form, bare) catch Doubt(_) {
    return Parsed { face_value: bare.stamp(), end: cursor.at, is_doubtful: true }
  }

  Parsed { face_value: parts.stamp(), end: cursor.at }
}

const weekdays: [Str; 7] = ["Mon", "Tue", "Wed", "Thu", "Fri", "Sat", "Sun"]

// Like `read`, but a weekday may come first.
pub fn read_with_weekday(line: [u8], at: Size) -> Parsed? {
  var cursor = Cursor { line, at }
  has_weekday = weekdays.any(name => cursor.eat(name)) and (cursor.eat(" ") or cursor.eat(", "))
  read(line, if has_weekday { cursor.at } else { at })
}

// Returns what `%t` reads just there, and its size. That may be a time that doesn't exist, so that
// a search stops at it and doesn't go on into the message.
pub fn read_at(line: [u8], at: Size) -> (Stamp, Size)? {
  parsed = try read_with_weekday(line, at)
  (end, stamp) = (parsed.end, parsed.stamp())
  size = end_without_separator(line[..end], at, stamp) - at
  (stamp, size)
}

// `read` passes over a stray `.` or `:`, or a table's `,4127`, in case a zone follows.
fn end_without_separator(passed: [u8], at: Size, stamp: Stamp) -> Size {
  mark = at + (passed[at..].find_last_where(byte => not byte.is_digit()) else return passed.size)
  is_stray = passed[..mark] is [.., '0'..='9']
    and passed[mark..] is ['.' | ':'] | [',', ..]
    and read_with_weekday(passed[..mark], at) is some(shorter)
    and shorter.end == mark
    and shorter.stamp() == stamp
  if is_stray { mark } else { passed.size }
}

// How the date is written, which decides what may follow the time of day.
type Form = full_year | short_year | syslog

// Reads as far as the end of the time of day. A form that isn't there leaves the cursor wherever it
// got to.
fn date_and_time(edit cursor: Cursor) -> (Form, Parts)? {
  if not cursor.is_at(digits) { return month_first(edit cursor, year: none) }

  start = cursor.at
  year_first(edit cursor)
    else year_and_month(edit cursor.back_to(start))
    else day_first(edit cursor.back_to(start))
}

// 2027-01-07T12:00:00.123, 2027/01/07 12:00
fn year_first(edit cursor: Cursor) -> (Form, Parts)? {
  year = try cursor.number(4, 4)
  _ = try cursor.one_of("-/")
  month = try cursor.number(2, 2)
  _ = try cursor.one_of("-/")
  day = try cursor.number(2, 2)
  _ = try cursor.one_of("Tt ")
  (:full_year, Parts { year, month, day, time: try time_of_day(edit cursor) })
}

// 2027 Jan  7 12:00:00
fn year_and_month(edit cursor: Cursor) -> (Form, Parts)? {
  year = try recent_year(edit cursor)
  _ = try cursor.one_of(" ")
  month_first(edit cursor, year)
}

// 07/Jan/2027:12:00:00, 7 Jan 2027 12:00:00
fn day_first(edit cursor: Cursor) -> (Form, Parts)? {
  day = try cursor.number(1, 2)
  _ = try cursor.one_of("-/ ")
  month = try cursor.month()
  _ = try cursor.one_of("-/ ")
  year = try cursor.number(2, 4)
  _ = try cursor.one_of(": ")
  form: Form = if year < 1000 { :short_year } else { :full_year }
  (form, Parts { year, month, day, time: try time_of_day(edit cursor) })
}

// Jan  7 12:00:00
fn month_first(edit cursor: Cursor, year: Int?) -> (Form, Parts)? {
  month = try cursor.month()
  if not (cursor.eat("  ") or cursor.eat(" ")) { return none }
  day = try cursor.number(1, 2)
  _ = try cursor.one_of(" ")
  (:syslog, Parts { year, month, day, time: try time_of_day(edit cursor) })
}

// 1799323200.123, but only where a number is sure to be a time.
fn seconds_since_1970(take cursor: Cursor) -> Parsed? {
  if not cursor.is_at(digits) { return none }
  before = cursor.passed()
  if not (before.is_empty() or before == "[".bytes or before.ends_with("audit(")) { return none }
  second = try cursor.number(10, 10)
  if cursor.is_at(letters) { return none }
  span = fraction(edit cursor).shifted(second * 1000)
  Parsed { face_value: :since_1970(span), end: cursor.at }
}

fn time_of_day(edit cursor: Cursor) -> ClockTime? {
  hour = try cursor.number(1, 2)
  _ = try cursor.one_of(":")
  minute = try cursor.number(2, 2)
  if cursor.eat(":") and cursor.number(2, 2) is some(second) {
    ClockTime { hour, minute, second, fraction: fraction(edit cursor) }
  } else {
    ClockTime { hour, minute }
  }
}

// Reads the fraction of a second, if there's one.
fn fraction(edit cursor: Cursor) -> Span {
  mark = cursor.one_of(".,") else return whole_second
  written = cursor.run_of(digits) else []

  // A comma may only be what parts the columns of a table.
  is_column = mark == ',' and (written.size is not (3 | 6 | 9) or cursor.is_at(","))
  if is_column { whole_second } else { stamps.fraction_of(written) }
}

// Reads what follows the time of day.
fn with_ending(edit cursor: Cursor, form: Form, take bare: Parts) -> Parts {
  match form {
    :full_year => suffixes.read(edit cursor, bare)
    :short_year => fail Doubt {}  // In 07 Jan 27 12:00, either number could be the day.
    :syslog if suffixes.is_before_host(cursor) => bare
    :syslog if suffixes.is_at_final_z(cursor) => suffixes.read(edit cursor, bare)
    :syslog => {
      parts = suffixes.read(edit cursor, bare)
      with_trailing_year(edit cursor, parts)
    }
  }
}

// Jan  7 12:00:00 BRT 2027, Jan 7 12:00:00 2027 +0100
fn with_trailing_year(edit cursor: Cursor, take parts: Parts) -> Parts {
  // Between a time and its year, any word in capitals is a zone.
  var ahead = copy cursor
  other_zone = ahead.word(word => word.size >= 3 and word == word.upper_ascii())
  year = trailing_year(edit ahead) else return parts
  cursor.at = ahead.at
  if parts.year is none { parts.year = year }
  if parts.zone is :unstated {
    parts.zone = if other_zone is some(name) {
      :named(name)
    } else {
      suffixes.read_zone(edit cursor)
    }
  }

  parts
}

fn trailing_year(edit cursor: Cursor) -> Int? {
  _ = try cursor.one_of(" ")
  year = try recent_year(edit cursor)
  if cursor.is_at(letters) or cursor.is_at_joint() { none } else { year }
}

// Where a number may also be a host's name or a part of the message, it has to look like this.
fn recent_year(edit cursor: Cursor) -> Int? {
  year = try cursor.number(4, 4)
  if 1970 <= year < 2100 { year } else { none }
}
