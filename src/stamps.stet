// Finds the timestamp in a line of a log.
import time
import ./cursors { Cursor, digits, is_word_byte, letters }
import ./json_strings { Strings }
import ./spans { Span }
import ./suffix_forms
import ./suffixes { Doubt }
import ./times_of_day

// `named` is an abbreviation such as CET, which can mean different things in different places.
// `place` is a name in the tz database, such as Europe/Berlin.
pub type Zone = unstated | seconds_east(Int) | named(Text) | place(Text)

// `time` is in milliseconds since midnight, and has all that the timestamp's last digit leaves
// open.
pub data Dated { year: Int?, month: Int, day: Int, time: Span, zone: Zone = :unstated }

// It's `unclear` if it could be read in more than one way. It's `impossible` if it has a time that
// no day has, like 25:00. Whether a date exists is up to the calendar.
pub type Stamp = dated(Dated) | since_1970(Span) | unclear | impossible

// A date and time as they're written, which may not exist.
pub data Parts { year: Int?, month: Int, day: Int, time: ClockTime, zone: Zone = :unstated }

// `fraction` is in milliseconds since the second began.
pub data ClockTime { hour: Int, minute: Int, second: Int? = none, fraction: Span = whole_second }

pub const whole_second = Span { from: 0, to: 999 }

pub fn Parts.stamp(take self) -> Stamp {
  span = @time.span() else return :impossible
  :dated(Dated { year: @year, month: @month, day: @day, time: span, zone: @zone })
}

fn ClockTime.span(self) -> Span? {
  start = (try time.TimeOfDay.of(@hour, @minute, @second else 0)).ms_since_midnight()
  open = if @second is none { Span { from: 0, to: 59_999 } } else { @fraction }
  open.shifted(start)
}

// Returns the milliseconds of a second that the digits of its fraction leave open.
pub fn fraction_of(written: [u8]) -> Span {
  var from = 0, width = 1000
  for digit in written.first_items(3) {
    width /= 10
    from += Int(digit - '0') * width
  }

  Span { from, to: from + width - 1 }
}

const weekdays: [Str; 7] = ["Mon", "Tue", "Wed", "Thu", "Fri", "Sat", "Sun"]

// Returns the one that says when the line was written.
pub fn find(line: [u8]) -> Stamp? {
  if Strings.of(line) is some(strings) { return in_json(strings) }
  if uptime(Cursor { line, at: 0 }) is not none { return none }
  first_in_text(line)
}

// Returns the one that begins just there, and its size. Unlike `find`, this reads a time of day
// that doesn't exist, so that a search stops at it and doesn't go on into the message.
pub fn read_at(line: [u8], at: Size) -> (Stamp, Size)? {
  reading = try read_with_weekday(line, at)
  (end, stamp) = (reading.end, reading.stamp())
  size = end_without_separator(line[..end], at, stamp) - at
  (stamp, size)
}

// A cursor passes over a stray `.` or `:`, or a table's `,4127`, in case a zone follows.
fn end_without_separator(passed: [u8], at: Size, stamp: Stamp) -> Size {
  mark = at + (passed[at..].find_last_where(byte => not byte.is_digit()) else return passed.size)
  is_stray = passed[..mark] is [.., '0'..='9']
    and passed[mark..] is ['.' | ':'] | [',', ..]
    and read_with_weekday(passed[..mark], at) is some(shorter)
    and shorter.end == mark
    and shorter.stamp() == stamp
  if is_stray { mark } else { passed.size }
}

const time_members: [Str; 4] = ["time", "timestamp", "@timestamp", "ts"]

fn in_json(take strings: Strings) -> Stamp? {
  var first: Stamp? = none
  while strings.next() is some(found) {
    match found {
      :top_level_name(name) => {
        if name.parse_with(text => time_members.find_where(one => one.bytes == text)) is not none {
          return (try strings.string_after_name()).parse_with(just_a_stamp)
        }
      }
      // Under any other name, ten digits are as likely to be an id.
      :value(value) => if first is none and value.parse_with(just_a_stamp) is some(stamp) {
        if stamp is :since_1970(_) { continue }
        if not may_have_time_member(strings.rest) { return stamp }
        first = stamp
      }
    }
  }

  first
}

const time_member_endings: List<Text> = time_members.map(name => "{name}\"")

// This is much quicker than going through the strings. A name may be written with \u escapes.
fn may_have_time_member(text: [u8]) -> Bool {
  text.contains(`\u`) or time_member_endings.any(ending => text.contains(ending))
}

// Returns none if the text has anything else in it, but for a zone's abbreviation after an offset,
// as in Go's 12:00:00 +0100 CET.
fn just_a_stamp(text: [u8]) -> Stamp? {
  reading = try read_with_weekday(text, 0)
  if reading.face_value is :impossible { return none }
  (end, stamp) = (reading.end, reading.stamp())
  if end == text.size { return stamp }

  name = try (try text[end..].strip_prefix(" ")).utf8()
  is_after_offset = stamp is :dated(Dated { zone: :seconds_east(_), .. })
    and text[..end].last_where(byte => byte is not ('0'..='9' | ':')) is some('+' | '-')
  if is_after_offset and suffix_forms.may_be_abbreviation(name) { stamp } else { none }
}

// Returns the whole seconds of dmesg's [   12.345678], which doesn't say which boot it's from.
fn uptime(take cursor: Cursor) -> Int? {
  _ = try cursor.one_of("[")
  _ = cursor.run_of(" ")
  seconds = try cursor.number(1, 9)
  _ = try cursor.one_of(".")
  _ = try cursor.run_of(digits)
  if cursor.eat("]") { seconds } else { none }
}

// If the first time on the line is in a form that can't be read, a later one is only part of the
// message, so this returns none.
fn first_in_text(line: [u8]) -> Stamp? {
  for at, byte in line {
    if not is_word_byte(byte) or (at > 0 and is_word_byte(line[at - 1])) { continue }
    stamp = (read(line, at) else continue).stamp()
    return if stamp is :impossible or times_of_day.is_in(line[..at]) { none } else { stamp }
  }

  none
}

// A timestamp that was read as far as `end`. Its `face_value` leaves any doubt aside.
pub data Reading { face_value: Stamp, end: Size, is_doubtful: Bool = false }

pub fn Reading.stamp(take self) -> Stamp {
  if @is_doubtful { :unclear } else { @face_value }
}

// Reads the timestamp that begins just there, in any form.
pub fn read(line: [u8], at: Size) -> Reading? {
  var cursor = Cursor { line, at }
  (form, bare) = date_and_time(edit cursor) else return seconds_since_1970(Cursor { line, at })
  parts = with_ending(edit cursor, form, bare) catch Doubt(_) {
    return Reading { face_value: bare.stamp(), end: cursor.at, is_doubtful: true }
  }

  Reading { face_value: parts.stamp(), end: cursor.at }
}

// Like `read`, but a weekday may come first.
pub fn read_with_weekday(line: [u8], at: Size) -> Reading? {
  var cursor = Cursor { line, at }
  has_weekday = weekdays.any(name => cursor.eat(name)) and (cursor.eat(" ") or cursor.eat(", "))
  read(line, if has_weekday { cursor.at } else { at })
}

// How the date is written, which decides what may follow the time of day.
type Form = full_year | short_year | syslog

// Reads as far as the end of the time of day.
fn date_and_time(edit cursor: Cursor) -> (Form, Parts)? {
  if not cursor.is_at(digits) { return month_first(edit cursor, year: none) }

  start = cursor.at
  year_first(edit cursor)
    else year_and_month(edit cursor.back_to(start))
    else day_first(edit cursor.back_to(start))
}

// 2027-01-07T12:00:00.123, 2027/01/07 12:00
fn year_first(edit cursor: Cursor) -> (Form, Parts)? {
  year = try cursor.number(4, 4)
  _ = try cursor.one_of("-/")
  month = try cursor.number(2, 2)
  _ = try cursor.one_of("-/")
  day = try cursor.number(2, 2)
  _ = try cursor.one_of("Tt ")
  (:full_year, Parts { year, month, day, time: try time_of_day(edit cursor) })
}

// 2027 Jan  7 12:00:00
fn year_and_month(edit cursor: Cursor) -> (Form, Parts)? {
  year = try recent_year(edit cursor)
  _ = try cursor.one_of(" ")
  month_first(edit cursor, year)
}

// 07/Jan/2027:12:00:00, 7 Jan 2027 12:00:00
fn day_first(edit cursor: Cursor) -> (Form, Parts)? {
  day = try cursor.number(1, 2)
  _ = try cursor.one_of("-/ ")
  month = try cursor.month()
  _ = try cursor.one_of("-/ ")
  year = try cursor.number(2, 4)
  _ = try cursor.one_of(": ")
  form: Form = if year < 1000 { :short_year } else { :full_year }
  (form, Parts { year, month, day, time: try time_of_day(edit cursor) })
}

// Jan  7 12:00:00
fn month_first(edit cursor: Cursor, year: Int?) -> (Form, Parts)? {
  month = try cursor.month()
  if not (cursor.eat("  ") or cursor.eat(" ")) { return none }
  day = try cursor.number(1, 2)
  _ = try cursor.one_of(" ")
  (:syslog, Parts { year, month, day, time: try time_of_day(edit cursor) })
}

// 1799323200.123, but only where a number is sure to be a time.
fn seconds_since_1970(take cursor: Cursor) -> Reading? {
  before = cursor.passed()
  if not (before.is_empty() or before == "[".bytes or before.ends_with("audit(")) { return none }
  second = try cursor.number(10, 10)
  if cursor.is_at(letters) { return none }
  span = fraction(edit cursor).shifted(second * 1000)
  Reading { face_value: :since_1970(span), end: cursor.at }
}

fn time_of_day(edit cursor: Cursor) -> ClockTime? {
  hour = try cursor.number(1, 2)
  _ = try cursor.one_of(":")
  minute = try cursor.number(2, 2)
  if cursor.eat(":") and cursor.number(2, 2) is some(second) {
    ClockTime { hour, minute, second, fraction: fraction(edit cursor) }
  } else {
    ClockTime { hour, minute }
  }
}

// Reads the fraction of a second, if there's one.
fn fraction(edit cursor: Cursor) -> Span {
  mark = cursor.one_of(".,") else return whole_second
  written = cursor.run_of(digits) else []

  // A comma may only be what parts the columns of a table.
  is_column = mark == ',' and (written.size is not (3 | 6 | 9) or cursor.is_at(","))
  if is_column { whole_second } else { fraction_of(written) }
}

// Reads what follows the time of day.
fn with_ending(edit cursor: Cursor, form: Form, take bare: Parts) -> Parts {
  match form {
    :full_year => suffixes.read(edit cursor, bare)
    :short_year => fail Doubt {}  // In 07 Jan 27 12:00, either number could be the day.
    :syslog if suffixes.is_before_host(cursor) => bare
    :syslog if suffixes.is_at_final_z(cursor) => suffixes.read(edit cursor, bare)
    :syslog => {
      parts = suffixes.read(edit cursor, bare)
      with_trailing_year(edit cursor, parts)
    }
  }
}

// Jan  7 12:00:00 BRT 2027, Jan 7 12:00:00 2027 +0100
fn with_trailing_year(edit cursor: Cursor, take parts: Parts) -> Parts {
  // Between a time and its year, any word in capitals is a zone.
  var ahead = copy cursor
  other_zone = ahead.word(word => word.size >= 3 and word == word.upper_ascii())
  year = trailing_year(edit ahead) else return parts
  cursor.at = ahead.at
  if parts.year is none { parts.year = year }
  if parts.zone is :unstated {
    parts.zone = if other_zone is some(name) { :named(name) } else { suffixes.zone(edit cursor) }
  }

  parts
}

// Where a number may also be a host's name or a part of the message, it has to look like this.
fn recent_year(edit cursor: Cursor) -> Int? {
  year = try cursor.number(4, 4)
  if 1970 <= year < 2100 { year } else { none }
}

fn trailing_year(edit cursor: Cursor) -> Int? {
  _ = try cursor.one_of(" ")
  year = try recent_year(edit cursor)
  if cursor.is_at(letters) or cursor.is_at_joint() { none } else { year }
}
