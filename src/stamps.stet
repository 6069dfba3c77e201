// Finds the timestamp in a line of a log.
import addr
import time
import tzdata
import ./cursors { Cursor, digits, is_word_byte, letters, word_bytes }
import ./json_strings { Strings }
import ./spans { Span }
import ./times_of_day

// `named` is an abbreviation such as CET, which can mean different things in different places.
// `place` is a name in the tz database, such as Europe/Berlin.
pub type Zone = unstated | seconds_east(Int) | named(Text) | place(Text)

// `time` is in milliseconds since midnight, and has all that the timestamp's last digit leaves
// open.
pub data Dated { year: Int?, month: Int, day: Int, time: Span, zone: Zone = :unstated }

// It's `unclear` if it could be read in more than one way. It's `impossible` if it has a time that
// no day has, like 25:00. Whether a date exists is up to the calendar.
pub type Stamp = dated(Dated) | since_1970(Span) | unclear | impossible

// A date and time as they're written, which may not exist.
pub data Parts { year: Int?, month: Int, day: Int, time: ClockTime, zone: Zone = :unstated }

// `fraction` is in milliseconds since the second began.
pub data ClockTime { hour: Int, minute: Int, second: Int? = none, fraction: Span = whole_second }

pub const whole_second = Span { from: 0, to: 999 }

pub fn Parts.stamp(take self) -> Stamp {
  span = @time.span() else return :impossible
  :dated(Dated { year: @year, month: @month, day: @day, time: span, zone: @zone })
}

fn ClockTime.span(self) -> Span? {
  start = (try time.TimeOfDay.of(@hour, @minute, @second else 0)).ms_since_midnight()
  open = if @second is none { Span { from: 0, to: 59_999 } } else { @fraction }
  open.shifted(start)
}

// Returns the milliseconds of a second that the digits of its fraction leave open.
pub fn fraction_of(written: [u8]) -> Span {
  var from = 0, width = 1000
  for digit in written.first_items(3) {
    width /= 10
    from += Int(digit - '0') * width
  }

  Span { from, to: from + width - 1 }
}

const weekdays: [Str; 7] = ["Mon", "Tue", "Wed", "Thu", "Fri", "Sat", "Sun"]

// Without a list, a zone couldn't be told from a word such as INFO.
const zone_names: Set<Text> = Set.of(
  """
    ACDT ACST ADT AEDT AEST AKDT AKST AST AWST BST CAT CDT CEST CET ChST CST EAT EDT EEST EET EST HDT
    HKT HST IDT IST JST KST MDT MEST MET MSK MST NDT NST NZDT NZST PDT PKT PST SAST SGT SST WAT WEST
    WET WIB WIT WITA
    """.words()
    .map(word => copy word)
)

const places: Set<Text> = Set.of(tzdata.names().filter(name => name.has('/')))
const place_bytes = ascii_set_where(c => is_word_byte(c) or c is '/' | '_' | '-' | '+')

// Returns the one that says when the line was written.
pub fn find(line: [u8]) -> Stamp? {
  if Strings.of(line) is some(strings) { return in_json(strings) }
  if uptime(Cursor { line, at: 0 }) is not none { return none }
  first_in_text(line)
}

// Returns the one that begins just there, and its size. Unlike `find`, this reads a time of day
// that doesn't exist, so that a search stops at it and doesn't go on into the message.
pub fn read_at(line: [u8], at: Size) -> (Stamp, Size)? {
  reading = try read_with_weekday(line, at)
  (end, stamp) = (reading.end, reading.stamp())
  size = end_without_separator(line[..end], at, stamp) - at
  (stamp, size)
}

// A cursor passes over a stray `.` or `:`, or a table's `,4127`, in case a zone follows.
fn end_without_separator(passed: [u8], at: Size, stamp: Stamp) -> Size {
  mark = at + (passed[at..].find_last_where(byte => not byte.is_digit()) else return passed.size)
  is_stray = passed[..mark] is [.., '0'..='9']
    and passed[mark..] is ['.' | ':'] | [',', ..]
    and read_with_weekday(passed[..mark], at) is some(shorter)
    and shorter.end == mark
    and shorter.stamp() == stamp
  if is_stray { mark } else { passed.size }
}

const time_members: [Str; 4] = ["time", "timestamp", "@timestamp", "ts"]

fn in_json(take strings: Strings) -> Stamp? {
  var first: Stamp? = none
  while strings.next() is some(found) {
    match found {
      :top_level_name(name) => {
        if name.parse_with(text => time_members.find_where(one => one.bytes == text)) is not none {
          return (try strings.string_after_name()).parse_with(just_a_stamp)
        }
      }
      // Under any other name, ten digits are as likely to be an id.
      :value(value) => if first is none and value.parse_with(just_a_stamp) is some(stamp) {
        if stamp is :since_1970(_) { continue }
        if not may_have_time_member(strings.rest) { return stamp }
        first = stamp
      }
    }
  }

  first
}

const time_member_endings: List<Text> = time_members.map(name => "{name}\"")

// This is much quicker than going through the strings. A name may be written with \u escapes.
fn may_have_time_member(text: [u8]) -> Bool {
  text.contains(`\u`) or time_member_endings.any(ending => text.contains(ending))
}

// Returns none if the text has anything else in it, but for a zone's abbreviation after an offset,
// as in Go's 12:00:00 +0100 CET.
fn just_a_stamp(text: [u8]) -> Stamp? {
  reading = try read_with_weekday(text, 0)
  if reading.face_value is :impossible { return none }
  (end, stamp) = (reading.end, reading.stamp())
  if end == text.size { return stamp }

  name = try (try text[end..].strip_prefix(" ")).utf8()
  is_after_offset = stamp is :dated(Dated { zone: :seconds_east(_), .. })
    and text[..end].last_where(byte => byte is not ('0'..='9' | ':')) is some('+' | '-')
  if is_after_offset and is_abbreviation(name) { stamp } else { none }
}

// The tz database now has numbers like -03 for many zones that used to have letters like BRT.
fn is_abbreviation(name: Str) -> Bool {
  if name.bytes is ['+' | '-', ..] {
    return name.size is 3 | 5 and name.skip(1, digits) == name.size
  }

  is_old_style = name.size is 3 | 4 and name.ends_with("T") and name.bytes.all(c => c is 'A'..='Z')
  name == "UTC" or zone_names.has(name) or is_old_style
}

// Returns the whole seconds of dmesg's [   12.345678], which doesn't say which boot it's from.
fn uptime(take cursor: Cursor) -> Int? {
  _ = try cursor.one_of("[")
  _ = cursor.run_of(" ")
  seconds = try cursor.number(1, 9)
  _ = try cursor.one_of(".")
  _ = try cursor.run_of(digits)
  if cursor.eat("]") { seconds } else { none }
}

// If the first time on the line is in a form that can't be read, a later one is only part of the
// message, so this returns none.
fn first_in_text(line: [u8]) -> Stamp? {
  for at, byte in line {
    if not is_word_byte(byte) or (at > 0 and is_word_byte(line[at - 1])) { continue }
    stamp = (read(line, at) else continue).stamp()
    return if stamp is :impossible or times_of_day.is_in(line[..at]) { none } else { stamp }
  }

  none
}

// A timestamp that was read as far as `end`. Its `face_value` leaves any doubt aside.
pub data Reading { face_value: Stamp, end: Size, is_doubtful: Bool = false }

pub fn Reading.stamp(take self) -> Stamp {
  if @is_doubtful { :unclear } else { @face_value }
}

// Reads the timestamp that begins just there, in any form.
pub fn read(line: [u8], at: Size) -> Reading? {
  var cursor = Cursor { line, at }
  (form, bare) = date_and_time(edit cursor) else return seconds_since_1970(Cursor { line, at })
  parts = with_ending(edit cursor, form, bare)
    else return Reading { face_value: bare.stamp(), end: cursor.at, is_doubtful: true }

  Reading { face_value: parts.stamp(), end: cursor.at }
}

// Like `read`, but a weekday may come first.
pub fn read_with_weekday(line: [u8], at: Size) -> Reading? {
  var cursor = Cursor { line, at }
  has_weekday = weekdays.any(name => cursor.eat(name)) and (cursor.eat(" ") or cursor.eat(", "))
  read(line, if has_weekday { cursor.at } else { at })
}

// How the date is written, which decides what may follow the time of day.
type Form = full_year | short_year | syslog

// Reads as far as the end of the time of day.
fn date_and_time(edit cursor: Cursor) -> (Form, Parts)? {
  if not cursor.is_at(digits) { return month_first(edit cursor, year: none) }

  start = cursor.at
  year_first(edit cursor)
    else year_and_month(edit cursor.back_to(start))
    else day_first(edit cursor.back_to(start))
}

// 2027-01-07T12:00:00.123, 2027/01/07 12:00
fn year_first(edit cursor: Cursor) -> (Form, Parts)? {
  year = try cursor.number(4, 4)
  _ = try cursor.one_of("-/")
  month = try cursor.number(2, 2)
  _ = try cursor.one_of("-/")
  day = try cursor.number(2, 2)
  _ = try cursor.one_of("Tt ")
  (:full_year, Parts { year, month, day, time: try time_of_day(edit cursor) })
}

// 2027 Jan  7 12:00:00
fn year_and_month(edit cursor: Cursor) -> (Form, Parts)? {
  year = try recent_year(edit cursor)
  _ = try cursor.one_of(" ")
  month_first(edit cursor, year)
}

// 07/Jan/2027:12:00:00, 7 Jan 2027 12:00:00
fn day_first(edit cursor: Cursor) -> (Form, Parts)? {
  day = try cursor.number(1, 2)
  _ = try cursor.one_of("-/ ")
  month = try cursor.month()
  _ = try cursor.one_of("-/ ")
  year = try cursor.number(2, 4)
  _ = try cursor.one_of(": ")
  form: Form = if year < 1000 { :short_year } else { :full_year }
  (form, Parts { year, month, day, time: try time_of_day(edit cursor) })
}

// Jan  7 12:00:00
fn month_first(edit cursor: Cursor, year: Int?) -> (Form, Parts)? {
  month = try cursor.month()
  if not (cursor.eat("  ") or cursor.eat(" ")) { return none }
  day = try cursor.number(1, 2)
  _ = try cursor.one_of(" ")
  (:syslog, Parts { year, month, day, time: try time_of_day(edit cursor) })
}

// 1799323200.123, but only where a number is sure to be a time.
fn seconds_since_1970(take cursor: Cursor) -> Reading? {
  before = cursor.passed()
  if not (before.is_empty() or before == "[".bytes or before.ends_with("audit(")) { return none }
  second = try cursor.number(10, 10)
  if cursor.is_at(letters) { return none }
  span = fraction(edit cursor).shifted(second * 1000)
  Reading { face_value: :since_1970(span), end: cursor.at }
}

fn time_of_day(edit cursor: Cursor) -> ClockTime? {
  hour = try cursor.number(1, 2)
  _ = try cursor.one_of(":")
  minute = try cursor.number(2, 2)
  if cursor.eat(":") and cursor.number(2, 2) is some(second) {
    ClockTime { hour, minute, second, fraction: fraction(edit cursor) }
  } else {
    ClockTime { hour, minute }
  }
}

// Reads the fraction of a second, if there's one.
fn fraction(edit cursor: Cursor) -> Span {
  mark = cursor.one_of(".,") else return whole_second
  written = cursor.run_of(digits) else []

  // A comma may only be what parts the columns of a table.
  is_column = mark == ',' and (written.size is not (3 | 6 | 9) or cursor.is_at(","))
  if is_column { whole_second } else { fraction_of(written) }
}

// Reads what follows the time of day. Returns none if there's a doubt.
fn with_ending(edit cursor: Cursor, form: Form, take bare: Parts) -> Parts? {
  match form {
    :full_year => with_suffixes(edit cursor, bare)
    :short_year => none  // In 07 Jan 27 12:00, either number could be the day.
    :syslog => {
      if is_before_host(cursor) { return bare }
      if is_at_final_z(cursor) { return with_suffixes(edit cursor, bare) }
      parts = try with_suffixes(edit cursor, bare)
      with_trailing_year(edit cursor, parts)
    }
  }
}

// Jan  7 12:00:00 BRT 2027, Jan 7 12:00:00 2027 +0100
fn with_trailing_year(edit cursor: Cursor, take parts: Parts) -> Parts? {
  // Between a time and its year, any word in capitals is a zone.
  var ahead = copy cursor
  other_zone = ahead.word(word => word.size >= 3 and word == word.upper_ascii())
  year = trailing_year(edit ahead) else return parts
  cursor.at = ahead.at
  if parts.year is none { parts.year = year }
  if parts.zone is :unstated {
    parts.zone = if other_zone is some(name) { :named(name) } else { try zone(edit cursor) }
  }

  parts
}

const field_ends = ascii_set_where(c => c <= ' ' or `:,;|()[]{}<>"\`.bytes.has(c))

// Returns whether what was just read seems to be only the start of something, as in pm=dynamic,
// pm/main.go or +10/s. After a capital, fewer marks suggest that than in pm[7] or pm::pool.
fn runs_on(cursor: Cursor) -> Bool {
  last = cursor.line[cursor.at - 1]
  match cursor.rest() {
    ['=', ..] => true
    [0x80..=0xff, ..] => last is not 'A'..='Z'
    ['[' | '(' | '\\', ..] | [':', ':' | '0'..='9', ..] => last is 'a'..='z'
    ['+', '0'..='9', ..] => last.is_digit()  // After a word, it's an offset.
    [mark, next, ..] => not field_ends.has(mark) and is_word_byte(next)
    else => false
  }
}

// Returns whether the time ended with a stray mark, as in 12:00:00, or 12:00:.
fn is_after_mark(cursor: Cursor) -> Bool { cursor.passed() is [.., '0'..='9', '.' | ',' | ':'] }

// Returns whether anything parts what comes next from the time, so that it could be the message.
fn is_at_gap(cursor: Cursor) -> Bool { cursor.line.get(cursor.at) == ' ' or is_after_mark(cursor) }

// Returns whether a Z is joined to the time. That ends a timestamp, whatever follows.
fn is_at_final_z(cursor: Cursor) -> Bool {
  cursor.line.get(cursor.at) == 'Z' and cursor.line[cursor.at - 1].is_digit()
}

// Where a number may also be a host's name or a part of the message, it has to look like this.
fn recent_year(edit cursor: Cursor) -> Int? {
  year = try cursor.number(4, 4)
  if 1970 <= year < 2100 { year } else { none }
}

fn trailing_year(edit cursor: Cursor) -> Int? {
  _ = try cursor.one_of(" ")
  year = try recent_year(edit cursor)
  if cursor.is_at(letters) or cursor.is_at_joint() { none } else { year }
}

// Returns the word after a space, if more is joined on to it.
fn start_of_name(cursor: Cursor) -> Text? {
  if cursor.line.get(cursor.at) != ' ' { return none }
  var ahead = copy cursor
  word = try ahead.word(word => not word.is_empty())
  if ahead.is_at_joint() { word } else { none }
}

// In syslog's lines, the host's name follows the time, and may begin like a part of it.
fn is_before_host(cursor: Cursor) -> Bool {
  var ahead = copy cursor
  if dotted_half_of_day(edit ahead) is not none { return ahead.is_at_joint() }
  start_of_name(cursor) is some(word) and word is not ("UTC" | "GMT")
}

// Reads the half of the day and the zone, which may follow a time of day.
fn with_suffixes(edit cursor: Cursor, take parts: Parts) -> Parts? {
  if is_at_final_z(cursor) and cursor.eat("Z") { return Parts { ..parts, zone: :seconds_east(0) } }

  var ahead = copy cursor
  half = half_of_day(edit ahead)
  if half is not none and is_at_gap(cursor) and runs_on(ahead) { return none }
  cursor.at = ahead.at

  if half is some(first_hour) and parts.time.hour <= 12 {
    parts.time.hour = first_hour + parts.time.hour % 12
  }

  parts.zone = try zone(edit cursor)
  parts
}

// Returns the hour at which it begins. Java and JavaScript put a narrow space before it.
fn half_of_day(edit cursor: Cursor) -> Int? {
  _ = cursor.eat("\u{202f}")
  half = try (cursor.word(word => word is "AM" | "PM" | "am" | "pm")
    else dotted_half_of_day(edit cursor))
  if half.bytes[0] is 'P' | 'p' { 12 } else { 0 }
}

// Reads a.m. or P.M., and returns its first letter.
fn dotted_half_of_day(edit cursor: Cursor) -> Str? {
  var ahead = copy cursor
  letter = try ahead.word(word => word is "A" | "P" | "a" | "p")
  if not (ahead.eat(".M") or ahead.eat(".m")) or ahead.is_at(word_bytes) { return none }
  if not ahead.is_at_joint() { _ = ahead.eat(".") }
  cursor.at = ahead.at
  letter
}

// Returns none if what follows may or may not be a part of the time.
fn zone(edit cursor: Cursor) -> Zone? {
  found = try adjacent_zone(edit cursor)
  if found is :unstated and is_before_detached_suffix(cursor) { none } else { found }
}

// Returns none before something like -5 or Z-db, which is as likely to be a part of the message.
fn adjacent_zone(edit cursor: Cursor) -> Zone? {
  if place(edit cursor, after: " ") is some(name) { return :place(name) }
  if cursor.eat(" (UTC)") or cursor.eat(" [UTC]") { return :seconds_east(0) }

  var ahead = copy cursor
  utc = ahead.word(word => word is "Z" | "z" | "UTC" | "utc" | "GMT")
  if utc is some(word) {
    // A dash may begin an offset or the next field, as in UTC-03 or UTC-5f3a.101f-LOG.
    is_before_dash = word is "UTC" | "GMT" and cursor.line.get(ahead.at) == '-'
    if is_at_gap(cursor) and runs_on(ahead) and not is_before_dash { return none }
    cursor.at = ahead.at
    if word is "Z" | "z" { return :seconds_east(0) }
  }

  offset = try utc_offset(edit cursor, is_after_utc: utc is not none)
  if offset is not :unstated { return offset }
  if utc is not none { return :seconds_east(0) }
  if cursor.word(word => zone_names.has(word)) is some(name) { :named(name) } else { :unstated }
}

// Returns whether a zone or a half of the day seems to come a little further on, where the message
// could have begun: after more digits, as in 12:00:00:123, after a wider gap, or in brackets.
fn is_before_detached_suffix(cursor: Cursor) -> Bool {
  var ahead = copy cursor
  while ahead.rest() is [':' | '.', '0'..='9', ..] {
    ahead.at = ahead.line.skip(ahead.at + 1, digits)
  }

  while ahead.eat(" ") or ahead.eat("\t") or ahead.eat("\u{a0}") {}
  is_in_brackets = ahead.one_of("([") is not none
  if cursor.line[cursor.at..ahead.at] is [] | [' '] { return false }

  is_suffix = half_of_day(edit ahead) is not none
    or place(edit ahead, after: "") is not none
    or adjacent_zone(edit ahead) is not some(:unstated)
  is_suffix and (not is_in_brackets or ahead.one_of(")] ") is not none)
}

fn place(edit cursor: Cursor, after: Str) -> Text? {
  if not cursor.rest().starts_with(after) { return none }
  start = cursor.at + after.size
  end = cursor.line.skip(start, place_bytes)
  name = try cursor.line[start..end].utf8()
  if not places.has(name) { return none }
  cursor.at = end
  name
}

// +01:00, -0500, +01. Where what follows can't be one, this reads nothing and returns `unstated`.
// It returns none if that may or may not be one.
fn utc_offset(edit cursor: Cursor, is_after_utc: Bool) -> Zone? {
  var ahead = copy cursor
  is_apart = ahead.eat(" ") or is_after_mark(cursor)
  sign = if (ahead.one_of("+-") else return :unstated) == '+' { 1 } else { -1 }
  start = ahead.at
  number = ahead.number(4, 4) else ahead.number(1, 2) else return :unstated
  var (hours, minutes) = if ahead.at - start == 4 {
    (number / 100, number % 100)
  } else {
    (number, 0)
  }

  if not is_offset(hours, minutes) or is_at_unit(ahead) { return :unstated }

  if ahead.at - start < 4 and pair_after_colon(edit ahead) is some(pair) {
    minutes = pair
    may_be_host = is_apart and minutes > 0 and ahead.is_at_joint()
    if not is_offset(hours, minutes) or is_at_unit(ahead) or may_be_host { return none }
  }

  written = cursor.line[start..ahead.at]
  has_ended = is_after_utc or is_after_mark(cursor)
  if is_apart and written.size > 1 and may_follow_amount(ahead, written, has_ended) { return none }

  cursor.at = ahead.at
  if written.size == 1 and (is_apart or not is_after_utc) { return none }
  :seconds_east(sign * (hours * 3600 + minutes * 60))
}

// Returns whether the offset that was just read could as well be a count, like +10,000, or a length
// of time, like +01:00:07. A plain count only raises a doubt if the time already `has_ended`.
fn may_follow_amount(cursor: Cursor, offset: [u8], has_ended: Bool) -> Bool {
  var ahead = copy cursor
  if offset.has(':') { return pair_after_colon(edit ahead) is not none }
  if offset.starts_with("0") { return false }
  if has_ended or runs_on(cursor) { return true }
  if ahead.one_of(",:") is none or is_at_ipv4(ahead) { return false }
  ahead.number(1, 3) is not none
}

fn is_offset(hours: Int, minutes: Int) -> Bool { hours <= 14 and minutes is 0 | 30 | 45 }

// Returns whether the number that was just read is an amount, as in 10ms, 10% or 10.5.
fn is_at_unit(cursor: Cursor) -> Bool {
  cursor.is_at(letters) or cursor.rest() is ['%', ..] | ['.', '0'..='9', ..]
}

const ipv4_bytes = ascii_set("0123456789.")

fn is_at_ipv4(cursor: Cursor) -> Bool {
  addr.parse(cursor.line[cursor.at..cursor.line.skip(cursor.at, ipv4_bytes)]) is not none
}

// Reads a colon and two digits. A colon may also end a field, as in Postgres's -03:10.0.0.5(5432).
fn pair_after_colon(edit cursor: Cursor) -> Int? {
  var ahead = copy cursor
  _ = try ahead.one_of(":")
  if is_at_ipv4(ahead) { return none }
  pair = try ahead.number(2, 2)
  cursor.at = ahead.at
  pair
}
