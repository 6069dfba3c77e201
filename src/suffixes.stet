// Decides which zone and half of the day belong to a time of day.
//
// The message follows the time too, and may begin with something that looks like one. Taking that
// for a suffix would move the time, and so would ignoring a real one. So what may or may not be a
// part of the time puts the whole timestamp in doubt. `role` is that rule.
import ./cursors { Cursor, digits, is_word_byte, letters }
import ./stamps { Parts, Zone }
import ./suffix_forms { Offset, narrow_space }

// A reader fails with this if the timestamp could be read in more than one way.
pub data Doubt {}

// Reads what follows a time of day, and returns its parts with that added.
pub fn read(edit cursor: Cursor, take parts: Parts) -> Parts {
  if is_at_final_z(cursor) and cursor.eat("Z") { return Parts { ..parts, zone: :seconds_east(0) } }

  if half_of_day(edit cursor) is some(first_hour) and parts.time.hour <= 12 {
    parts.time.hour = first_hour + parts.time.hour % 12
  }

  parts.zone = read_zone(edit cursor)
  parts
}

// Returns whether a Z is joined to the time. That ends a timestamp, whatever follows.
pub fn is_at_final_z(cursor: Cursor) -> Bool {
  cursor.is_at("Z") and cursor.passed() is [.., '0'..='9']
}

// Returns the hour at which it begins.
fn half_of_day(edit cursor: Cursor) -> Int? {
  var after = copy cursor
  first_hour = suffix_forms.half_of_day(edit after)
  if first_hour is not none and accept(edit cursor, :half_of_day, after) { return first_hour }
  _ = cursor.eat(narrow_space)
  none
}

pub fn read_zone(edit cursor: Cursor) -> Zone {
  if adjacent_zone(edit cursor) is some(stated) { return stated }

  var after = copy cursor
  if skip_detached_suffix(edit after) { _ = accept(edit cursor, :detached, after) }
  :unstated
}

fn adjacent_zone(edit cursor: Cursor) -> Zone? {
  // No message is taken to begin with one of these.
  if suffix_forms.place(edit cursor, after: " ") is some(name) { return :place(name) }
  if cursor.eat(" (UTC)") or cursor.eat(" [UTC]") { return :seconds_east(0) }

  match utc(edit cursor) {
    some("Z" | "z") => :seconds_east(0)
    some(_) => :seconds_east(offset(edit cursor, is_after_utc: true) else 0)
    none => match offset(edit cursor, is_after_utc: false) {
      some(seconds) => :seconds_east(seconds)
      none => :named(try suffix_forms.abbreviation(edit cursor))
    }
  }
}

fn utc(edit cursor: Cursor) -> Str? {
  var after = copy cursor
  word = try suffix_forms.utc(edit after)
  if accept(edit cursor, :utc(word), after) { word } else { none }
}

// Returns the seconds east of UTC.
fn offset(edit cursor: Cursor, is_after_utc: Bool) -> Int? {
  var after = copy cursor
  found = try suffix_forms.offset(edit after)
  suffix: Suffix = :offset(found, is_after_utc)

  // Of all that's doubtful, `%t` takes only an offset of one digit.
  if found.written.size == 1 and role(suffix, cursor, after) is :doubtful {
    cursor.at = after.at
    fail Doubt {}
  }

  if accept(edit cursor, suffix, after) { found.seconds_east() } else { none }
}

// Returns whether a suffix seems to come a little further on, where the message could have begun:
// after more digits, as in 12:00:00:123, after a wider gap, or in brackets.
fn skip_detached_suffix(edit cursor: Cursor) -> Bool {
  start = cursor.at
  while cursor.rest() is [':' | '.', '0'..='9', ..] {
    cursor.at = cursor.line.skip(cursor.at + 1, digits)
  }

  while cursor.eat(" ") or cursor.eat("\t") or cursor.eat("\u{a0}") {}
  is_in_brackets = cursor.one_of("([") is not none
  if cursor.line[start..cursor.at] is [] | [' '] { return false }

  is_suffix = suffix_forms.half_of_day(edit cursor) is not none
    or suffix_forms.place(edit cursor, after: "") is not none
    or ((adjacent_zone(edit cursor) is not none) catch Doubt(_) { true })
  is_suffix and (not is_in_brackets or cursor.one_of(")] ") is not none)
}

// Returns whether the suffix is a part of the time, and if so moves the cursor on to `after` it.
fn accept(edit cursor: Cursor, suffix: Suffix, after: Cursor) -> Bool {
  match role(suffix, cursor, after) {
    :time => cursor.at = after.at
    :message => return false
    :doubtful => fail Doubt {}
  }

  true
}

// Something after a time of day that looks like a part of it.
type Suffix = half_of_day | utc(Str) | offset(Offset, is_after_utc: Bool) | detached

// What it's a part of.
type Role = time | message | doubtful

// `before` is at the end of the time so far, and `after` is at the end of the suffix.
fn role(suffix: Suffix, before: Cursor, after: Cursor) -> Role {
  // A time may end with a stray mark, as in 12:00:00, or 12:00:. After that or a space, the message
  // could have begun.
  is_after_mark = before.passed() is [.., '0'..='9', '.' | ',' | ':']
  is_apart = is_after_mark or before.is_at(" ")

  is_doubtful = match suffix {
    :detached => true
    :half_of_day => is_apart and runs_on(after)
    // A dash may begin an offset or the next field, as in UTC-03 or UTC-5f3a.101f-LOG.
    :utc("UTC" | "GMT") if after.is_at("-") => false
    :utc(_) => is_apart and runs_on(after)
    :offset(found, _) if found.hours > 14 => return :message
    // Its hours could be the zone, even if its minutes can't.
    :offset(found, _) if found.written.has(':') =>
      is_amount(found, after) or (is_apart and may_be_host_or_duration(found, after))
    :offset(found, _) if is_amount(found, after) => return :message
    // One digit is only sure in UTC+2.
    :offset(found, is_after_utc) if found.written.size == 1 => is_apart or not is_after_utc
    :offset(found, is_after_utc) =>
      is_apart and may_be_count(found, after, has_ended: is_after_utc or is_after_mark)
  }

  if is_doubtful { :doubtful } else { :time }
}

// In syslog's lines, the host's name follows the time. So there, a name that begins like a suffix,
// as pm-db does, raises no doubt.
pub fn is_before_host(cursor: Cursor) -> Bool {
  var after = copy cursor
  has_word = suffix_forms.dotted_half_of_day(edit after) is not none
    or (after.is_at(" ") and after.word(word => word is not ("" | "UTC" | "GMT")) is not none)
  has_word and after.is_at_joint()
}

const field_ends = ascii_set_where(c => c <= ' ' or `:,;|()[]{}<>"\`.bytes.has(c))

// Returns whether the suffix seems to be only the start of something, as in pm=dynamic, pm/main.go
// or +10/s. After a capital, fewer marks suggest that than in pm[7] or pm::pool.
fn runs_on(after: Cursor) -> Bool {
  last = after.line[after.at - 1]
  match after.rest() {
    ['=', ..] => true
    [0x80..=0xff, ..] => last is not 'A'..='Z'
    ['[' | '(' | '\\', ..] | [':', ':' | '0'..='9', ..] => last is 'a'..='z'
    ['+', '0'..='9', ..] => last.is_digit()  // After a word, it's an offset.
    [mark, next, ..] => not field_ends.has(mark) and is_word_byte(next)
    else => false
  }
}

// No zone has minutes like those of -1234, or a unit, as in +10ms, +10% or +10.5.
fn is_amount(found: Offset, after: Cursor) -> Bool {
  found.minutes is not (0 | 30 | 45)
    or after.is_at(letters)
    or after.rest() is ['%', ..] | ['.', '0'..='9', ..]
}

// As in -03:30-db or +01:00:07.
fn may_be_host_or_duration(found: Offset, take after: Cursor) -> Bool {
  (found.minutes > 0 and after.is_at_joint())
    or suffix_forms.pair_after_colon(edit after) is not none
}

// As in +10,000 or +10/s. A plain +10 only raises a doubt if the time already `has_ended`.
fn may_be_count(found: Offset, take after: Cursor, has_ended: Bool) -> Bool {
  if found.written.starts_with("0") { return false }
  if has_ended or runs_on(after) { return true }
  if after.one_of(",:") is none or suffix_forms.is_at_ipv4(after) { return false }
  after.number(1, 3) is not none
}
