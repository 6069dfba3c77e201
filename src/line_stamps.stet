// Chooses the timestamp that says when a line of text, JSON or dmesg was written.
import ./cursors { Cursor, digits, is_word_byte }
import ./json_strings { Strings }
import ./stamp_forms
import ./stamps { Dated, Stamp }
import ./suffix_forms
import ./times_of_day

pub fn find(line: [u8]) -> Stamp? {
  if Strings.of(line) is some(strings) { return in_json(strings) }
  if uptime(Cursor { line, at: 0 }) is not none { return none }
  first_in_text(line)
}

// If the first time on the line is in a form that can't be read, a later one is only part of the
// message, so this returns none.
fn first_in_text(line: [u8]) -> Stamp? {
  for at, byte in line {
    if not is_word_byte(byte) or (at > 0 and is_word_byte(line[at - 1])) { continue }
    stamp = (stamp_forms.read(line, at) else continue).stamp()
    return if stamp is :impossible or times_of_day.is_in(line[..at]) { none } else { stamp }
  }

  none
}

// Returns the whole seconds of dmesg's [   12.345678], which doesn't say which boot it's from.
fn uptime(take cursor: Cursor) -> Int? {
  _ = try cursor.one_of("[")
  _ = cursor.run_of(" ")
  seconds = try cursor.number(1, 9)
  _ = try cursor.one_of(".")
  _ = try cursor.run_of(digits)
  if cursor.eat("]") { seconds } else { none }
}

const time_members: [Str; 4] = ["time", "timestamp", "@timestamp", "ts"]

fn in_json(take strings: Strings) -> Stamp? {
  var first: Stamp? = none
  while strings.next() is some(found) {
    match found {
      :top_level_name(name) => {
        if name.parse_with(text => time_members.find_where(one => one.bytes == text)) is not none {
          return (try strings.string_after_name()).parse_with(just_a_stamp)
        }
      }
      // Under any other name, ten digits are as likely to be an id.
      :value(value) => if first is none and value.parse_with(just_a_stamp) is some(stamp) {
        if stamp is :since_1970(_) { continue }
        if not may_have_time_member(strings.rest) { return stamp }
        first = stamp
      }
    }
  }

  first
}

const time_member_endings: List<Text> = time_members.map(name => "{name}\"")

// This is much quicker than going through the strings. A name may be written with \u escapes.
fn may_have_time_member(text: [u8]) -> Bool {
  text.contains(`\u`) or time_member_endings.any(ending => text.contains(ending))
}

// Returns none if the text has anything else in it, but for a zone's abbreviation after an offset,
// as in Go's 12:00:00 +0100 CET.
fn just_a_stamp(text: [u8]) -> Stamp? {
  parsed = try stamp_forms.read_with_weekday(text, 0)
  if parsed.face_value is :impossible { return none }
  (end, stamp) = (parsed.end, parsed.stamp())
  if end == text.size { return stamp }

  name = try (try text[end..].strip_prefix(" ")).utf8()
  is_after_offset = stamp is :dated(Dated { zone: :seconds_east(_), .. })
    and text[..end].last_where(byte => byte is not ('0'..='9' | ':')) is some('+' | '-')
  if is_after_offset and suffix_forms.may_be_abbreviation(name) { stamp } else { none }
}
