// Reads what looks like a zone or a half of the day. Each reader returns none if its form isn't
// there. Whether what it read is a part of the time is up to suffixes.stet.
import addr
import tzdata
import ./cursors { Cursor, digits, is_word_byte, word_bytes }

// Java and JavaScript put this after a time of day.
pub const narrow_space = "\u{202f}"

// Returns the hour at which it begins. A narrow space is passed over in any case.
pub fn half_of_day(edit cursor: Cursor) -> Int? {
  _ = cursor.eat(narrow_space)
  half = cursor.word(word => word is "AM" | "PM" | "am" | "pm") else dotted_half_of_day(edit cursor)
  if (try half).bytes[0] is 'P' | 'p' { 12 } else { 0 }
}

// Reads a.m. or P.M., and returns its first letter.
pub fn dotted_half_of_day(edit cursor: Cursor) -> Str? {
  var ahead = copy cursor
  letter = try ahead.word(word => word is "A" | "P" | "a" | "p")
  if not (ahead.eat(".M") or ahead.eat(".m")) or ahead.is_at(word_bytes) { return none }
  if not ahead.is_at_joint() { _ = ahead.eat(".") }
  cursor.at = ahead.at
  letter
}

pub fn utc(edit cursor: Cursor) -> Str? {
  cursor.word(word => word is "Z" | "z" | "UTC" | "utc" | "GMT")
}

const places: Set<Text> = Set.of(tzdata.names().filter(name => name.has('/')))
const place_bytes = ascii_set_where(c => is_word_byte(c) or c is '/' | '_' | '-' | '+')

pub fn place(edit cursor: Cursor, after: Str) -> Str? {
  if not cursor.rest().starts_with(after) { return none }
  start = cursor.at + after.size
  end = cursor.line.skip(start, place_bytes)
  name = try cursor.line[start..end].utf8()
  if not (name.has('/') and places.has(name)) { return none }  // Most words need no lookup.
  cursor.at = end
  name
}

// Without a list, a zone couldn't be told from a word such as INFO.
const zone_names: Set<Text> = Set.of(
  """
    ACDT ACST ADT AEDT AEST AKDT AKST AST AWST BST CAT CDT CEST CET ChST CST EAT EDT EEST EET EST HDT
    HKT HST IDT IST JST KST MDT MEST MET MSK MST NDT NST NZDT NZST PDT PKT PST SAST SGT SST WAT WEST
    WET WIB WIT WITA
    """.words()
    .map(word => copy word)
)

pub fn abbreviation(edit cursor: Cursor) -> Str? { cursor.word(word => zone_names.has(word)) }

// The tz database now has numbers like -03 for many zones that used to have letters like BRT.
pub fn may_be_abbreviation(name: Str) -> Bool {
  if name.bytes is ['+' | '-', ..] {
    return name.size is 3 | 5 and name.skip(1, digits) == name.size
  }

  is_old_style = name.size is 3 | 4 and name.ends_with("T") and name.bytes.all(c => c is 'A'..='Z')
  name == "UTC" or zone_names.has(name) or is_old_style
}

// `written` is all that follows the sign.
pub data Offset { sign: Int, hours: Int, minutes: Int, written: [u8] }

pub fn Offset.seconds_east(self) -> Int { @sign * (@hours * 3600 + @minutes * 60) }

// +01:00, -0500, +01, -5
pub fn offset(edit cursor: Cursor) -> Offset? {
  var ahead = copy cursor
  _ = ahead.eat(" ")
  sign = if (try ahead.one_of("+-")) == '+' { 1 } else { -1 }
  start = ahead.at
  (hours, minutes) = match ahead.number(4, 4) {
    some(both) => (both / 100, both % 100)
    none => (try ahead.number(1, 2), pair_after_colon(edit ahead) else 0)
  }

  cursor.at = ahead.at
  Offset { sign, hours, minutes, written: cursor.line[start..cursor.at] }
}

// Reads a colon and two digits. A colon may also end a field, as in Postgres's -03:10.0.0.5(5432).
pub fn pair_after_colon(edit cursor: Cursor) -> Int? {
  var ahead = copy cursor
  _ = try ahead.one_of(":")
  if is_at_ipv4(ahead) { return none }
  pair = try ahead.number(2, 2)
  cursor.at = ahead.at
  pair
}

const ipv4_bytes = ascii_set("0123456789.")

pub fn is_at_ipv4(take cursor: Cursor) -> Bool {
  cursor.run_of(ipv4_bytes) is some(written) and addr.parse(written) is not none
}
