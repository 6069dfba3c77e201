// Notices a time of day, even one that can't be read. Parts of a network address or of a place in a
// file can look like one, as in 10.0.0.11:22, 00:16:35:01:02:03 or main.c:12:34.
import addr
import ./cursors { digits, is_word_byte }

const hex_digits = ascii_set("0123456789abcdefABCDEF")
const ip_bytes = ascii_set("0123456789abcdefABCDEF.:")
const longest_ip = 45

pub fn is_in(text: [u8]) -> Bool {
  if not text.has(':') { return false }

  var at: Size = 0
  while at < text.size {
    (before, rest) = (text[..at], text[at..])
    if not is_word_byte(before.last()) and (ip_size(rest) else mac_size(rest)) is some(size) {
      at += size
    } else if is_time(before, rest) {
      return true
    } else {
      at += 1
    }
  }

  false
}

// Digits in the shape of 12:30 or 12:30:00, and what follows the minutes.
data Shape { hour: Int, minute: Int, has_seconds: Bool, rest: [u8] }

fn shape_at_start(text: [u8]) -> Shape? {
  colon = text.skip(0, digits)
  if colon is not (1 | 2) or not starts_with_pair(text[colon..]) { return none }
  rest = text[colon + 3..]
  Shape {
    hour: try text[..colon].to_int(),
    minute: try text[colon + 1..colon + 3].to_int(),
    has_seconds: starts_with_pair(rest),
    rest,
  }
}

fn starts_with_pair(text: [u8]) -> Bool { text.starts_with(":") and text.skip(1, digits) == 3 }

fn is_time(before: [u8], rest: [u8]) -> Bool {
  if before.last() is some('0'..='9') { return false }
  shape = shape_at_start(rest) else return false
  if shape.has_seconds { return true }

  // Much else is written as two numbers, so these have to be more like a time.
  if shape.hour > 24 or shape.minute > 59 { return false }
  match before.strip_suffix(":") {
    some(label) => not ends_with_file_or_host(label) and shape.rest is not ['.', '0'..='9', ..]
    none => not (before.last() is some(byte) and ip_bytes.has(byte))
  }
}

fn ends_with_file_or_host(text: [u8]) -> Bool {
  name = text[(text.find_last_where(byte => byte != '.' and not is_word_byte(byte)) else -1) + 1..]
  name.has('.') and (name.any(byte => byte.is_letter()) or addr.parse(name) is not none)
}

// Returns the size of the longest IP address that the text begins with. A port may follow it.
fn ip_size(text: [u8]) -> Size? {
  for size in reverse 1..=text.first_items(longest_ip).skip(0, ip_bytes) {
    if not is_word_byte(text.get(size)) and addr.parse(text[..size]) is not none {
      return if is_time_between_fields(text[..size], text[size..]) { none } else { size }
    }
  }

  none
}

// Some logs part their fields with `::`, which can make an IPv6 address of a time, as in
// 2027-01-07::12:30:00 or 12:30:00::4127::INFO.
fn is_time_between_fields(address: [u8], after: [u8]) -> Bool {
  if not address.contains("::") { return false }
  if shape_at_start(address)?.has_seconds == true {
    return address.ends_with("::") or after is [':', ':' | 'a'..='z' | 'A'..='Z', ..]
  }

  after_first_number = address[address.skip(address.skip(0, digits), ":")..]
  shape_at_start(after_first_number)?.has_seconds == true
}

// Six or more bytes in hex, with colons between them.
fn mac_size(text: [u8]) -> Size? {
  var size: Size = 0, start: Size = 0, count = 0
  loop {
    end = text.skip(start, hex_digits)
    if end - start is not (1 | 2) or is_word_byte(text.get(end)) { break }
    (size, start, count) = (end, end + 1, count + 1)
    if text.get(end) != ':' { break }
  }

  if count >= 6 { size } else { none }
}
