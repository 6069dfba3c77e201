// Goes through the strings in a line of JSON. A log's line may be cut short, repeat a name or have
// bytes that aren't UTF-8, so this goes by its quotes and brackets alone.
import json

// A string as it's written, with its quotes and escapes.
pub type Quoted { bytes: [u8] }

// Returns what `parse` makes of the string's text.
pub fn Quoted.parse_with<T: Owned>(self, parse: fn([u8]) -> T?) -> T? {
  if @bytes.has('\\') {
    parse(try json.unquote(try @bytes.utf8()))
  } else {
    parse(@bytes[1..@bytes.size - 1])
  }
}

// The names inside nested objects are passed over.
pub type Found = top_level_name(Quoted) | value(Quoted)

// `rest` is what's left of the outer object, and `open` has the brackets that are open inside it.
pub type Strings { pub readonly rest: [u8], open: List<u8> = [], is_after_colon: Bool = false }

// Returns none unless the line begins with `{"`.
pub fn Strings.of(line: [u8]) -> Strings? {
  if line.starts_with(`{"`) { Strings { rest: line[1..] } } else { none }
}

const structure = ascii_set(`"{}[]:,`)

// Returns none once the outer object or the line has ended.
pub fn Strings.next(edit self) -> Found? {
  loop {
    @rest = @rest[try @rest.find_in(structure)..]
    mark = @rest[0]
    is_value = replace(edit @is_after_colon, mark == ':') or @open.last() == '['
    if mark == '"' {
      string = try string_at_start(@rest)
      @rest = @rest[string.bytes.size..]
      if is_value { return :value(string) }
      if @open.is_empty() { return :top_level_name(string) }
    } else {
      if mark is '{' | '[' { @open.push(mark) }
      if mark is '}' | ']' { _ = try @open.pop() }
      @rest = @rest[1..]
    }
  }
}

// Returns the value of the name that was just found, if that's a whole string.
pub fn Strings.string_after_name(self) -> Quoted? {
  string_at_start((try @rest.trim_start().strip_prefix(":")).trim_start())
}

fn string_at_start(text: [u8]) -> Quoted? {
  if text.first() != '"' { return none }
  var end = 1
  loop {
    end += 1 + try text[end..].find('"')

    // A quote is escaped if an odd number of backslashes come before it.
    var before = end - 2
    while text[before] == '\\' { before -= 1 }
    if (end - before) % 2 == 0 { return Quoted { bytes: text[..end] } }
  }
}
