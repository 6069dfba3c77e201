// Reads the bytes of a line in order, and says which kind each one is.

pub const digits = ascii_set("0123456789")
pub const letters = ascii_set_where(c => c.is_letter())
pub const word_bytes = ascii_set_where(c => is_word_byte(c))

// There's no byte beyond either end of a line, and so no word.
pub fn is_word_byte(byte: u8?) -> Bool { byte is some(one) and (one.is_digit() or one.is_letter()) }

// A method that doesn't find what it reads leaves the cursor where it was.
pub data Cursor { line: [u8], at: Size }

pub fn Cursor.passed(self) -> [u8] { @line[..@at] }

pub fn Cursor.rest(self) -> [u8] { @line[@at..] }

pub fn Cursor.is_at(self, set: AsciiSet) -> Bool { @line.get(@at) is some(byte) and set.has(byte) }

// Returns whether more is joined on to what was just read, as in pm-db or 10.5.
pub fn Cursor.is_at_joint(self) -> Bool {
  @rest() is ['-' | '_' | '.', next, ..] and is_word_byte(next)
}

pub fn Cursor.back_to(edit self, at: Size) -> edit Cursor {
  @at = at
  self
}

pub fn Cursor.eat(edit self, text: Str) -> Bool {
  if not @rest().starts_with(text) { return false }
  @at += text.size
  true
}

pub fn Cursor.one_of(edit self, choices: Str) -> u8? {
  byte = try @line.get(@at)
  if not choices.bytes.has(byte) { return none }
  @at += 1
  byte
}

// Reads all the bytes of the set that come next, if there's at least one.
pub fn Cursor.run_of(edit self, set: AsciiSet) -> [u8]? {
  start = @at
  @at = @line.skip(start, set)
  if @at > start { @line[start..@at] } else { none }
}

// Reads a whole run of digits, if there are this many.
pub fn Cursor.number(edit self, fewest: Size, most: Size) -> Int? {
  end = @line.skip(@at, digits)
  if not (fewest <= end - @at <= most) { return none }
  var value = 0
  for digit in @line[@at..end] { value = value * 10 + Int(digit - '0') }
  @at = end
  value
}

// Reads just this many digits, even if more follow.
pub fn Cursor.fixed_width_number(edit self, width: Size) -> Int? {
  value = try (try @line.slice(@at, @at + width)).parse_digits(10)
  @at += width
  Int(value)
}

const months: [Str; 12] = [
  "Jan", "Feb", "Mar", "Apr", "May", "Jun", "Jul", "Aug", "Sep", "Oct", "Nov", "Dec",
]

pub fn Cursor.month(edit self) -> Int? {
  // This is tried at every word of a line, so it's worth ruling most of them out at once.
  if @rest() is not ['A'..='Z', ..] { return none }
  1 + try months.find_where(name => @eat(name))
}

// Reads the next word, and any one space before it, if it's one that `is_wanted`.
pub fn Cursor.word(edit self, is_wanted: fn(Str) -> Bool) -> Str? {
  start = if @is_at(" ") { @at + 1 } else { @at }
  end = @line.skip(start, letters)
  word = try @line[start..end].utf8()
  if not is_wanted(word) or @line.get(end) is some('0'..='9') { return none }
  @at = end
  word
}
