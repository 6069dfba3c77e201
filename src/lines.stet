// Lines as bytes, with nothing added, dropped or converted.
import io

// Passes on each line exactly as it is, with its line break. Only the last one can lack that.
pub fn for_each<E>(take input: io.Reader, handle: fn([u8]) fails E) {
  loop {
    start = input.position()
    var line = input.read_until('\n') else return
    if input.position() - start == line.size { return handle(line) }
    line.push('\n')
    handle(line)
  }
}

pub fn without_break(line: [u8]) -> [u8] {
  line[..line.size - if line.ends_with("\r\n") { 2 } else if line.ends_with("\n") { 1 } else { 0 }]
}

// Puts a tab and the note at the end of a line, before its line break.
pub fn with_note(line: [u8], note: [u8]) -> List<u8> {
  require not note.is_empty() and note.all(byte => byte is not ('\t' | '\r' | '\n'))

  // Taking off the note gives back exactly the line, whatever bytes it has.
  claim without_note(result) == line

  end = without_break(line).size
  var out = copy line[..end]
  out.push('\t')
  out.extend(note)
  out.extend(line[end..])
  out
}

// Drops all from the last tab up to the line break, as README.md tells users to.
spec fn without_note(noted: [u8]) -> [u8] {
  tab = noted.find_last_where(byte => byte == '\t') else return noted
  size = noted.size
  break_size = if noted[size - 1] != '\n' { 0 } else if noted[size - 2] == '\r' { 2 } else { 1 }
  noted[..tab] + noted[size - break_size..]
}
