// Lines as bytes, with nothing added, dropped or converted.
import io

// Passes on each line exactly as it is, with its line break. Only the last one can lack that.
pub fn for_each<E>(take input: io.Reader, handle: fn([u8]) fails E) {
  loop {
    start = input.position()
    var line = input.read_until('\n') else return
    if input.position() - start == line.size { return handle(line) }
    line.push('\n')
    handle(line)
  }
}

pub fn without_break(line: [u8]) -> [u8] {
  line[..line.size - if line.ends_with("\r\n") { 2 } else if line.ends_with("\n") { 1 } else { 0 }]
}

// Puts a tab, a `#` and the note at the end of a line, before its line break.
pub fn with_note(line: [u8], note: [u8]) -> List<u8> {
  require not note.is_empty() and note.all(byte => byte is not ('\t' | '\r' | '\n'))

  // Taking off the note gives back exactly the line, whatever bytes it has.
  claim without_note(result) == line

  end = without_break(line).size
  var out = copy line[..end]
  out.extend("\t# ")
  out.extend(note)
  out.extend(line[end..])
  out
}

// Returns whether taking the notes off would cut this line's own text, if it was given no note.
pub fn ends_like_note(line: [u8]) -> Bool {
  claim result == (without_note(line) != line)

  tab = line.find_last('\t') else return false
  rest = line[tab + 1..]

  // For sed, a last CR is part of the line break even if no LF follows it.
  rest.starts_with("#") and not (rest.strip_suffix("\r") else without_break(rest)).has('\r')
}

// What README.md tells users to do to each line: sed -E 's/\t#[^\t\r]*(\r?)$/\1/'.
pub spec fn without_note(noted: [u8]) -> [u8] {
  tab = noted.find_last_where(byte => byte == '\t') else return noted
  feed = if noted[noted.size - 1] == '\n' { noted.size - 1 } else { noted.size }
  end = if noted[feed - 1] == '\r' { feed - 1 } else { feed }
  is_note = noted.get(tab + 1) == '#' and every at in tab..end { noted[at] != '\r' }
  if is_note { noted[..tab] + noted[end..] } else { noted }
}
