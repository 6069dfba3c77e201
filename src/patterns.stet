// The patterns of --format and --continues, and the rules that they have to keep.
import system
import ./time_fields { Part, TimeField }

// `blanks` is a run of spaces, and `pid` is `%p`.
pub type Item = text(List<u8>) | blanks | pid | time(TimeField)

// There's a `%*` between each segment and the next.
pub type Pattern { pub readonly segments: List<List<Item>> }

// The option that a pattern was given with.
pub type Purpose = format | continues

pub type Fault =
  | empty
  | unfinished_field
  | unknown_field(u8)
  | no_time
  | several_times
  | repeated_part(Part)
  | missing_part(Part)
  | fraction_without_second
  | field_in_continuation
  | nothing_to_continue

pub data Refusal { purpose: Purpose, pattern: Text, fault: Fault }

pub fn Refusal.message(self) -> Text {
  problem: Text = match @fault {
    :empty => "is empty"
    :unfinished_field => "ends with a lone %"
    :unknown_field(letter) if letter is '!'..='~' => "has the unknown field %{Char(letter)}"
    :unknown_field(_) => "has a % that begins no field"
    :no_time => "has no time"
    :several_times => "has more than one time"
    :repeated_part(part) => "has the {part.name} twice"
    :missing_part(part) => "has no {part.name}"
    :fraction_without_second => "has %f without %S"
    :field_in_continuation => "has a field other than %* and %%"
    :nothing_to_continue => "needs a --format"
  }

  "--{@purpose.name} '{@pattern}' {problem}"
}

// `written` is an argument of the command, in which bytes that aren't UTF-8 are escaped.
pub fn Pattern.parse(written: Str, purpose: Purpose) -> Pattern {
  {
    pattern = Pattern { segments: segments_of(system.raw_name_bytes(written)) }
    check_fields(pattern.segments.join([]), purpose)
    pattern
  } catch fault {
    fail Refusal { purpose, pattern: written, fault }
  }
}

fn segments_of(written: [u8]) -> List<List<Item>> {
  if written.is_empty() { fail Fault.empty }

  var segments = List<List<Item>>(), items = List<Item>(), at = 0
  while at < written.size {
    match written[at..] {
      ['%'] => fail Fault.unfinished_field
      ['%', '*', ..] => segments.push(replace(edit items, []))
      ['%', letter, ..] if letter != '%' => {
        is_sought = not segments.is_empty() and items is [] | [:blanks]
        items.push(field_for(letter, is_sought) else fail Fault.unknown_field(letter))
      }
      [' ', ..] => if items is not [.., :blanks] { items.push(:blanks) }
      else => add_byte(edit items, written[at])
    }

    at += if written[at] == '%' { 2 } else { 1 }
  }

  segments.push(items)
  segments
}

fn field_for(letter: u8, is_sought: Bool) -> Item? {
  match letter {
    'p' => :pid
    't' => :time(if is_sought { :sought_stamp } else { :stamp })
    else => :time(try TimeField.all.first_where(field => field.letter == letter))
  }
}

fn add_byte(edit items: List<Item>, byte: u8) {
  if edit items.last() is some(:text(text)) { text.push(byte) } else { items.push(:text([byte])) }
}

fn check_fields(items: [Item], purpose: Purpose) {
  match purpose {
    :format =>
      check_time(items.filter_map(item => if item is :time(field) { field.part } else { none }))
    :continues => if items.any(item => item is :pid | :time(_)) { fail Fault.field_in_continuation }
  }
}

fn check_time(parts: [Part]) {
  spec has_needed_parts = parts.has(:month)
    and parts.has(:day)
    and parts.has(:hour)
    and parts.has(:minute)
    and (parts.has(:second) or not parts.has(:fraction))
  spec has_each_once = every at in 0..parts.size { not parts[..at].has(parts[at]) }

  // Just the fields that make exactly one time are accepted.
  claim succeeds
    == if parts.has(:whole) { parts.size == 1 } else { has_needed_parts and has_each_once }

  if parts.is_empty() { fail Fault.no_time }
  if parts is [:whole] { return }
  if parts.has(:whole) { fail Fault.several_times }

  for at, part in parts {
    if parts[..at].has(part) { fail Fault.repeated_part(part) }
  }

  for part in [Part.month, :day, :hour, :minute] {
    if not parts.has(part) { fail Fault.missing_part(part) }
  }

  if parts.has(:fraction) and not parts.has(:second) { fail Fault.fraction_without_second }
}
