// Sorts the lines of a history file into boots.
import ./boots { Boot }
import ./entries { Entry, header }

pub data History {
  boots: List<Boot>,  // in the order that they were recorded
  first_damaged_line: Int? = none,
}

pub type Builder { boots: List<Boot> = [], line_count: Int = 0, first_damaged_line: Int? = none }

pub fn Builder.new() -> Builder { Builder {} }

// What a damaged or missing line told is lost, as if the recorder had been stopped at that time.
pub fn Builder.add_line(edit self, line: [u8]) {
  @line_count += 1
  if line == header.bytes { return }
  is_whole = Entry.from_line(line) is some(entry) and @add(entry)
  if not is_whole and @first_damaged_line is none { @first_damaged_line = @line_count }
}

// Returns false if the entry follows one that's missing.
fn Builder.add(edit self, entry: Entry) -> Bool {
  // An entry changes nothing in a boot other than its own.
  claim @boots.size >= old @boots.size
  claim every at in 0..old @boots.size {
    if (old @boots)[at].id != entry.boot { identical(@boots[at], (old @boots)[at]) }
  }

  claim @boots.last() is some(newest) and newest.id == entry.boot

  if edit @boots.last() is some(boot) and boot.goes_on_with(entry) {
    is_whole = entry.follows is none or boot.leads_to(entry)
    boot.add(entry)
    return is_whole
  }

  @boots.push(Boot.new(entry))
  entry.follows is none
}

pub fn Builder.finish(take self) -> History {
  for edit boot in @boots { boot.end_recording() }
  History { boots: @boots, first_damaged_line: @first_damaged_line }
}
