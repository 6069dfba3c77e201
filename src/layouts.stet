// Finds the numbers and the time of each line in a log that its user has described.
import ./counter { Pid }
import ./lines
import ./matching { Fields }
import ./mentions
import ./patterns { Pattern, Refusal }
import ./stamps { Stamp }

pub type Layout {
  formats: List<Pattern>,
  continuations: List<Pattern>,
  stamp: Stamp? = none,  // that of the last line read
  line_count: Int = 0,
  pub readonly unmatched: Unmatched? = none,
}

pub data Unmatched { count: Int, first_line: Int }

// What was found in one line.
pub data Findings { pids: List<Pid>, stamp: Stamp? }

pub fn Layout.new(formats: [Text], continuations: [Text] = []) -> Layout {
  if formats.is_empty() and continuations.first() is some(pattern) {
    fail Refusal { purpose: :continues, pattern, fault: :nothing_to_continue }
  }

  Layout {
    formats: formats.map(written => Pattern.parse(written, :format)),
    continuations: continuations.map(written => Pattern.parse(written, :continues)),
  }
}

// Call this for each of the log's lines in turn.
pub fn Layout.read(edit self, line: [u8]) -> Findings {
  @line_count += 1
  mentioned = mentions.find(line)
  text = lines.without_break(line)
  if first_match(@formats, text) is some(fields) {
    @stamp = fields.time.stamp()
    return Findings { pids: Set.of(fields.pids + mentioned).keys(), stamp: @stamp }
  }

  if first_match(@continuations, text) is none {
    @stamp = none
    so_far = @unmatched else Unmatched { count: 0, first_line: @line_count }
    @unmatched = Unmatched { ..so_far, count: so_far.count + 1 }
  }

  Findings { pids: mentioned, stamp: @stamp }
}

fn first_match(all: [Pattern], text: [u8]) -> Fields? {
  for pattern in all {
    if matching.fields(pattern, text) is some(fields) { return fields }
  }

  none
}
