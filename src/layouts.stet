// Finds the numbers and the time of each line in a log, by its user's patterns if there are any.
import ./counter { Pid }
import ./line_stamps
import ./lines
import ./matching { Fields }
import ./mentions
import ./patterns { Pattern, Refusal }
import ./stamps { Stamp }

pub type Layout {
  formats: List<Pattern>,
  continuations: List<Pattern>,
  stamp: Stamp? = none,  // that of the last line read
  line_count: Int = 0,
  pub readonly unmatched: Unmatched? = none,
}

pub data Unmatched { count: Int, first_line: Int }

// What was found in one line. If it has no number, its timestamp may not have been looked for.
pub data Findings { pids: List<Pid>, stamp: Stamp? }

// With no formats, each line is searched for the usual forms.
pub fn Layout.new(formats: [Text], continuations: [Text] = []) -> Layout {
  if formats.is_empty() and continuations.first() is some(pattern) {
    fail Refusal { purpose: :continues, pattern, fault: :nothing_to_continue }
  }

  Layout {
    formats: formats.map(written => Pattern.parse(written, :format)),
    continuations: continuations.map(written => Pattern.parse(written, :continues)),
  }
}

// Call this for each of the log's lines in turn.
pub fn Layout.read(edit self, line: [u8]) -> Findings {
  spec has_formats = not (old @formats).is_empty()
  spec own = first_match(old @formats, lines.without_break(line))
  spec is_unmatched =
    own is none and first_match(old @continuations, lines.without_break(line)) is none

  // With formats, a line's time is its format's, or that of the line above. Nothing else in the
  // line gives it one.
  claim match own {
    some(fields) => result.stamp == fields.time.stamp()
    none if not has_formats => result.pids.is_empty() or result.stamp == line_stamps.find(line)
    none => if is_unmatched { result.stamp is none } else { result.stamp == old @stamp }
  }

  // No time outlasts its entry, as the next line only has this one's to go by.
  claim if has_formats { @stamp == result.stamp }
  claim @formats == old @formats and @continuations == old @continuations

  // No number is lost or made up.
  claim if not has_formats { result.pids == mentions.find(line) }
  claim every pid: Pid {
    result.pids.has(pid)
      == (mentions.find(line).has(pid) or (own is some(fields) and fields.pids.has(pid)))
  }

  mentioned = mentions.find(line)
  if @formats.is_empty() {
    stamp = if mentioned.is_empty() { none } else { line_stamps.find(line) }
    return Findings { pids: mentioned, stamp }
  }

  @line_count += 1
  text = lines.without_break(line)
  if first_match(@formats, text) is some(fields) {
    @stamp = fields.time.stamp()
    return Findings { pids: Set.of(fields.pids + mentioned).keys(), stamp: @stamp }
  }

  if first_match(@continuations, text) is none {
    @stamp = none
    so_far = @unmatched else Unmatched { count: 0, first_line: @line_count }
    @unmatched = Unmatched { ..so_far, count: so_far.count + 1 }
  }

  Findings { pids: mentioned, stamp: @stamp }
}

fn first_match(all: [Pattern], text: [u8]) -> Fields? {
  claim if result is none {
    every pattern in all { matching.fields(pattern, text) is none }
  }

  claim if result is not none {
    any at in 0..all.size {
      result == matching.fields(all[at], text)
        and every earlier in 0..at { matching.fields(all[earlier], text) is none }
    }
  }

  for pattern in all {
    if matching.fields(pattern, text) is some(fields) { return fields }
  }

  none
}
