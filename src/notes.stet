// Writes what a history has to say about one line of a log.
import time
import zone
import ./boots { Boot }
import ./calendar { Calendar, Sampled }
import ./counter { Pid }
import ./lines
import ./mentions
import ./spans { Span, earliest_set_time }
import ./stamps { Stamp }
import ./timeline { Timeline, Window }
import ./verdicts { Candidate, Verdict }
import ./wording { Detail }

pub type Annotator {
  boots: [Boot],
  timeline: Timeline,
  calendar: Calendar,
  slack: Duration,
  detail: Detail,
}
  claim @timeline.is_of(@boots)

// `slack` is how far a line's timestamp may be from the event that it tells of.
pub fn Annotator.new(
  boots: [Boot],
  local: zone.Zone,
  year: time.Year?,
  slack: Duration,
  now: Moment,
  detail: Detail = :full,
) -> Annotator {
  claim identical(result.boots, boots)
    and result.timeline == Timeline.of(boots)
    and result.slack == slack
    and result.detail == detail

  period = timeline.period(boots, now.ms())
  Annotator {
    boots,
    timeline: Timeline.of(boots),
    calendar: Calendar {
      local,
      year,
      period,
      earlier: Sampled.of(timeline.sampled_before(boots, max(period.from, earliest_set_time))),
    },
    slack,
    detail,
  }
}

// A line that comes through a pipe may have been written since this was made.
pub fn Annotator.catch_up(edit self, now: Moment) {
  @calendar.period.to = max(@calendar.period.to, now.ms())
}

// Returns the line as it's printed. `note` is none if the line has no number.
pub fn annotated(line: [u8], note: Str?, detail: Detail) -> List<u8> {
  // Taking the notes off gives back exactly the line, even one that came out bare.
  claim lines.without_note(result) == line

  // With short notes, every line with no number is bare if that allows it. No other line is.
  claim (result == line) == (note is none and detail is :short and lines.without_note(line) == line)

  if note is none and detail is :short and not lines.ends_like_note(line) { return line }
  lines.with_note(line, note else "-")
}

pub fn Annotator.note(self, line: [u8]) -> Text? {
  claim (result is none) == mentions.find(line).is_empty()

  // A number is only answered for all the times that the line may be from, slack included.
  claim before Annotator.answer(_, _, times) {
    stamps.find(line) is some(stamp) and every span in @calendar.spans(stamp) {
      any wide in times {
        wide.from == span.from - @slack.ms() and wide.to == span.to + @slack.ms()
      }
    }
  }

  pids = mentions.find(line)
  if pids.is_empty() { none } else { @note_for(pids, stamps.find(line)) }
}

// Returns the note for a line that has these numbers and this timestamp.
pub fn Annotator.note_for(self, pids: [Pid], found: Stamp?) -> Text? {
  claim (result is none) == pids.is_empty()

  // As for `note`.
  claim before Annotator.answer(_, _, times) {
    found is some(stamp) and every span in @calendar.spans(stamp) {
      any wide in times {
        wide.from == span.from - @slack.ms() and wide.to == span.to + @slack.ms()
      }
    }
  }

  if pids.is_empty() { return none }

  exact = found.map(stamp => @calendar.spans(stamp)) else []
  if exact.is_empty() { return pids.map(pid => "{pid} undated").join("; ") }

  times = exact.map(span => span.widened(@slack.ms()))
  pids.map(pid => @answer(pid, times)).join("; ")
}

// The word that README.md gives for each kind of verdict.
spec fn word_for(verdict: Verdict) -> Str {
  match verdict.candidates.size {
    0 => "unknown"
    1 => if verdict.has_gap { "uncertain" } else { "identified" }
    else => "ambiguous"
  }
}

spec fn Annotator.name_of(self, pid: Pid, one: Candidate) -> Text {
  wording.identity(@boots[one.boot], @boots[one.boot].holders(pid)[one.holder])
}

// What a note says of one candidate, for a line that may be from these windows.
fn Annotator.summary(self, pid: Pid, one: Candidate, windows: [Window]) -> Text {
  claim if @detail is :full { result.starts_with("{@name_of(pid, one)} ") }

  uptimes = windows.filter(window => window.boot == one.boot).map(window => window.uptime)
  boot = @boots[one.boot]
  wording.summary(boot, boot.holders(pid)[one.holder], uptimes, @detail)
}

fn Annotator.answer(self, pid: Pid, times: [Span]) -> Text {
  // The word that's printed is the one for the verdict on all of the times, whatever the detail.
  claim result.starts_with("{pid} {word_for(verdicts.judge(@boots, @timeline, pid, times))}")

  // In a full note, an identity is followed by that lifetime's name, and every candidate is named.
  claim if @detail is :full
      and verdicts.judge(@boots, @timeline, pid, times).identity() is some(only) {
    result.starts_with("{pid} identified: {@name_of(pid, only)} ")
  }

  claim every one in verdicts.judge(@boots, @timeline, pid, times).candidates {
    if @detail is :full { result.contains(@name_of(pid, one)) }
  }

  // A short note doesn't leave out a candidate either.
  claim every one in verdicts.judge(@boots, @timeline, pid, times).candidates {
    if @summary(pid, one, @timeline.windows(times)) returns text { result.contains(text) }
  }

  verdict = verdicts.judge(@boots, @timeline, pid, times)
  if verdict.candidates.is_empty() { return "{pid} unknown" }

  windows = @timeline.windows(times)
  var holders = verdict.candidates.map(one => @summary(pid, one, windows))
  if verdict.identity() is not none { return "{pid} identified: {holders[0]}" }
  if verdict.has_gap { holders.push("something unrecorded") }
  "{pid} {if verdict.candidates.size == 1 { "uncertain" } else { "ambiguous" }}: {holders.join(" | ")}"
}
