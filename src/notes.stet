// Writes what a history has to say about one line of a log.
import time
import zone
import ./boots { Boot }
import ./calendar { Calendar, Sampled }
import ./counter { Pid }
import ./layouts { Findings }
import ./lines
import ./spans { Span, earliest_set_time }
import ./timeline { Timeline, Window }
import ./verdicts { Candidate, Records, Verdict }
import ./wording { Detail, Occasion }

part proofs/notes

pub type Annotator {
  boots: [Boot],
  timeline: Timeline,
  calendar: Calendar,
  slack: Duration,
  detail: Detail,
}
  claim @timeline.is_of(@boots)

// `slack` is how far a line's timestamp may be from the event that it tells of.
pub fn Annotator.new(
  boots: [Boot],
  local: zone.Zone,
  year: time.Year?,
  slack: Duration,
  now: Moment,
  detail: Detail = :full,
) -> Annotator {
  claim identical(result.boots, boots)
    and result.timeline == Timeline.of(boots)
    and result.slack == slack
    and result.detail == detail

  period = timeline.period(boots, now.ms())
  Annotator {
    boots,
    timeline: Timeline.of(boots),
    calendar: Calendar {
      local,
      year,
      period,
      earlier: Sampled.of(timeline.sampled_before(boots, max(period.from, earliest_set_time))),
    },
    slack,
    detail,
  }
}

// A line that comes through a pipe may have been written since this was made.
pub fn Annotator.catch_up(edit self, now: Moment) {
  @calendar.period.to = max(@calendar.period.to, now.ms())
}

// Returns the line as it's printed. `note` is none if the line has no number.
pub fn annotated(line: [u8], note: Str?, detail: Detail) -> List<u8> {
  // Taking the notes off gives back exactly the line, even one that came out bare.
  claim lines.without_note(result) == line

  // With short notes, every line with no number is bare if that allows it. No other line is.
  claim (result == line) == (note is none and detail is :short and lines.without_note(line) == line)

  if note is none and detail is :short and not lines.ends_like_note(line) { return line }
  lines.with_note(line, note else "-")
}

// Returns the note for a line in which these numbers and this timestamp were found.
pub fn Annotator.note(self, found: Findings) -> Text? {
  claim (result is none) == found.pids.is_empty()

  // A number is only answered for all the times that the line may be from, slack included.
  claim before Annotator.answer(_, _, wall_spans) {
    found.stamp is some(stamp) and every span in @calendar.spans(stamp) {
      any wide in wall_spans {
        wide.from == span.from - @slack.ms() and wide.to == span.to + @slack.ms()
      }
    }
  }

  if found.pids.is_empty() { return none }

  exact = found.stamp.map(stamp => @calendar.spans(stamp)) else []
  if exact.is_empty() { return found.pids.map(pid => "{pid} undated").join("; ") }

  wall_spans = exact.map(span => span.widened(@slack.ms()))
  found.pids.map(pid => @answer(pid, wall_spans)).join("; ")
}

fn Annotator.answer(self, pid: Pid, wall_spans: [Span]) -> Text {
  spec judged = verdicts.judge(@boots, @timeline, pid, wall_spans)

  // The word that's printed is the one for the verdict on all of the times, whatever the detail.
  claim result.starts_with("{pid} {@word_for(pid, judged)}")

  // In a full note, an identity is followed by that lifetime's name, and every candidate is named.
  claim if @detail is :full and judged.identity() is some(only) {
    result.starts_with("{pid} identified: {@name_of(pid, only)} ")
  }

  claim every one in judged.candidates {
    if @detail is :full { result.contains(@name_of(pid, one)) }
  }

  // A short note doesn't leave out a lifetime either.
  claim every records in verdicts.by_lifetime(@boots, pid, judged.candidates) {
    if @summary(pid, records, @timeline.windows(wall_spans)) returns text { result.contains(text) }
  }

  verdict = verdicts.judge(@boots, @timeline, pid, wall_spans)
  lifetimes = verdicts.by_lifetime(@boots, pid, verdict.candidates)
  summaries = @summaries(pid, lifetimes, wall_spans)
  worded(pid, verdict, summaries)
}

// `summaries` has one for each lifetime among the verdict's candidates.
fn worded(pid: Pid, verdict: Verdict, summaries: [Text]) -> Text {
  claim every summary in summaries { result.contains(summary) }
  claim if verdict.identity() is none and not summaries.is_empty() {
    result.starts_with("{pid} {if summaries.size == 1 { "uncertain" } else { "ambiguous" }}")
  }

  match summaries {
    [] => "{pid} unknown"
    [only] if verdict.identity() is not none => "{pid} identified: {only}"
    // There's a gap, or the lifetime has two records, which may be from two runs of a snapshot.
    [only] => "{pid} uncertain: {only} | something unrecorded"
    _ if verdict.has_gap => "{pid} ambiguous: {summaries.join(" | ")} | something unrecorded"
    else => "{pid} ambiguous: {summaries.join(" | ")}"
  }
}

fn Annotator.summaries(self, pid: Pid, lifetimes: [Records], wall_spans: [Span]) -> List<Text> {
  if lifetimes.is_empty() { return [] }  // This saves looking for the windows.
  windows = @timeline.windows(wall_spans)
  lifetimes.map(records => @summary(pid, records, windows))
}

// What a note says of the lifetime that has these records, for a line that may be from these
// windows.
fn Annotator.summary(self, pid: Pid, records: Records, windows: [Window]) -> Text {
  claim if @detail is :full { result.starts_with("{@name_of(pid, records.first)} ") }

  var occasions = List<Occasion>()
  for one in [records.first] + records.others {
    lifetime = @boots[one.boot].lifetimes_of(pid)[one.index]
    for window in windows {
      if window.boot == one.boot {
        occasions.push(Occasion { lifetime, uptimes: window.uptime })
      }
    }
  }

  boot = @boots[records.first.boot]
  wording.summary(boot, boot.lifetimes_of(pid)[records.first.index], occasions, @detail)
}
