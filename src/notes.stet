// Writes what a history has to say about one line of a log.
import time
import zone
import ./boots { Boot }
import ./calendar { Calendar, Sampled }
import ./counter { Pid }
import ./layouts { Findings }
import ./lines
import ./spans { Span, earliest_set_time }
import ./timeline { Timeline, Window }
import ./verdicts { Candidate, Records, Verdict }
import ./wording { Detail, Occasion }

pub type Annotator {
  boots: [Boot],
  timeline: Timeline,
  calendar: Calendar,
  slack: Duration,
  detail: Detail,
}
  claim @timeline.is_of(@boots)

// `slack` is how far a line's timestamp may be from the event that it tells of.
pub fn Annotator.new(
  boots: [Boot],
  local: zone.Zone,
  year: time.Year?,
  slack: Duration,
  now: Moment,
  detail: Detail = :full,
) -> Annotator {
  claim identical(result.boots, boots)
    and result.timeline == Timeline.of(boots)
    and result.slack == slack
    and result.detail == detail

  period = timeline.period(boots, now.ms())
  Annotator {
    boots,
    timeline: Timeline.of(boots),
    calendar: Calendar {
      local,
      year,
      period,
      earlier: Sampled.of(timeline.sampled_before(boots, max(period.from, earliest_set_time))),
    },
    slack,
    detail,
  }
}

// A line that comes through a pipe may have been written since this was made.
pub fn Annotator.catch_up(edit self, now: Moment) {
  @calendar.period.to = max(@calendar.period.to, now.ms())
}

// Returns the line as it's printed. `note` is none if the line has no number.
pub fn annotated(line: [u8], note: Str?, detail: Detail) -> List<u8> {
  // Taking the notes off gives back exactly the line, even one that came out bare.
  claim lines.without_note(result) == line

  // With short notes, every line with no number is bare if that allows it. No other line is.
  claim (result == line) == (note is none and detail is :short and lines.without_note(line) == line)

  if note is none and detail is :short and not lines.ends_like_note(line) { return line }
  lines.with_note(line, note else "-")
}

// Returns the note for a line in which these numbers and this timestamp were found.
pub fn Annotator.note(self, found: Findings) -> Text? {
  claim (result is none) == found.pids.is_empty()

  // A number is only answered for all the times that the line may be from, slack included.
  claim before Annotator.answer(_, _, wall_spans) {
    found.stamp is some(stamp) and every span in @calendar.spans(stamp) {
      any wide in wall_spans {
        wide.from == span.from - @slack.ms() and wide.to == span.to + @slack.ms()
      }
    }
  }

  if found.pids.is_empty() { return none }

  exact = found.stamp.map(stamp => @calendar.spans(stamp)) else []
  if exact.is_empty() { return found.pids.map(pid => "{pid} undated").join("; ") }

  wall_spans = exact.map(span => span.widened(@slack.ms()))
  found.pids.map(pid => @answer(pid, wall_spans)).join("; ")
}

// The word that README.md gives for each kind of verdict.
spec fn Annotator.word_for(self, pid: Pid, verdict: Verdict) -> Str {
  all = verdict.candidates
  if all.size == 0 { return "unknown" }
  if all.size == 1 and not verdict.has_gap { return "identified" }
  first = verdicts.id_of(@boots, pid, all[0])
  if every one in all { verdicts.id_of(@boots, pid, one) == first } {
    "uncertain"
  } else {
    "ambiguous"
  }
}

spec fn Annotator.name_of(self, pid: Pid, one: Candidate) -> Text {
  wording.identity(@boots[one.boot], @boots[one.boot].lifetimes_of(pid)[one.index])
}

// What a note says of the lifetime that has these records, for a line that may be from these
// windows.
fn Annotator.summary(self, pid: Pid, records: Records, windows: [Window]) -> Text {
  claim if @detail is :full { result.starts_with("{@name_of(pid, records.first)} ") }

  var occasions = List<Occasion>()
  for one in [records.first] + records.others {
    lifetime = @boots[one.boot].lifetimes_of(pid)[one.index]
    for window in windows {
      if window.boot == one.boot {
        occasions.push(Occasion { lifetime, uptimes: window.uptime })
      }
    }
  }

  boot = @boots[records.first.boot]
  wording.summary(boot, boot.lifetimes_of(pid)[records.first.index], occasions, @detail)
}

fn Annotator.answer(self, pid: Pid, wall_spans: [Span]) -> Text {
  // The word that's printed is the one for the verdict on all of the times, whatever the detail.
  claim result.starts_with(
    "{pid} {@word_for(pid, verdicts.judge(@boots, @timeline, pid, wall_spans))}"
  )

  // In a full note, an identity is followed by that lifetime's name, and every candidate is named.
  claim if @detail is :full
      and verdicts.judge(@boots, @timeline, pid, wall_spans).identity() is some(only) {
    result.starts_with("{pid} identified: {@name_of(pid, only)} ")
  }

  claim every one in verdicts.judge(@boots, @timeline, pid, wall_spans).candidates {
    if @detail is :full { result.contains(@name_of(pid, one)) }
  }

  // A short note doesn't leave out a lifetime either.
  spec candidates = verdicts.judge(@boots, @timeline, pid, wall_spans).candidates
  claim every records in verdicts.by_lifetime(@boots, pid, candidates) {
    if @summary(pid, records, @timeline.windows(wall_spans)) returns text { result.contains(text) }
  }

  verdict = verdicts.judge(@boots, @timeline, pid, wall_spans)
  if verdict.candidates.is_empty() { return "{pid} unknown" }

  windows = @timeline.windows(wall_spans)
  lifetimes = verdicts.by_lifetime(@boots, pid, verdict.candidates)
  summaries = lifetimes.map(records => @summary(pid, records, windows))
  if verdict.identity() is not none { return "{pid} identified: {summaries[0]}" }

  prove every one in verdict.candidates {
    any records in lifetimes { @name_of(pid, one) == @name_of(pid, records.first) }
  }

  written = answer_without_identity(pid, summaries, verdict.has_gap)
  prove every at, records in lifetimes {
    if @detail is :full {
      summaries[at].contains(@name_of(pid, records.first))
        and written.contains(summaries[at])
        and written.contains(@name_of(pid, records.first))
    }
  }

  written
}

fn answer_without_identity(pid: Pid, summaries: [Text], has_gap: Bool) -> Text {
  claim result.starts_with("{pid} {if summaries.size == 1 { "uncertain" } else { "ambiguous" }}")
  claim every one in summaries { result.contains(one) }

  // Two records of one lifetime may be from two runs of a snapshot, so they leave a doubt too.
  rest = if has_gap or summaries.size == 1 { " | something unrecorded" } else { "" }
  "{pid} {if summaries.size == 1 { "uncertain" } else { "ambiguous" }}: {summaries.join(" | ")}{rest}"
}
