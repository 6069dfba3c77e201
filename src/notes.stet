// Writes what a history has to say about one line of a log.
import time
import zone
import ./boots { Boot }
import ./calendar { Calendar }
import ./counter { Pid }
import ./mentions
import ./spans { Span }
import ./stamps
import ./timeline { Timeline }
import ./verdicts
import ./wording

pub type Annotator { boots: [Boot], timeline: Timeline, calendar: Calendar, slack: Duration }

// `slack` is how far a line's timestamp may be from the event that it tells of.
pub fn Annotator.new(
  boots: [Boot],
  local: zone.Zone,
  year: time.Year?,
  slack: Duration,
  now: Moment,
) -> Annotator {
  period = timeline.period(boots, now.ms())
  Annotator {
    boots,
    timeline: Timeline.of(boots),
    calendar: Calendar { local, year, period },
    slack,
  }
}

pub fn Annotator.note(self, line: [u8]) -> Text {
  pids = mentions.find(line)
  if pids.is_empty() { return "-" }

  exact = stamps.find(line).map(stamp => @calendar.spans(stamp)) else []
  if exact.is_empty() { return pids.map(pid => "{pid} undated").join("; ") }

  times = exact.map(span => span.widened(@slack.ms()))
  pids.map(pid => @answer(pid, times)).join("; ")
}

fn Annotator.answer(self, pid: Pid, times: [Span]) -> Text {
  verdict = verdicts.judge(@boots, @timeline, pid, times)
  if verdict.candidates.is_empty() { return "{pid} unknown" }

  windows = @timeline.windows(times)
  var holders = verdict.candidates.map(one => {
    uptimes = windows.filter(window => window.boot == one.boot).map(window => window.uptime)
    boot = @boots[one.boot]
    wording.summary(boot, boot.holders(pid)[one.holder], uptimes)
  })

  if verdict.identity() is not none { return "{pid} identified: {holders[0]}" }
  if verdict.has_gap { holders.push("something unrecorded") }
  "{pid} {if verdict.candidates.size == 1 { "uncertain" } else { "ambiguous" }}: {holders.join(" | ")}"
}
