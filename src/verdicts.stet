// Decides who had a number at the time of a line.
import ./boots { Boot }
import ./counter { Pid }
import ./entries { BootId }
import ./spans { Span }
import ./timeline { Timeline, Window }

// One of a number's lifetimes: its boot's place in the history, and its own in `lifetimes_of`.
pub data Candidate { boot: Size, index: Size }

// `has_gap` says that a process that wasn't recorded may have had the number too.
pub data Verdict { candidates: List<Candidate>, has_gap: Bool }

pub fn Verdict.identity(self) -> Candidate? {
  if @candidates.size == 1 and not @has_gap { @candidates[0] } else { none }
}

// `wall_spans` have the times that the line's timestamp may stand for.
pub fn judge(boots: [Boot], timeline: Timeline, pid: Pid, wall_spans: [Span]) -> Verdict {
  proved require timeline.is_of(boots)

  // An identity is only given if, whenever the clock may have shown one of those times, it was
  // being watched, it was in that lifetime's boot, and no other process can have had the number.
  claim if result.identity() is some(only) {
    every wall_span in wall_spans, stretch in timeline.view(wall_span).stretches {
      every uptime: Int, offset: Int {
        if stretch.shows(wall_span, uptime, offset) {
          stretch.boot == only.boot
            and boots[only.boot].lifetimes_of(pid)[only.index].alone.has(uptime)
        }
      }
    }
  }

  claim if result.identity() is not none {
    every wall_span in wall_spans, span in timeline.view(wall_span).unwatched.spans, time: Int {
      not (wall_span.has(time) and span.has(time))
    }
  }

  // Every lifetime that may have had the number at such a time is a candidate.
  claim every wall_span in wall_spans, stretch in timeline.view(wall_span).stretches {
    every uptime: Int, offset: Int {
      every index, lifetime in boots[stretch.boot].lifetimes_of(pid) {
        if stretch.shows(wall_span, uptime, offset) and lifetime.possible().has(uptime) {
          result.candidates.has(Candidate { boot: stretch.boot, index })
        }
      }
    }
  }

  claim every one in result.candidates { is_recorded(boots, pid, one) }

  // No candidate is from a boot that the line's view leaves out.
  claim every one in result.candidates {
    any wall_span in wall_spans { timeline.view(wall_span).has_boot(one.boot) }
  }

  judge_windows(boots, pid, timeline.windows(wall_spans), timeline.is_watched(wall_spans))
}

fn judge_windows(boots: [Boot], pid: Pid, windows: [Window], is_watched: Bool) -> Verdict {
  require windows.all(window => window.boot < boots.size)

  // There's an identity exactly when one lifetime fits and nothing could hide another.
  claim every one: Candidate {
    (result.identity() == one)
      == (is_watched
        and fits(boots, pid, windows, one)
        and every other: Candidate {
          if fits(boots, pid, windows, other) { other == one }
        }
        and every window in windows { is_alone_in(boots, pid, window, one) })
  }

  claim every one: Candidate { result.candidates.has(one) == fits(boots, pid, windows, one) }

  candidates = candidates_in(boots, pid, windows)
  is_covered = windows.all(window => candidates.any(one => {
    one.boot == window.boot
      and boots[one.boot].lifetimes_of(pid)[one.index].alone.covers(window.uptime)
  }))

  Verdict { candidates, has_gap: not (is_watched and is_covered) }
}

fn candidates_in(boots: [Boot], pid: Pid, windows: [Window]) -> List<Candidate> {
  claim every one: Candidate { result.has(one) == fits(boots, pid, windows, one) }
  claim every i in 0..result.size, j in 0..i { result[i] != result[j] }

  var found = List<Candidate>()
  for window in windows {
    for index, lifetime in boots[window.boot].lifetimes_of(pid) {
      if lifetime.possible().overlaps(window.uptime) {
        found.push_unique(Candidate { boot: window.boot, index })
      }
    }
  }

  found
}

// What tells one lifetime from another. A history that's joined to a copy of itself, or to one that
// overlaps it, has a boot twice, so two candidates may be records of the same lifetime.
pub data LifetimeId { started: Int, pid: Pid, boot: BootId }

pub fn id_of(boots: [Boot], pid: Pid, one: Candidate) -> LifetimeId {
  proved require is_recorded(boots, pid, one)

  lifetime = boots[one.boot].lifetimes_of(pid)[one.index]
  LifetimeId { started: lifetime.started, pid: lifetime.pid, boot: boots[one.boot].id }
}

// The candidates that are records of one lifetime.
pub data Records { id: LifetimeId, first: Candidate, others: List<Candidate> = [] }

pub fn by_lifetime(boots: [Boot], pid: Pid, candidates: [Candidate]) -> List<Records> {
  proved require every one in candidates { is_recorded(boots, pid, one) }

  // Each candidate's lifetime comes exactly once, and no other does.
  claim every one in candidates {
    any records in result { records.id == id_of(boots, pid, one) }
  }

  claim every i in 0..result.size, j in 0..i { result[i].id != result[j].id }
  claim every records in result {
    candidates.has(records.first) and records.id == id_of(boots, pid, records.first)
  }

  var found = List<Records>()
  for one in candidates {
    id = id_of(boots, pid, one)
    match found.find_where(records => records.id == id) {
      some(at) => found[at].others.push(one)
      none => found.push(Records { id, first: one })
    }
  }

  found
}

pub spec fn is_recorded(boots: [Boot], pid: Pid, one: Candidate) -> Bool {
  one.boot < boots.size and one.index < boots[one.boot].lifetimes_of(pid).size
}

spec fn fits(boots: [Boot], pid: Pid, windows: [Window], one: Candidate) -> Bool {
  is_recorded(boots, pid, one) and any window in windows {
    window.boot == one.boot
      and boots[one.boot].lifetimes_of(pid)[one.index].possible().overlaps(window.uptime)
  }
}

spec fn is_alone_in(boots: [Boot], pid: Pid, window: Window, one: Candidate) -> Bool {
  is_recorded(boots, pid, one)
    and window.boot == one.boot
    and boots[one.boot].lifetimes_of(pid)[one.index].alone.covers(window.uptime)
}
