// What the verdict on a line has to do with the process that really had the number. This starts
// from what recording.stet proves of each boot. The program never calls it.
import /src/boots { Boot }
import /src/counter { Pid }
import /src/spans { Span }
import /src/timeline { Timeline, is_before_2020 }
import /src/truth { Holder }
import /src/verdicts { Candidate, Verdict, judge }

// `who` had its number at this uptime of this boot, when the clock had this offset.
pub data Event { boot: Size, who: Holder, uptime: Int, offset: Int }

// Whether a line about that could have this number and one of these times. A boot whose clock was
// never set is taken to have written no line from 2020 or later.
pub spec fn Event.fits(self, boots: [Boot], pid: Pid, wall_spans: [Span]) -> Bool {
  boots.get(@boot) is some(boot)
    and boot.lifetimes_agree_with(@who)
    and boot.may_show(@uptime, @offset)
    and @uptime <= boot.watched.to
    and @who.pid == pid
    and @who.held.has(@uptime)
    and any wall_span in wall_spans {
      wall_span.from <= @uptime + @offset <= wall_span.to
        and (is_before_2020(wall_span) or boot.has_set_clock())
    }
}

pub fn verdict_on(boots: [Boot], pid: Pid, wall_spans: [Span], event: ProofOnly<Event>) -> Verdict {
  proved require event.fits(boots, pid, wall_spans)

  // The line is never given to another process, whether or not its own was recorded.
  claim if result.identity() is some(only) {
    only.boot == event.boot
      and boots[only.boot].lifetimes_of(pid)[only.index].started == event.who.started
  }

  // If it was, it's a candidate.
  claim every index, lifetime in boots[event.boot].lifetimes_of(pid) {
    if lifetime.started == event.who.started {
      result.candidates.has(Candidate { boot: event.boot, index })
    }
  }

  timeline = Timeline.of(boots)
  prove any wall_span in wall_spans, stretch in timeline.view(wall_span).stretches {
    stretch.boot == event.boot and stretch.shows(wall_span, event.uptime, event.offset)
  }

  judge(boots, timeline, pid, wall_spans)
}

// A line from 2020 or later never names a process from a boot whose clock was never set.
pub fn verdict_since_2020(boots: [Boot], pid: Pid, wall_spans: [Span]) -> Verdict {
  proved require every wall_span in wall_spans { not is_before_2020(wall_span) }
  claim every one in result.candidates { boots[one.boot].has_set_clock() }

  judge(boots, Timeline.of(boots), pid, wall_spans)
}
