// What the verdict on a line has to do with the process that really had the number. This starts
// from what recording.stet proves of each boot. The program never calls it.
import /src/boots { Boot }
import /src/counter { Pid }
import /src/spans { Span }
import /src/timeline { Timeline, is_before_2020 }
import /src/truth { Holder }
import /src/verdicts { Candidate, Verdict, judge }

// `who` had its number at this uptime of this boot, when the clock had this offset.
pub data Event { boot: Size, who: Holder, uptime: Int, offset: Int }

// Whether a line about that could have this number and one of these times. A boot whose clock was
// never set is taken to have written no line from 2020 or later.
pub spec fn Event.fits(self, boots: [Boot], pid: Pid, stamps: [Span]) -> Bool {
  boots.get(@boot) is some(boot)
    and boot.lifetimes_agree_with(@who)
    and boot.may_show(@uptime, @offset)
    and @uptime <= boot.watched.to
    and @who.pid == pid
    and @who.held.has(@uptime)
    and any stamp in stamps {
      stamp.from <= @uptime + @offset <= stamp.to
        and (is_before_2020(stamp) or boot.has_set_clock())
    }
}

pub fn verdict_on(boots: [Boot], pid: Pid, stamps: [Span], event: ProofOnly<Event>) -> Verdict {
  proved require event.fits(boots, pid, stamps)

  // The line is never given to another process, whether or not its own was recorded.
  claim if result.identity() is some(only) {
    only.boot == event.boot
      and boots[only.boot].holders(pid)[only.holder].started == event.who.started
  }

  // If it was, it's a candidate.
  claim every holder, lifetime in boots[event.boot].holders(pid) {
    if lifetime.started == event.who.started {
      result.candidates.has(Candidate { boot: event.boot, holder })
    }
  }

  timeline = Timeline.of(boots)
  prove any stamp in stamps, stretch in timeline.view(stamp).stretches {
    stretch.boot == event.boot and stretch.shows(stamp, event.uptime, event.offset)
  }

  judge(boots, timeline, pid, stamps)
}

// A line from 2020 or later never names a process from a boot whose clock was never set.
pub fn verdict_since_2020(boots: [Boot], pid: Pid, stamps: [Span]) -> Verdict {
  proved require every stamp in stamps { not is_before_2020(stamp) }
  claim every one in result.candidates { boots[one.boot].has_set_clock() }

  judge(boots, Timeline.of(boots), pid, stamps)
}
