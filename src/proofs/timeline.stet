part of timeline

pub spec fn Timeline.is_of(self, boots: [Boot]) -> Bool {
  (every stretch in @before_2020.stretches { stretch.boot < boots.size })
    and every stretch in @since_2020.stretches { stretch.boot < boots.size }
}

// Whether they're in the history's order, and none is before its boot's first setting says it
// began.
spec fn are_starts(starts: [Start], boots: [Boot]) -> Bool {
  (every start in starts {
    start.boot < boots.size and start.latest >= earliest_start(boots[start.boot])
  }) and every at in 1..starts.size { starts[at - 1].boot < starts[at].boot }
}

spec fn earliest_start(boot: Boot) -> Int { boot.eras[0].uptime.from + boot.eras[0].offset.from }

pub spec fn View.has_boot(self, boot: Int) -> Bool {
  any stretch in @stretches { stretch.boot == boot }
}

pub spec fn View.is_unwatched(self, time: Int) -> Bool {
  any span in @unwatched.spans { span.has(time) }
}

spec fn Stretch.is_within(self, wall: Span) -> Bool {
  wall.from <= @uptime.from + @offset.from and @uptime.to + @offset.to <= wall.to
}

// The latest that the clock may have shown at a boot's first sample, and the earliest at its last.
spec fn first_sampled(boot: Boot) -> Int { boot.watched.from + boot.eras[0].offset.to }

spec fn last_sampled(boot: Boot) -> Int {
  boot.watched.to + boot.eras[boot.eras.size - 1].offset.from
}

// Whether the time is in the gap before this boot's first sample, or in the one after its last.
spec fn is_beside(boots: [Boot], starts: [Start], at: Int, time: Int) -> Bool {
  start = starts.get(at) else return false
  boot = boots.get(start.boot) else return false
  is_before = time <= first_sampled(boot) and (at == 0 or time >= earliest_start(boot))
  is_over = any later in starts[at + 1..] { last_sampled(boot) <= later.latest < time }
  is_before
    or (last_sampled(boot) <= time and not is_over)
    or (last_sampled(boot) <= time and starts.get(at + 1) is some(next) and time <= next.latest)
}
