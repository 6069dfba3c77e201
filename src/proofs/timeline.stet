part of timeline

pub spec fn Timeline.is_unwatched(self, time: Int) -> Bool {
  any span in @unwatched.spans { span.has(time) }
}

spec fn Stretch.is_within(self, wall: Span) -> Bool {
  wall.from <= @uptime.from + @offset.from and @uptime.to + @offset.to <= wall.to
}

// The latest that the clock may have shown at a boot's first sample, and the earliest at its last.
spec fn first_sampled(boot: Boot) -> Int { boot.watched.from + boot.eras[0].offset.to }

spec fn last_sampled(boot: Boot) -> Int {
  boot.watched.to + boot.eras[boot.eras.size - 1].offset.from
}

// Whether the time is in the gap before this boot's first sample, or in the one after its last.
spec fn is_beside(boots: [Boot], at: Int, time: Int) -> Bool {
  boot = boots.get(at) else return false
  earliest_start = boot.eras[0].uptime.from + boot.eras[0].offset.from
  is_before = time <= first_sampled(boot) and (at == 0 or time >= earliest_start)
  is_over = any later in at + 1..boots.size {
    last_sampled(boot) <= latest_start(boots, later) < time
  }

  is_before
    or (last_sampled(boot) <= time and not is_over)
    or (last_sampled(boot) <= time and at + 1 < boots.size and time <= latest_start(boots, at + 1))
}
