// Finds every boot and uptime at which the wall clock may have shown a given time.
import ./boots { Boot, Era }
import ./span_index { SpanIndex }
import ./spans { Span, earliest_set_time, end_of_time }

part proofs/timeline

// An era of the boot that has this place in the history.
pub data Stretch { boot: Size, uptime: Span, offset: Span }

// Some uptimes of one boot, at which a line may have been written.
pub data Window { boot: Size, uptime: Span }

pub type Timeline {
  pub readonly stretches: List<Stretch>,
  shown: SpanIndex,  // the wall times of each stretch

  // The wall times of what came before a boot's first sample or after its last. Nobody read the
  // clock then, and there may have been whole boots that weren't recorded.
  pub readonly unwatched: SpanIndex,
}
  claim @shown.spans.size == @stretches.size
    and every at, stretch in @stretches { stretch.is_within(@shown.spans[at]) }

pub fn Timeline.of(boots: [Boot]) -> Timeline {
  claim every stretch in result.stretches { stretch.boot < boots.size }

  // No clock setting is left out, up to its boot's last sample.
  claim every at, boot in boots {
    every uptime: Int, offset: Int {
      if boot.may_show(uptime, offset) and uptime <= boot.watched.to {
        any stretch in result.stretches {
          stretch.boot == at and stretch.uptime.has(uptime) and stretch.offset.has(offset)
        }
      }
    }
  }

  // All from one boot's last sample to the next one's first is unwatched, whatever the clock did
  // later. So is all before the first boot's, and all after the last one's.
  claim every at in 0..=boots.size, time in -end_of_time..=end_of_time {
    if (at == 0 or last_sampled(boots[at - 1]) <= time)
        and (at == boots.size or time <= first_sampled(boots[at])) {
      result.is_unwatched(time)
    }
  }

  // A boot may have run on after its last sample, until one that began later than that.
  claim every at in 0..boots.size, time in -end_of_time..=end_of_time {
    if last_sampled(boots[at]) <= time and not result.is_unwatched(time) {
      any later in at + 1..boots.size {
        last_sampled(boots[at]) <= latest_start(boots, later) < time
      }
    }
  }

  starts = List.filled_by(boots.size, at => latest_start(boots, at))
  beginning = starts.first() else end_of_time
  var unwatched: List<Span> = [Span { from: -end_of_time, to: beginning }]
  var stretches = List<Stretch>()

  for at, boot in boots {
    invariant every done in 0..at, time in -end_of_time..=end_of_time {
      if is_beside(boots, done, time) {
        any span in unwatched { span.has(time) }
      }
    }

    invariant unwatched.first() == Span { from: -end_of_time, to: beginning }

    earliest = boot.eras[0]
    unwatched.push(Span {
      from: earliest.uptime.from + earliest.offset.from,
      to: boot.watched.from + earliest.offset.to,
    })

    // A boot was over when the next began. But if the clock went back in between, that doesn't say
    // how long it went on after its last sample.
    offset = last_era(boot).offset
    last_seen = boot.watched.to + offset.from
    over_by = starts[at + 1..].first_where(start => start >= last_seen) else end_of_time
    unwatched.push(Span { from: last_seen, to: over_by })

    for era in boot.eras {
      uptime = Span { from: era.uptime.from, to: min(era.uptime.to, over_by - offset.from) }
      stretches.push(Stretch { boot: at, uptime, offset: era.offset })
    }
  }

  shown = SpanIndex.of(stretches.map(stretch => stretch.wall_times()))
  Timeline { stretches, shown, unwatched: SpanIndex.of(unwatched) }
}

fn last_era(boot: Boot) -> Era { boot.eras[boot.eras.size - 1] }

// The wall time by which a boot had begun. Clocks are often wrong at first, but the boot before may
// have been just as wrong, so this goes by the later of its first setting and its corrected one.
fn latest_start(boots: [Boot], at: Size) -> Int {
  boot = boots[at]

  // Once the clock has settled on a time that can be right, a step is a pause and not a correction.
  if boot.settled is some(offset) {
    start = start_by(boot, offset)
    is_in_order = at == 0 or start > boots[at - 1].watched.to + last_era(boots[at - 1]).offset.from
    if start >= earliest_set_time and is_in_order { return start }
  }

  start_by(boot, last_era(boot).offset)
}

fn start_by(boot: Boot, corrected: Span) -> Int {
  boot.eras[0].uptime.from + max(boot.eras[0].offset.to, corrected.to)
}

fn Stretch.wall_times(self) -> Span {
  Span { from: @uptime.from + @offset.from, to: @uptime.to + @offset.to }
}

pub fn Stretch.window(self, stamp: Span) -> Window {
  // No instant at which the clock may have shown the stamp is left out.
  claim result.boot == @boot
  claim every uptime: Int, offset: Int {
    if @shows(stamp, uptime, offset) { result.uptime.has(uptime) }
  }

  uptimes = Span { from: stamp.from - @offset.to, to: stamp.to - @offset.from }
  Window { boot: @boot, uptime: uptimes.common(@uptime) }
}

// Whether this stretch has that uptime and offset, and the clock then showed a time in the stamp.
pub spec fn Stretch.shows(self, stamp: Span, uptime: Int, offset: Int) -> Bool {
  @uptime.from <= uptime <= @uptime.to
    and @offset.from <= offset <= @offset.to
    and stamp.from <= uptime + offset <= stamp.to
}

// `stamps` are the wall times that a line's timestamp may stand for.
pub fn Timeline.windows(self, stamps: [Span]) -> List<Window> {
  claim every window in result { not window.uptime.is_empty() }
  claim every stamp in stamps, stretch in @stretches, uptime: Int, offset: Int {
    if stretch.shows(stamp, uptime, offset) {
      any window in result { window.boot == stretch.boot and window.uptime.has(uptime) }
    }
  }

  var found = List<Window>()
  for stamp in stamps { @add_windows(stamp, edit found) }
  found
}

fn Timeline.add_windows(self, stamp: Span, edit found: List<Window>) {
  claim every window in found { (old found).has(window) or not window.uptime.is_empty() }
  claim every window in old found { found.has(window) }
  claim every stretch in @stretches, uptime: Int, offset: Int {
    if stretch.shows(stamp, uptime, offset) {
      any window in found { window.boot == stretch.boot and window.uptime.has(uptime) }
    }
  }

  near = @stretches_near(stamp)
  for done, stretch in near {
    invariant every earlier in near[..done], uptime: Int, offset: Int {
      if earlier.shows(stamp, uptime, offset) {
        any window in found { window.boot == earlier.boot and window.uptime.has(uptime) }
      }
    }

    window = stretch.window(stamp)
    if not window.uptime.is_empty() { found.push(window) }
  }
}

fn Timeline.stretches_near(self, stamp: Span) -> List<Stretch> {
  claim every stretch in @stretches, uptime: Int, offset: Int {
    if stretch.shows(stamp, uptime, offset) { result.has(stretch) }
  }

  @shown.overlapping(stamp).map(at => @stretches[at])
}

pub fn Timeline.is_watched(self, stamps: [Span]) -> Bool {
  stamps.all(stamp => @unwatched.overlapping(stamp).is_empty())
}

// The wall times from the first sample until now, or until the latest that a sampled clock showed.
pub fn period(boots: [Boot], now: Int) -> Span {
  var found = Span { from: now, to: now }
  for boot in boots {
    found.from = min(found.from, boot.watched.from + last_era(boot).offset.from)
    for era in boot.eras {
      found.to = max(found.to, min(era.uptime.to, boot.watched.to) + era.offset.to)
    }
  }

  found
}

// The stretches of sampled wall time that begin before `time`, as when a boot starts in 1970. Many
// boots may do that, so those that overlap are joined.
pub fn sampled_before(boots: [Boot], time: Int) -> List<Span> {
  shown = boots.flat_map(boot => boot.eras.map(era => {
    uptimes = era.uptime.common(boot.watched)
    Span { from: uptimes.from + era.offset.from, to: uptimes.to + era.offset.to }
  }))

  var found = List<Span>()
  for span in shown.filter(one => one.from < time).sorted_by(one => one.from) {
    if edit found.last() is some(last) and span.from <= last.to {
      last.to = max(last.to, span.to)
    } else {
      found.push(span)
    }
  }

  found
}
