// Finds every boot and uptime at which the wall clock may have shown a given time.
import ./boots { Boot, Era }
import ./span_index { SpanIndex }
import ./spans { Span, earliest_set_time, end_of_time }

part proofs/timeline

// An era of the boot that has this place in the history.
pub data Stretch { boot: Size, uptime: Span, offset: Span }

// Some uptimes of one boot, at which a line may have been written.
pub data Window { boot: Size, uptime: Span }

// A boot whose clock was never set may have run at any time. It's taken to have written no line
// from 2020 or later, so those lines get a view of the history that leaves it out.
pub type Timeline { pub readonly before_2020: View, pub readonly since_2020: View }

pub fn Timeline.of(boots: [Boot]) -> Timeline {
  claim result.is_of(boots)
  claim result.before_2020 == View.of(boots, all_starts(boots))
  claim result.since_2020 == View.of(boots, set_starts(boots))

  // A boot whose clock was never set has no part in the later view.
  claim every stretch in result.since_2020.stretches { boots[stretch.boot].has_set_clock() }

  Timeline {
    before_2020: View.of(boots, all_starts(boots)),
    since_2020: View.of(boots, set_starts(boots)),
  }
}

// This goes by the span's middle, which slack doesn't move.
pub fn is_before_2020(wall_span: Span) -> Bool {
  wall_span.from + wall_span.to < 2 * earliest_set_time
}

pub fn Timeline.view(self, wall_span: Span) -> read View {
  if is_before_2020(wall_span) { @before_2020 } else { @since_2020 }
}

// A boot's place in the history, and the wall time by which it had begun.
data Start { boot: Size, latest: Int }

fn all_starts(boots: [Boot]) -> List<Start> {
  claim are_starts(result, boots)
  claim result.size == boots.size and every at, start in result { start.boot == at }

  List.filled_by(boots.size, at => Start { boot: at, latest: start_by_last_setting(boots[at]) })
}

fn set_starts(boots: [Boot]) -> List<Start> {
  claim are_starts(result, boots)
  claim every at, boot in boots {
    boot.has_set_clock() == any start in result { start.boot == at }
  }

  var starts = List<Start>()
  for at, boot in boots {
    if not boot.has_set_clock() { continue }
    ended = starts.last().map(before => last_seen(boots[before.boot]))
    starts.push(Start {
      boot: at,
      latest: settled_start(boot, ended) else start_by_last_setting(boot),
    })
  }

  starts
}

// Once the clock has settled on a time that can be right, a step is a pause and not a correction.
// `ended` is the time of the last sample of the boot before.
fn settled_start(boot: Boot, ended: Int?) -> Int? {
  start = start_by(boot, try boot.settled)
  if start < earliest_set_time or (ended is some(time) and start <= time) { none } else { start }
}

fn start_by_last_setting(boot: Boot) -> Int { start_by(boot, last_era(boot).offset) }

// Clocks are often wrong at first, but the boot before may have been just as wrong, so this goes by
// the later of the first setting and the corrected one.
fn start_by(boot: Boot, corrected: Span) -> Int {
  boot.eras[0].uptime.from + max(boot.eras[0].offset.to, corrected.to)
}

fn last_seen(boot: Boot) -> Int { boot.watched.to + last_era(boot).offset.from }

pub type View {
  pub readonly stretches: List<Stretch>,
  shown: SpanIndex,  // the wall times of each stretch

  // The wall times of what came before a boot's first sample or after its last. Nobody read the
  // clock then, and there may have been whole boots that weren't recorded.
  pub readonly unwatched: SpanIndex,
}
  claim @shown.spans.size == @stretches.size
    and every at, stretch in @stretches { stretch.is_within(@shown.spans[at]) }

// Only the boots in `starts` count.
fn View.of(boots: [Boot], starts: [Start]) -> View {
  proved require are_starts(starts, boots)
  claim every stretch in result.stretches {
    any start in starts { start.boot == stretch.boot }
  }

  // No clock setting is left out, up to its boot's last sample.
  claim every start in starts, uptime: Int, offset: Int {
    if boots[start.boot].may_show(uptime, offset) and uptime <= boots[start.boot].watched.to {
      any stretch in result.stretches {
        stretch.boot == start.boot and stretch.uptime.has(uptime) and stretch.offset.has(offset)
      }
    }
  }

  // All from one boot's last sample to the next one's first is unwatched, whatever the clock did
  // later. So is all before the first boot's, and all after the last one's.
  claim every at in 0..=starts.size, time in -end_of_time..=end_of_time {
    if (at == 0 or last_sampled(boots[starts[at - 1].boot]) <= time)
        and (at == starts.size or time <= first_sampled(boots[starts[at].boot])) {
      result.is_unwatched(time)
    }
  }

  // A boot may have run on after its last sample, until one that began later than that.
  claim every at, start in starts {
    every time in -end_of_time..=end_of_time {
      if last_sampled(boots[start.boot]) <= time and not result.is_unwatched(time) {
        any later in starts[at + 1..] { last_sampled(boots[start.boot]) <= later.latest < time }
      }
    }
  }

  beginning = starts.first()?.latest else end_of_time
  var unwatched: List<Span> = [Span { from: -end_of_time, to: beginning }]
  var stretches = List<Stretch>()

  for at, start in starts {
    invariant every done in 0..at, time in -end_of_time..=end_of_time {
      if is_beside(boots, starts, done, time) {
        any span in unwatched { span.has(time) }
      }
    }

    boot = boots[start.boot]
    earliest = boot.eras[0]
    unwatched.push(Span {
      from: earliest.uptime.from + earliest.offset.from,
      to: boot.watched.from + earliest.offset.to,
    })

    // A boot was over when the next began. But if the clock went back in between, that doesn't say
    // how long it went on after its last sample.
    ended = last_seen(boot)
    over_by = starts[at + 1..].first_where(later => later.latest >= ended)?.latest else end_of_time
    unwatched.push(Span { from: ended, to: over_by })

    offset = last_era(boot).offset
    for era in boot.eras {
      uptime = Span { from: era.uptime.from, to: min(era.uptime.to, over_by - offset.from) }
      stretches.push(Stretch { boot: start.boot, uptime, offset: era.offset })
    }
  }

  shown = SpanIndex.of(stretches.map(stretch => stretch.wall_times()))
  View { stretches, shown, unwatched: SpanIndex.of(unwatched) }
}

fn last_era(boot: Boot) -> Era { boot.eras[boot.eras.size - 1] }

fn Stretch.wall_times(self) -> Span {
  Span { from: @uptime.from + @offset.from, to: @uptime.to + @offset.to }
}

pub fn Stretch.window(self, wall_span: Span) -> Window {
  // No instant at which the clock may have shown a time in the span is left out.
  claim result.boot == @boot
  claim every uptime: Int, offset: Int {
    if @shows(wall_span, uptime, offset) { result.uptime.has(uptime) }
  }

  uptimes = Span { from: wall_span.from - @offset.to, to: wall_span.to - @offset.from }
  Window { boot: @boot, uptime: uptimes.common(@uptime) }
}

// Whether this stretch has that uptime and offset, and the clock then showed a time in the span.
pub spec fn Stretch.shows(self, wall_span: Span, uptime: Int, offset: Int) -> Bool {
  @uptime.from <= uptime <= @uptime.to
    and @offset.from <= offset <= @offset.to
    and wall_span.from <= uptime + offset <= wall_span.to
}

// `wall_spans` have the times that a line's timestamp may stand for.
pub fn Timeline.windows(self, wall_spans: [Span]) -> List<Window> {
  claim every window in result { not window.uptime.is_empty() }
  claim every window in result {
    any wall_span in wall_spans { @view(wall_span).has_boot(window.boot) }
  }

  claim every wall_span in wall_spans, stretch in @view(wall_span).stretches {
    every uptime: Int, offset: Int {
      if stretch.shows(wall_span, uptime, offset) {
        any window in result { window.boot == stretch.boot and window.uptime.has(uptime) }
      }
    }
  }

  var found = List<Window>()
  for wall_span in wall_spans { @view(wall_span).add_windows(wall_span, edit found) }
  found
}

fn View.add_windows(self, wall_span: Span, edit found: List<Window>) {
  claim every window in found {
    (old found).has(window) or (not window.uptime.is_empty() and @has_boot(window.boot))
  }

  claim every window in old found { found.has(window) }
  claim every stretch in @stretches, uptime: Int, offset: Int {
    if stretch.shows(wall_span, uptime, offset) {
      any window in found { window.boot == stretch.boot and window.uptime.has(uptime) }
    }
  }

  near = @stretches_near(wall_span)
  for done, stretch in near {
    invariant every earlier in near[..done], uptime: Int, offset: Int {
      if earlier.shows(wall_span, uptime, offset) {
        any window in found { window.boot == earlier.boot and window.uptime.has(uptime) }
      }
    }

    window = stretch.window(wall_span)
    if not window.uptime.is_empty() { found.push(window) }
  }
}

fn View.stretches_near(self, wall_span: Span) -> List<Stretch> {
  claim every stretch in result { @has_boot(stretch.boot) }
  claim every stretch in @stretches, uptime: Int, offset: Int {
    if stretch.shows(wall_span, uptime, offset) { result.has(stretch) }
  }

  @shown.overlapping(wall_span).map(at => @stretches[at])
}

pub fn Timeline.is_watched(self, wall_spans: [Span]) -> Bool {
  wall_spans.all(wall_span => @view(wall_span).unwatched.overlapping(wall_span).is_empty())
}

// The wall times from the first sample until now, or until the latest that a sampled clock showed.
// Boots whose clock was never set don't count.
pub fn period(boots: [Boot], now: Int) -> Span {
  var found = Span { from: now, to: now }
  for boot in boots {
    if not boot.has_set_clock() { continue }
    found.from = min(found.from, boot.watched.from + last_era(boot).offset.from)
    for era in boot.eras {
      found.to = max(found.to, min(era.uptime.to, boot.watched.to) + era.offset.to)
    }
  }

  found
}

// The stretches of sampled wall time that begin before `time`, as when a boot starts in 1970. Many
// boots may do that, so those that overlap are joined.
pub fn sampled_before(boots: [Boot], time: Int) -> List<Span> {
  shown = boots.flat_map(boot => {
    latest = if boot.has_set_clock() { end_of_time } else { earliest_set_time - 1 }
    boot.eras.map(era => {
      uptimes = era.uptime.common(boot.watched)
      Span { from: uptimes.from + era.offset.from, to: min(uptimes.to + era.offset.to, latest) }
    })
  })

  var found = List<Span>()
  for span in shown.filter(one => one.from < time).sorted_by(one => one.from) {
    if edit found.last() is some(last) and span.from <= last.to {
      last.to = max(last.to, span.to)
    } else {
      found.push(span)
    }
  }

  found
}
