// Works out which wall times a timestamp may stand for.
import time
import tzdata
import zone
import ./span_index { SpanIndex }
import ./spans { Span, earliest_set_time }
import ./stamps { Dated, Stamp }

// What to go by where a timestamp leaves something out. If it has no year and none is given, it
// may be from any year since 2020 that puts it within `period`, or else it's from the last such
// year before that. It may also be from one of the `earlier` times, which the clock showed while it
// was behind or unset.
pub data Calendar {
  local: zone.Zone,
  year: time.Year?,
  period: Span,
  earlier: Sampled = Sampled.of([]),
}

// Some stretches of wall time, and the years that they may be in.
pub type Sampled { times: SpanIndex, years: List<Int> }

pub fn Sampled.of(take times: List<Span>) -> Sampled {
  var years = Set<Int>()
  for span in times {
    // A stamp's zone may be in another year than UTC is.
    for year in year_of(span.from) - 1..=year_of(span.to) + 1 { years.add(year) }
  }

  Sampled { times: SpanIndex.of(times), years: years.keys() }
}

// Leap years can be this far apart.
const longest_leap_gap = 8

// Returns nothing if the stamp is unclear, there's no such time, or its zone isn't the local one.
pub fn Calendar.spans(self, stamp: Stamp) -> List<Span> {
  match stamp {
    :unclear | :impossible => []
    :since_1970(span) => [span]
    :dated(dated) => match dated.year else @year {
      some(year) => @spans_in(year, dated)
      none => @with_earlier_years(@spans_in_likely_years(dated), dated)
    }
  }
}

fn Calendar.spans_in_likely_years(self, dated: Dated) -> List<Span> {
  var found = List<Span>()
  for year in reverse year_of(@period.from) - longest_leap_gap..=year_of(@period.to) + 1 {
    spans = @spans_in(year, dated)
    if spans.all(span => span.from > @period.to) { continue }
    if spans.all(span => span.to < earliest_set_time) { break }
    if spans.all(span => span.to < @period.from) {
      return if found.is_empty() { spans } else { found }
    }

    found.extend(spans)
  }

  found
}

fn Calendar.with_earlier_years(self, take found: List<Span>, dated: Dated) -> List<Span> {
  for year in @earlier.years {
    for span in @spans_in(year, dated) {
      if not @earlier.times.overlapping(span).is_empty() { found.push_unique(span) }
    }
  }

  found
}

fn year_of(wall: Int) -> Int { time.date(Moment.from_ms(wall)).year }

fn Calendar.spans_in(self, year: Int, dated: Dated) -> List<Span> {
  date = time.Date.of(year, dated.month, dated.day) else return []
  clock = time.TimeOfDay.from_ms_since_midnight(dated.time.from)
  starts: List<Int> = match dated.zone {
    :seconds_east(seconds) => [date.at(clock).ms() - seconds * 1000]
    :unstated => moments(@local, date, clock).map(moment => moment.ms())
    :place(name) => {
      stated = tzdata.load(name) else panic("a stamp only has a place that's in the database")
      moments(stated, date, clock).map(moment => moment.ms())
    }
    :named(name) => moments(@local, date, clock).filter_map(moment => {
      if @local.offset_at(moment).name == name { moment.ms() } else { none }
    })
  }

  starts.map(from => Span { from, to: from + dated.time.to - dated.time.from })
}

// A local time comes twice when summer time ends, and not at all when it begins.
fn moments(local: zone.Zone, date: time.Date, clock: time.TimeOfDay) -> List<Moment> {
  match local.to_moment(zone.LocalTime { date, time: clock }) {
    :unique(moment) => [moment]
    :ambiguous(earlier, later) => [earlier, later]
    :skipped(_, _) => []
  }
}
