// Stretches of time, in whole milliseconds.
//
// There are two clocks. *Uptime* counts from the boot and never jumps. *Wall time* counts from
// 1970, and can be set. The *offset* is wall time less uptime, so it changes when the wall clock
// steps.
import json { Json }

// The kernel keeps both clocks as 64-bit nanoseconds, so neither gets this far.
const clock_range = 10_000_000_000_000

pub type Millis = Int where -clock_range <= it <= clock_range

// Later than any time that a clock or a log can show.
pub const end_of_time = 1 << 60

// The start of 2020. A clock that shows an earlier time is *unset*.
pub const earliest_set_time = 1_577_836_800_000

// Both ends are included. It's empty if `from` is above `to`.
pub data Span { from: Int, to: Int }

Span is Json

pub fn Span.has(self, time: Int) -> Bool { @from <= time <= @to }

pub fn Span.is_empty(self) -> Bool { @from > @to }

pub fn Span.common(self, other: Span) -> Span {
  claim every time: Int { result.has(time) == (@has(time) and other.has(time)) }

  Span { from: max(@from, other.from), to: min(@to, other.to) }
}

pub fn Span.overlaps(self, other: Span) -> Bool { not @common(other).is_empty() }

pub fn Span.covers(self, other: Span) -> Bool { @from <= other.from and other.to <= @to }

pub fn Span.widened(self, by: Int) -> Span { Span { from: @from - by, to: @to + by } }

pub fn Span.shifted(self, by: Int) -> Span { Span { from: @from + by, to: @to + by } }

// Returns whether this could have come from reading a clock.
pub fn Span.is_reading(self) -> Bool { -clock_range <= @from <= @to <= clock_range }
