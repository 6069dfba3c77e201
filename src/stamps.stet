// What a timestamp says, however it was written.
import time
import ./spans { Span }

// `named` is an abbreviation such as CET, which can mean different things in different places.
// `place` is a name in the tz database, such as Europe/Berlin.
pub type Zone = unstated | seconds_east(Int) | named(Text) | place(Text)

// `time` is in milliseconds since midnight, and has all that the timestamp's last digit leaves
// open.
pub data Dated { year: Int?, month: Int, day: Int, time: Span, zone: Zone = :unstated }

// It's `unclear` if it could be read in more than one way. It's `impossible` if it has a time that
// no day has, like 25:00. Whether a date exists is up to the calendar.
pub type Stamp = dated(Dated) | since_1970(Span) | unclear | impossible

// A date and time as they're written, which may not exist.
pub data Parts { year: Int?, month: Int, day: Int, time: ClockTime, zone: Zone = :unstated }

// `fraction` is in milliseconds since the second began.
pub data ClockTime { hour: Int, minute: Int, second: Int? = none, fraction: Span = whole_second }

pub const whole_second = Span { from: 0, to: 999 }

pub fn Parts.stamp(take self) -> Stamp {
  span = @time.span() else return :impossible
  :dated(Dated { year: @year, month: @month, day: @day, time: span, zone: @zone })
}

fn ClockTime.span(self) -> Span? {
  start = (try time.TimeOfDay.of(@hour, @minute, @second else 0)).ms_since_midnight()
  open = if @second is none { Span { from: 0, to: 59_999 } } else { @fraction }
  open.shifted(start)
}

// Returns the milliseconds of a second that the digits of its fraction leave open.
pub fn fraction_of(written: [u8]) -> Span {
  var from = 0, width = 1000
  for digit in written.first_items(3) {
    width /= 10
    from += Int(digit - '0') * width
  }

  Span { from, to: from + width - 1 }
}
