// What the tests of line_stamps, stamp_forms and suffixes share.
import ./line_stamps { find }
import ./stamp_forms { read_at }

// The stamp's date, its earliest time, how many milliseconds it covers, and its zone.
pub fn shown(line: Str) -> Text {
  match find(line) {
    none => "none"
    some(:unclear) => "unclear"
    some(:impossible) => "impossible"
    some(:since_1970(span)) => "{span.from} +{span.to - span.from + 1}"
    some(:dated(Dated { year, month, day, time: span, zone })) => {
      clock = time.format_ms(Moment.from_ms(span.from))[11..23]
      "{year else 0}-{month}-{day} {clock} +{span.to - span.from + 1} {zone}"
    }
  }
}

// What may stand before a time of day.
pub table DateForm | pattern: Str {
  iso              | "%Y-%m-%dT"
  slashed          | "%Y/%m/%d "
  apache           | "%d/%b/%Y:"
  syslog           | "%b %e "
  year_first       | "2027 %b %e "
}

// The stamp that `%t` reads at the line's start, which has to be the one that's found without it.
pub fn read_both_ways(line: Str) -> Stamp {
  (stamp, _) = read_at(line, 0) else panic("no stamp in {line}")
  expect find(line) == stamp
  stamp
}

pub fn in_zone(stamp: Stamp, stated: Zone) -> Stamp {
  :dated(dated) = stamp else panic("it has no date")
  :dated(Dated { ..dated, zone: stated })
}

pub type ZoneHours = Int where 0 <= it <= 14

pub data DrawnOffset { is_west: Bool, hours: ZoneHours, is_half: Bool }

pub fn DrawnOffset.zone(self) -> Zone {
  seconds = @hours * 3600 + if @is_half { 1800 } else { 0 }
  :seconds_east(if @is_west { -seconds } else { seconds })
}

pub fn DrawnOffset.spellings(self) -> List<Text> {
  hours = "{if @is_west { "-" } else { "+" }}{@hours.zero_pad(2)}"
  if @is_half { ["{hours}30", "{hours}:30"] } else { [hours, "{hours}00", "{hours}:00"] }
}
