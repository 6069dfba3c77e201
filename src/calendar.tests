import tzdata
import ./fixtures { berlin, ms }
import ./line_stamps

// Reads a line in Berlin, with a history that began in December 2026.
fn starts(line: Str, now: Str = "2027-01-07T12:00:00Z", year: time.Year? = none) -> List<Text> {
  calendar = Calendar {
    local: berlin(),
    year,
    period: Span { from: ms("2026-12-01T00:00:00Z"), to: ms(now) },
  }

  spans = calendar.spans(line_stamps.find(line) else panic("no stamp in {line}"))
  expect spans.all(span => span.to == span.from + 999)
  spans.map(span => time.format(Moment.from_ms(span.from)))
}

test "a stamp is in its own zone, or else in the local one" {
  expect starts("2027-01-07T12:00:00-05:00") == ["2027-01-07T17:00:00.000Z"]
  expect starts("2027-01-07 12:00:00") == ["2027-01-07T11:00:00.000Z"]
  expect starts("1799323200") == ["2027-01-07T12:00:00.000Z"]
}

test "the hour that's repeated when summer time ends is both, unless the stamp says which" {
  expect starts("2026-10-25 02:30:00") == ["2026-10-25T00:30:00.000Z", "2026-10-25T01:30:00.000Z"]
  expect starts("2026-10-25 02:30:00 CET") == ["2026-10-25T01:30:00.000Z"]
}

test "a time that doesn't exist here isn't guessed at" {
  line =
    each("2026-03-29 02:30:00", "2027-02-29 12:00:00", "Jan 32 12:00:00", "2027-01-07 12:00:00 EST")
  expect starts(line).is_empty()
}

test "a stamp with no year is from the time since the history began" {
  expect starts("Dec 31 12:00:00") == ["2026-12-31T11:00:00.000Z"]
  expect starts("Jan  1 00:30:00") == ["2026-12-31T23:30:00.000Z"]
  expect starts("Dec 31 12:00:00", now: "2028-01-07T12:00:00Z")
    == ["2027-12-31T11:00:00.000Z", "2026-12-31T11:00:00.000Z"]
}

test "a stamp with no year may be from a year that has begun here and not yet in UTC" {
  expect starts("Jan  1 00:30:00", now: "2026-12-31T23:45:00Z") == ["2026-12-31T23:30:00.000Z"]
}

test "a stamp with no year may be from the very second in which the history began" {
  calendar = Calendar {
    local: zone.Zone.new_utc(),
    year: none,
    period: Span { from: ms("2026-12-01T00:00:00.500Z"), to: ms("2027-12-01T00:00:00.500Z") },
  }

  spans = calendar.spans(line_stamps.find("Dec  1 00:00:00") else panic("no stamp"))
  expect spans.map(span => span.from) == [ms("2027-12-01T00:00:00Z"), ms("2026-12-01T00:00:00Z")]
}

test "a stamp with no year that isn't in that time is from before it" {
  expect starts("Nov 30 12:00:00") == ["2026-11-30T11:00:00.000Z"]
  expect starts("Feb 29 12:00:00") == ["2024-02-29T11:00:00.000Z"]
}

test "a year that's given is only for stamps that have none" {
  expect starts("Dec 31 12:00:00", year: 2020) == ["2020-12-31T11:00:00.000Z"]
  expect starts("2027-01-07 12:00:00", year: 2020) == ["2027-01-07T11:00:00.000Z"]
}

test "the first and last years can be read" {
  expect starts("9999-12-31 23:59:59").size == 1 and starts("0000-01-02 00:00:00").size == 1
}

// Ways to write a time with its year, where ZONE stands for the zone.
table Form      | pattern: Str {
  iso           | "%Y-%m-%d %H:%M:%S ZONE"
  twelve_hours  | "%Y-%m-%d %I:%M:%S %p ZONE"
  small_letters | "%Y-%m-%dt%I:%M:%S %P ZONE"
  narrow_space  | "%Y/%m/%d %I:%M:%S\u{202f}%p ZONE"
  php           | "[%d-%b-%Y %H:%M:%S ZONE]"
  date          | "%a %b %e %H:%M:%S ZONE %Y"
  git           | "%a %b %e %H:%M:%S %Y ZONE"
  year_first    | "%Y %b %e %H:%M:%S ZONE"
}

// A zone, and a way to write it.
table Written    | place: Str                   | pattern: Str {
  offset         | "America/New_York"           | "%z"
  with_colon     | "Asia/Kolkata"               | "%:z"
  after_gmt      | "Asia/Tokyo"                 | "GMT%z"
  utc            | "UTC"                        | "UTC"
  small_utc      | "UTC"                        | "utc"
  small_z        | "UTC"                        | "z"
  in_parentheses | "UTC"                        | "(UTC)"
  in_brackets    | "UTC"                        | "[UTC]"
  local_name     | "Europe/Berlin"              | "%Z"
  city           | "America/New_York"           | "America/New_York"
  province       | "America/Argentina/La_Rioja" | "America/Argentina/La_Rioja"
  etc            | "Etc/GMT+5"                  | "Etc/GMT+5"
}

// Writes a line at some second in 2007 to 2075, and returns it with that second.
fn written_at(seconds: u32, place: Str, pattern: Str) -> (Text, Text) {
  moment = Moment.from_seconds(1_170_000_000 + Int(seconds) / 2)
  writer = tzdata.load(place) else panic("not a zone")
  ("{writer.format(pattern, moment)} a[7]: x", time.format(moment))
}

test "a line that states its year and zone is dated to the second that it was written" (
  seconds: u32,
) {
  for form in Form.all {
    for written in Written.all {
      pattern = form.pattern.replace("ZONE", written.pattern)
      (line, truth) = written_at(seconds, written.place, pattern)
      found = starts(line)

      // A place's name doesn't say which of the two hours is meant when summer time ends.
      expect found == [truth]
        or (written is :city | :province and found.size == 2 and found.has(truth))
    }
  }
}

test "a half of the day may be written with full stops" (seconds: u32) {
  (line, truth) = written_at(seconds, "UTC", "%Y-%m-%d %I:%M:%S %P UTC")
  expect starts(line.replace("am", "a.m.").replace("pm", "p.m.")) == [truth]
}

test "a line whose year or zone can't be made out is given no time" (seconds: u32) {
  pattern = each("%d %b %y %H:%M", "%d-%b-%y %H:%M:%S", "%a %b %d %H:%M:%S BRT %Y", "%F %T ChST")
  (line, _) = written_at(seconds, "UTC", pattern)
  expect line_stamps.find(line) is none or starts(line).is_empty()
}
