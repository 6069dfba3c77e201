fn ms(text: Str) -> Int { (time.parse(text) else panic("not a time: {text}")).ms() }

// Reads a line in Berlin, with a history that began in December 2026.
fn starts(line: Str, now: Str = "2027-01-07T12:00:00Z", year: time.Year? = none) -> List<Text> {
  local = zone.parse_posix("CET-1CEST,M3.5.0,M10.5.0/3") else panic("not a zone")
  calendar = Calendar {
    local,
    year,
    period: Span { from: ms("2026-12-01T00:00:00Z"), to: ms(now) },
  }

  spans = calendar.spans(stamps.find(line) else panic("no stamp in {line}"))
  expect spans.all(span => span.to == span.from + 999)
  spans.map(span => time.format(Moment.from_ms(span.from)))
}

test "a stamp is in its own zone, or else in the local one" {
  expect starts("2027-01-07T12:00:00-05:00") == ["2027-01-07T17:00:00.000Z"]
  expect starts("2027-01-07 12:00:00") == ["2027-01-07T11:00:00.000Z"]
  expect starts("1799323200") == ["2027-01-07T12:00:00.000Z"]
}

test "the hour that's repeated when summer time ends is both, unless the stamp says which" {
  expect starts("2026-10-25 02:30:00") == ["2026-10-25T00:30:00.000Z", "2026-10-25T01:30:00.000Z"]
  expect starts("2026-10-25 02:30:00 CET") == ["2026-10-25T01:30:00.000Z"]
}

test "a time that doesn't exist here isn't guessed at" {
  line =
    each("2026-03-29 02:30:00", "2027-02-29 12:00:00", "Jan 32 12:00:00", "2027-01-07 12:00:00 EST")
  expect starts(line).is_empty()
}

test "a stamp with no year is from the time since the history began" {
  expect starts("Dec 31 12:00:00") == ["2026-12-31T11:00:00.000Z"]
  expect starts("Jan  1 00:30:00") == ["2026-12-31T23:30:00.000Z"]
  expect starts("Dec 31 12:00:00", now: "2028-01-07T12:00:00Z")
    == ["2027-12-31T11:00:00.000Z", "2026-12-31T11:00:00.000Z"]
}

test "a stamp with no year may be from a year that has begun here and not yet in UTC" {
  expect starts("Jan  1 00:30:00", now: "2026-12-31T23:45:00Z") == ["2026-12-31T23:30:00.000Z"]
}

test "a stamp with no year may be from the very second in which the history began" {
  calendar = Calendar {
    local: zone.Zone.new_utc(),
    year: none,
    period: Span { from: ms("2026-12-01T00:00:00.500Z"), to: ms("2027-12-01T00:00:00.500Z") },
  }

  spans = calendar.spans(stamps.find("Dec  1 00:00:00") else panic("no stamp"))
  expect spans.map(span => span.from) == [ms("2027-12-01T00:00:00Z"), ms("2026-12-01T00:00:00Z")]
}

test "a stamp with no year that isn't in that time is from before it" {
  expect starts("Nov 30 12:00:00") == ["2026-11-30T11:00:00.000Z"]
  expect starts("Feb 29 12:00:00") == ["2024-02-29T11:00:00.000Z"]
}

test "a year that's given is only for stamps that have none" {
  expect starts("Dec 31 12:00:00", year: 2020) == ["2020-12-31T11:00:00.000Z"]
  expect starts("2027-01-07 12:00:00", year: 2020) == ["2027-01-07T11:00:00.000Z"]
}

test "the first and last years can be read" {
  expect starts("9999-12-31 23:59:59").size == 1 and starts("0000-01-02 00:00:00").size == 1
}
