import time
import ./line_stamps { find }
import ./stamps { shown }

test shown {
  "2027-01-07T12:00:01Z a"                   => "2027-1-7 12:00:01.000 +1000 seconds_east(0)"
  "2027-01-07T12:00:01.123456+05:30 a"       => "2027-1-7 12:00:01.123 +1 seconds_east(19800)"
  "2027-01-07 12:00:01.5 -0800 a"            => "2027-1-7 12:00:01.500 +100 seconds_east(-28800)"
  "2027-01-07 12:00:01.25 +03 [7] LOG:"      => "2027-1-7 12:00:01.250 +10 seconds_east(10800)"
  "2027-01-07 12:00:01 GMT+2"                => "2027-1-7 12:00:01.000 +1000 seconds_east(7200)"
  "2027-01-07 12:00:01,123 - INFO"           => "2027-1-7 12:00:01.123 +1 unstated"
  "2027-01-07 12:00:01 CET [7]"              => `2027-1-7 12:00:01.000 +1000 named("CET")`
  "2027/01/07 12:00 ESTABLISHED"             => "2027-1-7 12:00:00.000 +60000 unstated"
  "2027-01-07 1:00:01 PM"                    => "2027-1-7 13:00:01.000 +1000 unstated"
  "2027-01-07 12:00:01 AM UTC"               => "2027-1-7 00:00:01.000 +1000 seconds_east(0)"
  `{"pid":7,"t":"2027-01-07T12:00:01Z"}`     => "2027-1-7 12:00:01.000 +1000 seconds_east(0)"
  "Jan  7 12:00:01 host sshd[7]: a"          => "0-1-7 12:00:01.000 +1000 unstated"
  "Jan  7 12:00:01 2026-node sshd[7]: a"     => "0-1-7 12:00:01.000 +1000 unstated"
  "Jan  7 12:00:01 4127 started"             => "0-1-7 12:00:01.000 +1000 unstated"
  "Jan  7 12:00:01 2026 sshd[7]: a"          => "2026-1-7 12:00:01.000 +1000 unstated"
  "<13>Dec 31 23:59:59.9 CET a"              => `0-12-31 23:59:59.900 +100 named("CET")`
  "[Thu Jan 07 12:00:01.123456 2027] a"      => "2027-1-7 12:00:01.123 +1 unstated"
  "Thu Jan  7 12:00:01 UTC 2027"             => "2027-1-7 12:00:01.000 +1000 seconds_east(0)"
  "::1 - - [07/Jan/2027:12:00:01 +0100]"     => "2027-1-7 12:00:01.000 +1000 seconds_east(3600)"
  "7:M 07 Jan 2027 12:00:01.123 * a"         => "2027-1-7 12:00:01.123 +1 unstated"
  "1799323200 a"                             => "1799323200000 +1000"
  "type=X msg=audit(1799323200.123:45):"     => "1799323200123 +1"
  "Jan  7 12:00:01 due 2030-01-01 00:00:00Z" => "0-1-7 12:00:01.000 +1000 unstated"
}

test "what only looks like a fraction or a zone isn't taken for one" {
  line = each(",4127,a", ",412,a", "-4127-a", " -1234 a", ". Done")
  expect shown("2027-01-07 12:00:01{line}") == "2027-1-7 12:00:01.000 +1000 unstated"
}

test "a time that's written to any precision is inside its stamp" (ms: u32, places: u8) {
  instant = 1_799_000_000_000 + Int(ms)
  text = time.format_ms(Moment.from_ms(instant)).first_bytes([16, 19, 21, 22, 23][Int(places) % 5])
  some(:dated(dated)) = find("{text}Z") else panic("no stamp in {text}")
  expect dated.time.has(instant % 86_400_000)
    and dated.day == time.date(Moment.from_ms(instant)).day
}

test "a timestamp at a given place is read whole, and no further" {
  written = each(
    "2027/01/07 12:00",
    "2027-01-07 12:00:01",
    "2027-01-07 12:00:01.250",
    "2027-01-07T12:00:01,5+01:00",
    "2027-01-07 1:00:01,123 PM CET",
    "2027-01-07 1:00:01 p.m.",
    "2027-01-07 12:00:01 -03",
    "2027 Jan  7 12:00:01",
    "Jan  7 12:00:01",
    "Thu Jan  7 12:00:01 CET 2027",
    "Thu, 07 Jan 2027 12:00:01 GMT",
    "07/Jan/2027:12:00:01 Europe/Berlin",
    "07 Jan 27 12:00",
    "1799323200",
  )

  after = each("", " a", ": a", ". Done", ", a", ",4127", ",412,a", " - 5")
  (stamp, size) = read_at("audit({written}{after}".bytes, 6) else panic("no stamp in {written}")
  expect find(written) == stamp and size == written.size
}

test "a fraction after a comma is a part of the timestamp at a given place" {
  expect read_at("2027-01-07 12:00:01,000 a", 0).map(found => found.1) == 23
}

test "at a given place, a time of day that doesn't exist is read whole" {
  written = each("2027-01-07 24:00", "2027-01-07T23:59:60.5Z", "Jan  7 1:61:00 PM CET 2027")
  expect read_at("{written} a", 0) == (Stamp.impossible, written.size)
}

test "a timestamp that begins later isn't at a given place" {
  expect read_at(each("", " 2027-01-07 12:00", "12027-01-07 12:00", "Thu a Jan 7 12:00"), 0) is none
}
