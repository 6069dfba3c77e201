import ./fixtures { ms }
import ./line_stamps

fn size_of(field: TimeField, text: Str) -> Size? {
  var written = WrittenTime.new()
  written.read(field, "at {text}", 3)
}

test size_of {
  :stamp, "1799323200 a"                => 10
  :sought_stamp, "1799323200 a"         => none
  :sought_stamp, "Jan 7 12:00 a"        => 11
  :seconds, "12.3456.7"                 => 7
  :seconds, "12. a"                     => 2
  :seconds, "12,345"                    => 2
  :seconds, ".5"                        => none
  :milliseconds, "12.5"                 => 2
  :microseconds, "-1"                   => none
  :year, "202701"                       => 4
  :year, "+202"                         => none
  :year, "27"                           => none
  :month_name, "January"                => 3
  :month_name, "jan"                    => none
  :day, "123"                           => 2
  :day, "1:"                            => 1
  :day, " 1"                            => none
  :fraction, "1234567890123456789012 a" => 22
  :fraction, ""                         => none
  :zone, "Zulu"                         => 1
  :zone, "-05001"                       => 5
  :zone, "+01:00"                       => 6
  :zone, "+03: a"                       => 3
  :zone, "+030"                         => none
  :zone, "+3"                           => none
  :zone, "UTC"                          => none
}

// Each field reads one word of the text.
fn stamp_of(fields: [TimeField], text: Str) -> Stamp {
  var written = WrittenTime.new()
  for at, word in text.words().list() { expect written.read(fields[at], word, 0) == word.size }
  written.stamp()
}

const parts: List<TimeField> = [:month, :day, :hour, :minute, :second, :fraction, :year, :zone]

test "parts give what a timestamp of the same precision does" {
  (words, same) = each(
    ("1 7 9 05", "Jan 7 09:05"),
    ("12 31 23 59 59", "Dec 31 23:59:59"),
    ("1 7 9 5 1 25", "Jan 7 09:05:01.25"),
    ("1 7 9 5 1 000999 2027", "2027-01-07 09:05:01.000"),
    ("1 7 9 5 1 5 2027 Z", "2027-01-07T09:05:01.5Z"),
    ("1 7 9 5 1 5 2027 -0330", "2027-01-07T09:05:01.5-03:30"),
  )

  expect line_stamps.find(same) == stamp_of(parts, words)
}

test "a time of day or an offset that doesn't exist is read, and is impossible" {
  words = each("24 0", "0 60", "0 0 60", "0 0 0 0 2027 +2400", "0 0 0 0 2027 -00:60")
  expect stamp_of(parts, "1 7 {words}") == :impossible
}

test "a count since 1970 is a time up to the end of the year 9999" {
  (field, nines, zeros) = each(
    (TimeField.seconds, ".9999", ""),
    (TimeField.milliseconds, "999", "000"),
    (TimeField.microseconds, "999999", "000000"),
  )

  last = ms("9999-12-31T23:59:59.999Z")
  expect stamp_of([field], "{"0".repeat(each(0, 30))}253402300799{nines}")
    == :since_1970(Span { from: last, to: last })
  expect stamp_of([field], "253402300800{zeros}") == :impossible
  expect stamp_of([field], "9".repeat(each(18, 19, 30))) == :impossible
}
