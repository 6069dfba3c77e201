import json
import zone
import ./stamps { DateForm, DrawnOffset, in_zone, read_both_ways, shown }

// Lines of text

test "a line with no whole date and time that exist has no timestamp" {
  expect shown(
    each(
      "",
      "2027-01-07",
      "12:00:01 a",
      "2027-01-07 24:00:00",
      "2027-01-07 12:00:61",
      "12027-01-07 12:00:00",
      "sent 1799323200 bytes",
      "[  763.680000] a",
    )
  ) == "none"
}

// Ways to write a time, of which only some can be read.
table AnyForm | pattern: Str {
  iso         | "%Y-%m-%dT%H:%M:%SZ"
  syslog      | "%b %e %H:%M:%S"
  glog        | "I%m%d %H:%M:%S.000000"
  american    | "%m/%d/%Y %H:%M:%S"
  german      | "[%d.%m.%Y %H:%M]"
  java        | "%b %d, %Y %l:%M:%S %p"
  packed      | "%Y%m%dT%H:%M:%S"
  no_date     | "time=%H:%M:%S"
}

test "a time in the message never changes a line's timestamp" (
  own: AnyForm,
  other: AnyForm,
  seconds: (u32, u32),
) {
  start = zone.format(own.pattern, Moment.from_seconds(seconds.0))
  quoted = zone.format(other.pattern, Moment.from_seconds(seconds.1))
  expect find("{start} web a[7]: due {quoted}") == find(start)
}

test "a name that begins with ten digits isn't a time" {
  expect shown("1234567890ab 2027-01-07 12:00:01") == shown("2027-01-07 12:00:01")
}

type TwoDigits = Int where 0 <= it < 100

test "whatever is joined to a time with seconds, and even if no day has it, no later date is used" (
  parts: [TwoDigits; 3],
) {
  own = parts.map(part => part.zero_pad(2)).join(":")
  labels = [
    "", "ERROR", "TRACE", "[main]", "4127", "01/07/2027", "07.01.2027", "2027-01-07", "10.0.0.5",
  ]
  for label in labels {
    for mark in [" ", ":", "::", ".", "-", "T"] {
      for after in ["", ":", "::", ":123", ".5", "::ERROR::", "::4127::a", "::DB:INFO"] {
        start = "{label}{mark}{own}{after}"
        expect find("{start} due 2027-01-05 03:30:00") == find(start)
      }
    }
  }
}

test "no later date is used after an unreadable time with no seconds" (seconds: u32) {
  own = zone.format(each("%H:%M", "24:%M"), Moment.from_seconds(seconds))
  label = each("", "ERROR:", "TRACE::", "01/07/2027:", "07.01.2027:", "20270107T")
  expect find("{label}{own}{each("", ":", "::ERROR::")} due 2027-01-05 03:30:00") is none
  expect find("2027-01-07 {each("25:00", "12:60")} due 2027-01-05 03:30:00") is none
}

test "an address or a place in a file doesn't hide the timestamp after it" {
  start = each(
    "10.0.0.11:22 ",
    "12:34:56::1 ",
    "2001:db8:1:12:34:56:7:8 ",
    "00:16:35:01:02:03 ",
    "app.log:12:",
  )
  expect shown("{start}07/Jan/2027:12:00:01") == "2027-1-7 12:00:01.000 +1000 unstated"
}

test "no address hides the timestamp after it, though its parts look like a time" (
  parts: [TwoDigits; 3],
) {
  (a, b, c) = (parts[0], parts[1], parts[2])
  three = parts.map(part => part.zero_pad(2)).join(":")
  addresses = [
    "10.0.0.{a}:{b}",
    "10.0.0.{a}:{b}:{c}",
    "::ffff:10.0.0.{a}:{b}",
    "web{a}:{b}",
    "2001:db8::{three}",
    "2001:db8:{three}::",
    "2001:470:{three}::1",
    "[2001:db8:{three}::1]:22",
    "fe80::{a}:{b}%eth0",
    "fe80::{three}.54321",
    "2001:470:{three}:{three}:54321",
    "{three}:{three}",
    "ff:ff:ff:{three}:{three}:0a:0b:0c:08:00",
    "0000:{three[..5]}.0",
    "main.c:{a}:{b}",
  ]

  for address in addresses {
    for (before, after) in [("", ""), ("from=", ","), ("addr:", ":"), ("(", ")")] {
      expect shown("{before}{address}{after} 2027-01-07 12:00") == shown("2027-01-07 12:00")
    }
  }
}

// Lines of JSON

// A message is made of dates, and of what could pass for the structure around it.
type Piece = date(AnyForm, u32) | mark(Mark)

table Mark  | text: Str {
  space     | " "
  quote     | `"`
  backslash | `\`
  opening   | `{[`
  closing   | `]}`
  comma     | ","
  time_name | "time"
  member    | `","ts":"`
}

fn message_of(pieces: [Piece]) -> Text {
  pieces
    .map(piece => match piece {
      :date(form, seconds) => zone.format(form.pattern, Moment.from_seconds(seconds))
      :mark(mark) => copy mark.text
    })
    .join("")
}

// Where a line of JSON may have a message.
table Field | pattern: Str {
  plain     | `"msg":TEXT`
  near_name | `"times" : TEXT`
  nested    | `"job":{"time":TEXT,"n":{}}`
  listed    | `"ts2":[1,"ts",TEXT,{"ts":TEXT}]`
  as_name   | `"by":{TEXT:null}`
}

fn members_of(fields: [(Field, List<Piece>)]) -> Text {
  fields
    .map(((field, pieces)) => {
      "{field.pattern.replace("TEXT", json.quote(message_of(pieces)))}, "
    })
    .join("")
}

test "a line of JSON has the time that its own member gives, whatever else it holds" (
  own: AnyForm,
  seconds: u32,
  before: List<(Field, List<Piece>)>,
  after: List<(Field, List<Piece>)>,
  kept: u8,
) {
  written = zone.format(own.pattern, Moment.from_seconds(seconds))
  name = each("time", "timestamp", "@timestamp", "ts")
  start = "\{\"pid\":7,{members_of(before)}\"{name}\":\"{written}\""
  rest = ",{members_of(after)}\"time\":\"2027-01-05T09:30:00Z\"}\n"
  expect find(start + rest) == find(written)
  expect find(start + rest.first_bytes(min(kept, rest.size))) == find(written)
}

test "a string in JSON is a timestamp in any form that's read" {
  written = each(
    "2027/01/07 12:00",
    "2027-01-07 1:00:01,123 PM +01:00",
    "2027 Jan  7 12:00:01",
    "Jan  7 12:00:01",
    "Thu Jan  7 12:00:01 CET 2027",
    "Thu Jan 7 12:00:01 2027 -0500",
    "Thu, 07 Jan 2027 12:00:01 GMT",
    "07/Jan/2027:12:00:01 Europe/Berlin",
    "07 Jan 27 12:00",
  )

  // PHP escapes its slashes, and .NET its plus signs.
  escaped = each(written, written.replace("/", `\/`).replace("+", `\u002B`))
  line = each(`{"time" : "IT"}`, `{"a":"EARLY","t\u0073":"IT"}`, `{"a":[1,{"b":"IT"}],"c":"EARLY"`)
  expect find(written) is not none
  expect find(line.replace("IT", escaped).replace("EARLY", "2027-01-05 09:30")) == find(written)
}

test "a string that has more than a timestamp doesn't date a line of JSON" {
  written = each("2027-01-07 12:00:01", "Jan  7 12:00:01")
  text = each("{written} FAILED", "{written} 4127", "{written} ", "at {written}", "Sun{written}")
  expect shown(`{"NAME":"IT"}`.replace("NAME", each("time", "msg")).replace("IT", text)) == "none"
}

test "a line of JSON has no timestamp if its time isn't a whole string value in its object" {
  line = each(
    `{"a":"IT","time":1799323200}`,
    `{"a":"IT","time":null,"ts":"IT"}`,
    `{"a":"IT","time":["IT"]}`,
    `{"a":"IT","time":"IT`,
    `{"a":"IT","time"`,
    `{"IT":1,"a":{"IT":2},"b":[{"IT"`,
    `{"a":1} {"time":"IT"}`,
    `{"a":"\`,
  )

  expect shown(line.replace("IT", "2027-01-07T12:00:01Z")) == "none"
}

test "in JSON, ten digits are only a time in the member for it" {
  expect shown(`{"ts":"1799323200.5"}`) == "1799323200500 +100"
  expect shown(`{"id":"1799323200","t":"2027-01-07 12:00"}`) == shown("2027-01-07 12:00")
}

test "bytes that aren't UTF-8 don't hide the time in a line of JSON" {
  expect find(concat([`{"a":"\n`, [0xff], `","ts":"2027-01-07 12:00"}`]))
    == find("2027-01-07 12:00")
}

test "in JSON, an offset decides the time, whichever abbreviation follows it" (
  date: DateForm,
  seconds: u32,
  offset: DrawnOffset,
) {
  start = zone.format("{date.pattern}%T", Moment.from_seconds(seconds))
  line = each(`{"time":"IT"}`, `{"at":"IT"}`)
  for written in offset.spellings() {
    // A zone with no letters to its name is abbreviated as an offset.
    for name in ["UTC", "GMT", "MSK", "ChST", "BRST", "-03", "+0545"] {
      expect find(line.replace("IT", "{start} {written} {name}"))
        == in_zone(read_both_ways(start), offset.zone())
    }

    for more in ["", "INFO", "START", "4127", "UTC today", " UTC"] {
      expect find(line.replace("IT", "{start} {written} {more}")) is none
    }
  }

  for no_offset in [" BRST", "Z CET", " UTC CET"] {
    expect find(line.replace("IT", start + no_offset)) is none
  }
}

// Lines of dmesg

test "no message gives a time to a line that begins with an uptime" (
  uptime: u32,
  pieces: List<Piece>,
) {
  seconds = "{uptime % 1_000_000_000}".pad_start(each(0, 5, 12))
  expect find("[{seconds}.{each("5", "123456")}] {message_of(pieces)}") is none
}

test "what isn't quite an uptime doesn't hide the timestamp after it" {
  start = each("[12]", "[12.]", "[.5]", "[1.5s]", "[10.0.0.1]", "1.5", "a [1.5]")
  expect shown("{start} 2027-01-07 12:00") == shown("2027-01-07 12:00")
}
