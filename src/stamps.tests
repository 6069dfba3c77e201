import json
import zone
import ./line_stamps { find }
import ./stamp_forms { read_at }

// The stamp's date, its earliest time, how many milliseconds it covers, and its zone.
fn shown(line: Str) -> Text {
  match find(line) {
    none => "none"
    some(:unclear) => "unclear"
    some(:impossible) => "impossible"
    some(:since_1970(span)) => "{span.from} +{span.to - span.from + 1}"
    some(:dated(Dated { year, month, day, time: span, zone })) => {
      clock = time.format_ms(Moment.from_ms(span.from))[11..23]
      "{year else 0}-{month}-{day} {clock} +{span.to - span.from + 1} {zone}"
    }
  }
}

test shown {
  "2027-01-07T12:00:01Z a"                   => "2027-1-7 12:00:01.000 +1000 seconds_east(0)"
  "2027-01-07T12:00:01.123456+05:30 a"       => "2027-1-7 12:00:01.123 +1 seconds_east(19800)"
  "2027-01-07 12:00:01.5 -0800 a"            => "2027-1-7 12:00:01.500 +100 seconds_east(-28800)"
  "2027-01-07 12:00:01.25 +03 [7] LOG:"      => "2027-1-7 12:00:01.250 +10 seconds_east(10800)"
  "2027-01-07 12:00:01 GMT+2"                => "2027-1-7 12:00:01.000 +1000 seconds_east(7200)"
  "2027-01-07 12:00:01,123 - INFO"           => "2027-1-7 12:00:01.123 +1 unstated"
  "2027-01-07 12:00:01 CET [7]"              => `2027-1-7 12:00:01.000 +1000 named("CET")`
  "2027/01/07 12:00 ESTABLISHED"             => "2027-1-7 12:00:00.000 +60000 unstated"
  "2027-01-07 1:00:01 PM"                    => "2027-1-7 13:00:01.000 +1000 unstated"
  "2027-01-07 12:00:01 AM UTC"               => "2027-1-7 00:00:01.000 +1000 seconds_east(0)"
  `{"pid":7,"t":"2027-01-07T12:00:01Z"}`     => "2027-1-7 12:00:01.000 +1000 seconds_east(0)"
  "Jan  7 12:00:01 host sshd[7]: a"          => "0-1-7 12:00:01.000 +1000 unstated"
  "Jan  7 12:00:01 2026-node sshd[7]: a"     => "0-1-7 12:00:01.000 +1000 unstated"
  "Jan  7 12:00:01 4127 started"             => "0-1-7 12:00:01.000 +1000 unstated"
  "Jan  7 12:00:01 2026 sshd[7]: a"          => "2026-1-7 12:00:01.000 +1000 unstated"
  "<13>Dec 31 23:59:59.9 CET a"              => `0-12-31 23:59:59.900 +100 named("CET")`
  "[Thu Jan 07 12:00:01.123456 2027] a"      => "2027-1-7 12:00:01.123 +1 unstated"
  "Thu Jan  7 12:00:01 UTC 2027"             => "2027-1-7 12:00:01.000 +1000 seconds_east(0)"
  "::1 - - [07/Jan/2027:12:00:01 +0100]"     => "2027-1-7 12:00:01.000 +1000 seconds_east(3600)"
  "7:M 07 Jan 2027 12:00:01.123 * a"         => "2027-1-7 12:00:01.123 +1 unstated"
  "1799323200 a"                             => "1799323200000 +1000"
  "type=X msg=audit(1799323200.123:45):"     => "1799323200123 +1"
  "Jan  7 12:00:01 due 2030-01-01 00:00:00Z" => "0-1-7 12:00:01.000 +1000 unstated"
}

test "what only looks like a fraction or a zone isn't taken for one" {
  line = each(",4127,a", ",412,a", "-4127-a", " -1234 a", ". Done")
  expect shown("2027-01-07 12:00:01{line}") == "2027-1-7 12:00:01.000 +1000 unstated"
}

test "these have no timestamp" {
  expect shown(
    each(
      "",
      "2027-01-07",
      "12:00:01 a",
      "2027-01-07 24:00:00",
      "2027-01-07 12:00:61",
      "12027-01-07 12:00:00",
      "sent 1799323200 bytes",
      "[  763.680000] a",
    )
  ) == "none"
}

test "a time that's written to any precision is inside its stamp" (ms: u32, places: u8) {
  instant = 1_799_000_000_000 + Int(ms)
  text = time.format_ms(Moment.from_ms(instant)).first_bytes([16, 19, 21, 22, 23][Int(places) % 5])
  some(:dated(dated)) = find("{text}Z") else panic("no stamp in {text}")
  expect dated.time.has(instant % 86_400_000)
    and dated.day == time.date(Moment.from_ms(instant)).day
}

// Ways to write a time, of which only some can be read.
table AnyForm | pattern: Str {
  iso         | "%Y-%m-%dT%H:%M:%SZ"
  syslog      | "%b %e %H:%M:%S"
  glog        | "I%m%d %H:%M:%S.000000"
  american    | "%m/%d/%Y %H:%M:%S"
  german      | "[%d.%m.%Y %H:%M]"
  java        | "%b %d, %Y %l:%M:%S %p"
  packed      | "%Y%m%dT%H:%M:%S"
  no_date     | "time=%H:%M:%S"
}

test "a time in the message never changes a line's timestamp" (
  own: AnyForm,
  other: AnyForm,
  seconds: (u32, u32),
) {
  start = zone.format(own.pattern, Moment.from_seconds(seconds.0))
  quoted = zone.format(other.pattern, Moment.from_seconds(seconds.1))
  expect find("{start} web a[7]: due {quoted}") == find(start)
}

test "an address or a place in a file doesn't hide the timestamp after it" {
  start = each(
    "10.0.0.11:22 ",
    "12:34:56::1 ",
    "2001:db8:1:12:34:56:7:8 ",
    "00:16:35:01:02:03 ",
    "app.log:12:",
  )
  expect shown("{start}07/Jan/2027:12:00:01") == "2027-1-7 12:00:01.000 +1000 unstated"
}

// Names that begin like a part of a timestamp.
table Head   | text: Str {
  am         | "am"
  pm         | "pm"
  capital_pm | "PM"
  zulu       | "Z"
  utc        | "utc"
  west       | "WEST"
  year       | "2026"
}

table Tail   | text: Str {
  digit      | "1"
  letter     | "x"
  dash       | "-db"
  numbered   | "-01"
  underscore | "_a"
  domain     | ".example"
}

test "the host's name never changes a syslog line's time" (seconds: u32, head: Head, tail: Tail) {
  start = zone.format("%b %e %H:%M:%S", Moment.from_seconds(seconds))
  expect find("{start} {head.text}{tail.text} a[7]: x") == find(start)
}

test "in other forms, such a name can only leave the time unclear" (
  seconds: u32,
  head: Head,
  tail: Tail,
) {
  start = zone.format(each("%Y-%m-%d %H:%M:%S", "%d %b %Y %H:%M:%S"), Moment.from_seconds(seconds))
  found = shown("{start} {head.text}{tail.text} a[7]: x")
  is_joined = not (tail is :digit | :letter)
  expect found == match head {
    :am | :pm | :capital_pm | :zulu | :utc if is_joined => "unclear"
    :west if is_joined => shown("{start} WEST")
    else => shown(start)
  }
}

test "a signed amount in the message isn't a zone" (amount: u8) {
  start = "2027-01-07 12:00:01{each("", " UTC")}"
  number = "{each("+", "-")}{amount % 15}"
  expect shown("{start} {number}{each("ms", ".5 dB", "%")}") == shown(start)
  if amount % 15 < 10 { expect shown("{start} {number} jobs") == "unclear" }
}

test "a name that begins with ten digits isn't a time" {
  expect shown("1234567890ab 2027-01-07 12:00:01") == shown("2027-01-07 12:00:01")
}

// A message is made of dates, and of what could pass for the structure around it.
type Piece = date(AnyForm, u32) | mark(Mark)

table Mark  | text: Str {
  space     | " "
  quote     | `"`
  backslash | `\`
  opening   | `{[`
  closing   | `]}`
  comma     | ","
  time_name | "time"
  member    | `","ts":"`
}

fn message_of(pieces: [Piece]) -> Text {
  pieces
    .map(piece => match piece {
      :date(form, seconds) => zone.format(form.pattern, Moment.from_seconds(seconds))
      :mark(mark) => copy mark.text
    })
    .join("")
}

// Where a line of JSON may have a message.
table Field | pattern: Str {
  plain     | `"msg":TEXT`
  near_name | `"times" : TEXT`
  nested    | `"job":{"time":TEXT,"n":{}}`
  listed    | `"ts2":[1,"ts",TEXT,{"ts":TEXT}]`
  as_name   | `"by":{TEXT:null}`
}

fn members_of(fields: [(Field, List<Piece>)]) -> Text {
  fields
    .map(((field, pieces)) => {
      "{field.pattern.replace("TEXT", json.quote(message_of(pieces)))}, "
    })
    .join("")
}

test "a line of JSON has the time that its own member gives, whatever else it holds" (
  own: AnyForm,
  seconds: u32,
  before: List<(Field, List<Piece>)>,
  after: List<(Field, List<Piece>)>,
  kept: u8,
) {
  written = zone.format(own.pattern, Moment.from_seconds(seconds))
  name = each("time", "timestamp", "@timestamp", "ts")
  start = "\{\"pid\":7,{members_of(before)}\"{name}\":\"{written}\""
  rest = ",{members_of(after)}\"time\":\"2027-01-05T09:30:00Z\"}\n"
  expect find(start + rest) == find(written)
  expect find(start + rest.first_bytes(min(kept, rest.size))) == find(written)
}

test "no message gives a time to a line that begins with an uptime" (
  uptime: u32,
  pieces: List<Piece>,
) {
  seconds = "{uptime % 1_000_000_000}".pad_start(each(0, 5, 12))
  expect find("[{seconds}.{each("5", "123456")}] {message_of(pieces)}") is none
}

test "a string in JSON is a timestamp in any form that's read" {
  written = each(
    "2027/01/07 12:00",
    "2027-01-07 1:00:01,123 PM +01:00",
    "2027 Jan  7 12:00:01",
    "Jan  7 12:00:01",
    "Thu Jan  7 12:00:01 CET 2027",
    "Thu Jan 7 12:00:01 2027 -0500",
    "Thu, 07 Jan 2027 12:00:01 GMT",
    "07/Jan/2027:12:00:01 Europe/Berlin",
    "07 Jan 27 12:00",
  )

  // PHP escapes its slashes, and .NET its plus signs.
  escaped = each(written, written.replace("/", `\/`).replace("+", `\u002B`))
  line = each(`{"time" : "IT"}`, `{"a":"EARLY","t\u0073":"IT"}`, `{"a":[1,{"b":"IT"}],"c":"EARLY"`)
  expect find(written) is not none
  expect find(line.replace("IT", escaped).replace("EARLY", "2027-01-05 09:30")) == find(written)
}

test "a string that has more than a timestamp doesn't date a line of JSON" {
  written = each("2027-01-07 12:00:01", "Jan  7 12:00:01")
  text = each("{written} FAILED", "{written} 4127", "{written} ", "at {written}", "Sun{written}")
  expect shown(`{"NAME":"IT"}`.replace("NAME", each("time", "msg")).replace("IT", text)) == "none"
}

test "these lines of JSON have no timestamp" {
  line = each(
    `{"a":"IT","time":1799323200}`,
    `{"a":"IT","time":null,"ts":"IT"}`,
    `{"a":"IT","time":["IT"]}`,
    `{"a":"IT","time":"IT`,
    `{"a":"IT","time"`,
    `{"IT":1,"a":{"IT":2},"b":[{"IT"`,
    `{"a":1} {"time":"IT"}`,
    `{"a":"\`,
  )

  expect shown(line.replace("IT", "2027-01-07T12:00:01Z")) == "none"
}

test "in JSON, ten digits are only a time in the member for it" {
  expect shown(`{"ts":"1799323200.5"}`) == "1799323200500 +100"
  expect shown(`{"id":"1799323200","t":"2027-01-07 12:00"}`) == shown("2027-01-07 12:00")
}

test "bytes that aren't UTF-8 don't hide the time in a line of JSON" {
  expect find(concat([`{"a":"\n`, [0xff], `","ts":"2027-01-07 12:00"}`]))
    == find("2027-01-07 12:00")
}

test "what isn't quite an uptime doesn't hide the timestamp after it" {
  start = each("[12]", "[12.]", "[.5]", "[1.5s]", "[10.0.0.1]", "1.5", "a [1.5]")
  expect shown("{start} 2027-01-07 12:00") == shown("2027-01-07 12:00")
}

test "a timestamp at a given place is read whole, and no further" {
  written = each(
    "2027/01/07 12:00",
    "2027-01-07 12:00:01",
    "2027-01-07 12:00:01.250",
    "2027-01-07T12:00:01,5+01:00",
    "2027-01-07 1:00:01,123 PM CET",
    "2027-01-07 1:00:01 p.m.",
    "2027-01-07 12:00:01 -03",
    "2027 Jan  7 12:00:01",
    "Jan  7 12:00:01",
    "Thu Jan  7 12:00:01 CET 2027",
    "Thu, 07 Jan 2027 12:00:01 GMT",
    "07/Jan/2027:12:00:01 Europe/Berlin",
    "07 Jan 27 12:00",
    "1799323200",
  )

  after = each("", " a", ": a", ". Done", ", a", ",4127", ",412,a", " - 5")
  (stamp, size) = read_at("audit({written}{after}".bytes, 6) else panic("no stamp in {written}")
  expect find(written) == stamp and size == written.size
}

test "a fraction after a comma is a part of the timestamp at a given place" {
  expect read_at("2027-01-07 12:00:01,000 a", 0).map(found => found.1) == 23
}

test "at a given place, a time of day that doesn't exist is read whole too" {
  written = each("2027-01-07 24:00", "2027-01-07T23:59:60.5Z", "Jan  7 1:61:00 PM CET 2027")
  expect read_at("{written} a", 0) == (Stamp.impossible, written.size)
}

test "a timestamp that begins later isn't at a given place" {
  expect read_at(each("", " 2027-01-07 12:00", "12027-01-07 12:00", "Thu a Jan 7 12:00"), 0) is none
}

// What may stand before a time of day.
table DateForm | pattern: Str {
  iso          | "%Y-%m-%dT"
  slashed      | "%Y/%m/%d "
  apache       | "%d/%b/%Y:"
  syslog       | "%b %e "
  year_first   | "2027 %b %e "
}

// The stamp that `%t` reads at the line's start, which has to be the one that's found without it.
fn read_both_ways(line: Str) -> Stamp {
  (stamp, _) = read_at(line, 0) else panic("no stamp in {line}")
  expect find(line) == stamp
  stamp
}

fn in_zone(stamp: Stamp, stated: Zone) -> Stamp {
  :dated(dated) = stamp else panic("it has no date")
  :dated(Dated { ..dated, zone: stated })
}

type ZoneHours = Int where 0 <= it <= 14

data Offset { is_west: Bool, hours: ZoneHours, is_half: Bool }

fn Offset.zone(self) -> Zone {
  seconds = @hours * 3600 + if @is_half { 1800 } else { 0 }
  :seconds_east(if @is_west { -seconds } else { seconds })
}

fn Offset.spellings(self) -> List<Text> {
  hours = "{if @is_west { "-" } else { "+" }}{@hours.zero_pad(2)}"
  if @is_half { ["{hours}30", "{hours}:30"] } else { [hours, "{hours}00", "{hours}:00"] }
}

test "an offset is read whichever field follows it after a colon" (
  date: DateForm,
  seconds: u32,
  offset: Offset,
  octet: u8,
) {
  start = zone.format("{date.pattern}%T", Moment.from_seconds(seconds))
  clients = [octet, 30, 45].map(first => "{first}.0.0.5(5432)")
  fields = clients + ["", " a", ":@:", "[local]", "db.example", "4127:", "::1", "2001:db8::5"]
  for written in offset.spellings().flat_map(one => [one, " {one}", " UTC{one}"]) {
    for field in fields {
      expect read_both_ways("{start}{written}:{field}")
        == in_zone(read_both_ways(start), offset.zone())
    }
  }
}

// What may come between a time's seconds and its zone or PM, and what then has to follow that.
const surroundings: List<(Text, Text)> = ["", ".5", ",123", ":123", ":123:456"].flat_map(
  fraction => {
    [(" ", ""), ("  ", ""), ("\t", ""), ("\u{a0}", ""), (" (", ")"), ("[", "]"), ("   [", "]")].map(
      ((gap, closing)) => ("{fraction}{gap}", copy closing)
    )
  }
)

test "however a zone is set beside its time, it's read rightly or the time is unclear" (
  date: DateForm,
  seconds: u32,
  offset: Offset,
) {
  start = zone.format("{date.pattern}%T", Moment.from_seconds(seconds))
  var zones: List<(Text, Zone)> = [
    ("UTC", :seconds_east(0)),
    ("CET", :named("CET")),
    ("Asia/Tokyo", :place("Asia/Tokyo")),
  ]
  for one in offset.spellings() {
    zones.extend([one, "UTC{one}", "GMT{one}"].map(written => (written, offset.zone())))
  }

  for (before, after) in surroundings {
    bare = read_both_ways("{start}{before}")
    for (written, stated) in zones {
      found = read_both_ways("{start}{before}{written}{after} a")
      expect found is :unclear or found == in_zone(bare, stated)
    }
  }
}

test "so is a half of the day" (date: DateForm, seconds: u32) {
  moment = Moment.from_seconds(seconds)
  half = zone.format("%p", moment)
  spellings = [half, "{half[..1]}.M."].flat_map(one => [one, one.lower_ascii()])
  for (before, after) in surroundings {
    start = zone.format("{date.pattern}%I:%M:%S{before}", moment)
    right = read_both_ways(zone.format("{date.pattern}%T{before}", moment))
    for written in spellings {
      found = read_both_ways("{start}{written}{after} a")
      expect found is :unclear or found == right
    }
  }
}

test "other words in those places leave the time as it is" (date: DateForm, seconds: u32) {
  start = zone.format("{date.pattern}%T", Moment.from_seconds(seconds))
  for (before, after) in surroundings {
    for word in ["INFO", "main", "4127", "-", "+10ms", "PMU", "Zone", "A.Miller", "src/main"] {
      expect read_both_ways("{start}{before}{word}{after} a")
        == in_zone(read_both_ways("{start}{before}"), :unstated)
    }
  }
}

// What a message may begin with that could pass for a part of a timestamp.
type Lookalike = offset(Offset) | name(Head) | other(Text)

fn Lookalike.spellings(self) -> List<Text> {
  match self {
    :offset(offset) => offset.spellings()
    :name(head) => [head.text]
    :other(text) => [text]
  }
}

test "no message changes a time that has ended with Z" (
  date: DateForm,
  seconds: u32,
  first: Lookalike,
  rest: Text,
) {
  for clock in ["%H:%M", "%T", "%T.5", "%T,123456"] {
    start = zone.format("{date.pattern}{clock}Z", Moment.from_seconds(seconds))
    for message in first.spellings().flat_map(one => [one, " {one}", " ({one})"]) {
      expect find("{start}{message} {rest}") == find(start)
      expect read_at("{start}{message}{rest}", 0) == (read_both_ways(start), start.size)
    }
  }
}

test "a word or a count that only begins like a zone or a PM can't move the time" (
  date: DateForm,
  seconds: u32,
  count: ZoneHours,
) {
  start = zone.format("{date.pattern}%T{each("", ",", " UTC")}", Moment.from_seconds(seconds))
  endings: List<Text> = ["=a", `="a"`, "/main.go", "/5", "-20", "_000", "@a", "#2", "'000", "µs"]
  words = ["am", "pm", "p.m", "z", "utc"].flat_map(word => {
    (endings + ["[7]:", "(7)", "::pool", ":12:"]).map(ending => word + ending)
  })

  capitals = ["AM", "PM", "Z", "UTC"].flat_map(word => ["=1", "/a", "_ID"].map(end => word + end))
  counts = ["+{count}", "-{count}"].flat_map(number => {
    (endings + [",000", ",000,000", ",5", ":5", ":30:07"]).map(ending => number + ending)
  })

  for message in words + capitals + counts + ["+{count.zero_pad(2)}:00:07"] {
    found = read_both_ways("{start} {message} a")
    expect found is :unclear or found == read_both_ways(start)
  }
}

test "nor can a plain count, once a zone or a comma has ended the time" (count: ZoneHours) {
  start = "2027-01-07 12:00:01{each(" UTC ", " Z ", " CET ", " +01 ", ",", ", ")}"
  found = read_both_ways("{start}{each("+", "-")}{count}{each(" jobs", ",a")}")
  expect found is :unclear or found == read_both_ways(start)
}

test "a zone or a PM is still read before a mark that parts a line's fields" {
  start = "2027-01-07 02:00:01{each(" PM", " pm", " UTC", " -03", " +10", "+10", " +05:30")}"
  for rest in ["] a", ") a", "|a", ";a", ": a", ":a", ",a", ",4127,a", "\ta", ". A", `"`, "\r\n"] {
    expect read_both_ways(start + rest) == read_both_ways(start)
  }
}

test "one that no message would begin with is read whatever is joined to it" {
  start = "2027-01-07 02:00:01{each("PM", " PM+0100", " UTC", " -03", "+10", " +0100")}"
  expect read_both_ways(start + each("-5f3a.101f-LOG:", ",412,a", "[7]")) == read_both_ways(start)
}

type TwoDigits = Int where 0 <= it < 100

test "whatever is joined to a time with seconds, and even if no day has it, no later date is used" (
  parts: [TwoDigits; 3],
) {
  own = parts.map(part => part.zero_pad(2)).join(":")
  labels = [
    "", "ERROR", "TRACE", "[main]", "4127", "01/07/2027", "07.01.2027", "2027-01-07", "10.0.0.5",
  ]
  for label in labels {
    for mark in [" ", ":", "::", ".", "-", "T"] {
      for after in ["", ":", "::", ":123", ".5", "::ERROR::", "::4127::a", "::DB:INFO"] {
        start = "{label}{mark}{own}{after}"
        expect find("{start} due 2027-01-05 03:30:00") == find(start)
      }
    }
  }
}

test "nor is one used after a time with no seconds" (seconds: u32) {
  own = zone.format(each("%H:%M", "24:%M"), Moment.from_seconds(seconds))
  label = each("", "ERROR:", "TRACE::", "01/07/2027:", "07.01.2027:", "20270107T")
  expect find("{label}{own}{each("", ":", "::ERROR::")} due 2027-01-05 03:30:00") is none
  expect find("2027-01-07 {each("25:00", "12:60")} due 2027-01-05 03:30:00") is none
}

test "no address hides the timestamp after it, though its parts look like a time" (
  parts: [TwoDigits; 3],
) {
  (a, b, c) = (parts[0], parts[1], parts[2])
  three = parts.map(part => part.zero_pad(2)).join(":")
  addresses = [
    "10.0.0.{a}:{b}",
    "10.0.0.{a}:{b}:{c}",
    "::ffff:10.0.0.{a}:{b}",
    "web{a}:{b}",
    "2001:db8::{three}",
    "2001:db8:{three}::",
    "2001:470:{three}::1",
    "[2001:db8:{three}::1]:22",
    "fe80::{a}:{b}%eth0",
    "fe80::{three}.54321",
    "2001:470:{three}:{three}:54321",
    "{three}:{three}",
    "ff:ff:ff:{three}:{three}:0a:0b:0c:08:00",
    "0000:{three[..5]}.0",
    "main.c:{a}:{b}",
  ]

  for address in addresses {
    for (before, after) in [("", ""), ("from=", ","), ("addr:", ":"), ("(", ")")] {
      expect shown("{before}{address}{after} 2027-01-07 12:00") == shown("2027-01-07 12:00")
    }
  }
}

test "in JSON, an offset decides the time, whichever abbreviation follows it" (
  date: DateForm,
  seconds: u32,
  offset: Offset,
) {
  start = zone.format("{date.pattern}%T", Moment.from_seconds(seconds))
  line = each(`{"time":"IT"}`, `{"at":"IT"}`)
  for written in offset.spellings() {
    // A zone with no letters to its name is abbreviated as an offset.
    for name in ["UTC", "GMT", "MSK", "ChST", "BRST", "-03", "+0545"] {
      expect find(line.replace("IT", "{start} {written} {name}"))
        == in_zone(read_both_ways(start), offset.zone())
    }

    for more in ["", "INFO", "START", "4127", "UTC today", " UTC"] {
      expect find(line.replace("IT", "{start} {written} {more}")) is none
    }
  }

  for no_offset in [" BRST", "Z CET", " UTC CET"] {
    expect find(line.replace("IT", start + no_offset)) is none
  }
}
