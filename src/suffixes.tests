import zone
import ./line_stamps { find }
import ./stamp_forms { read_at }
import ./stamps { DateForm, DrawnOffset, ZoneHours, in_zone, read_both_ways, shown }

// A real zone or half of the day

test "an offset is read whichever field follows it after a colon" (
  date: DateForm,
  seconds: u32,
  offset: DrawnOffset,
  octet: u8,
) {
  start = zone.format("{date.pattern}%T", Moment.from_seconds(seconds))
  clients = [octet, 30, 45].map(first => "{first}.0.0.5(5432)")
  fields = clients + ["", " a", ":@:", "[local]", "db.example", "4127:", "::1", "2001:db8::5"]
  for written in offset.spellings().flat_map(one => [one, " {one}", " UTC{one}"]) {
    for field in fields {
      expect read_both_ways("{start}{written}:{field}")
        == in_zone(read_both_ways(start), offset.zone())
    }
  }
}

test "a zone or a PM is still read before a mark that parts a line's fields" {
  start = "2027-01-07 02:00:01{each(" PM", " pm", " UTC", " -03", " +10", "+10", " +05:30")}"
  for rest in ["] a", ") a", "|a", ";a", ": a", ":a", ",a", ",4127,a", "\ta", ". A", `"`, "\r\n"] {
    expect read_both_ways(start + rest) == read_both_ways(start)
  }
}

test "a zone or a PM that no message would begin with is read whatever is joined to it" {
  start = "2027-01-07 02:00:01{each("PM", " PM+0100", " UTC", " -03", "+10", " +0100")}"
  expect read_both_ways(start + each("-5f3a.101f-LOG:", ",412,a", "[7]")) == read_both_ways(start)
}

// What may come between a time's seconds and its zone or PM, and what then has to follow that.
const surroundings: List<(Text, Text)> = ["", ".5", ",123", ":123", ":123:456"].flat_map(
  fraction => {
    [(" ", ""), ("  ", ""), ("\t", ""), ("\u{a0}", ""), (" (", ")"), ("[", "]"), ("   [", "]")].map(
      ((gap, closing)) => ("{fraction}{gap}", copy closing)
    )
  }
)

test "however a zone is set beside its time, it's read rightly or the time is unclear" (
  date: DateForm,
  seconds: u32,
  offset: DrawnOffset,
) {
  start = zone.format("{date.pattern}%T", Moment.from_seconds(seconds))
  var zones: List<(Text, Zone)> = [
    ("UTC", :seconds_east(0)),
    ("CET", :named("CET")),
    ("Asia/Tokyo", :place("Asia/Tokyo")),
  ]
  for one in offset.spellings() {
    zones.extend([one, "UTC{one}", "GMT{one}"].map(written => (written, offset.zone())))
  }

  for (before, after) in surroundings {
    bare = read_both_ways("{start}{before}")
    for (written, stated) in zones {
      found = read_both_ways("{start}{before}{written}{after} a")
      expect found is :unclear or found == in_zone(bare, stated)
    }
  }
}

test "however a half of the day is set beside its time, it's read rightly or the time is unclear" (
  date: DateForm,
  seconds: u32,
) {
  moment = Moment.from_seconds(seconds)
  half = zone.format("%p", moment)
  spellings = [half, "{half[..1]}.M."].flat_map(one => [one, one.lower_ascii()])
  for (before, after) in surroundings {
    start = zone.format("{date.pattern}%I:%M:%S{before}", moment)
    right = read_both_ways(zone.format("{date.pattern}%T{before}", moment))
    for written in spellings {
      found = read_both_ways("{start}{written}{after} a")
      expect found is :unclear or found == right
    }
  }
}

// A host's name

// Names that begin like a part of a timestamp.
table Head   | text: Str {
  am         | "am"
  pm         | "pm"
  capital_pm | "PM"
  zulu       | "Z"
  utc        | "utc"
  west       | "WEST"
  year       | "2026"
}

table Tail   | text: Str {
  digit      | "1"
  letter     | "x"
  dash       | "-db"
  numbered   | "-01"
  underscore | "_a"
  domain     | ".example"
}

test "the host's name never changes a syslog line's time" (seconds: u32, head: Head, tail: Tail) {
  start = zone.format("%b %e %H:%M:%S", Moment.from_seconds(seconds))
  expect find("{start} {head.text}{tail.text} a[7]: x") == find(start)
}

test "outside syslog's form, a host's name that begins like a PM or UTC leaves the time unclear" (
  seconds: u32,
  head: Head,
  tail: Tail,
) {
  start = zone.format(each("%Y-%m-%d %H:%M:%S", "%d %b %Y %H:%M:%S"), Moment.from_seconds(seconds))
  found = shown("{start} {head.text}{tail.text} a[7]: x")
  is_joined = not (tail is :digit | :letter)
  expect found == match head {
    :am | :pm | :capital_pm | :zulu | :utc if is_joined => "unclear"
    :west if is_joined => shown("{start} WEST")
    else => shown(start)
  }
}

// The start of the message

test "an ordinary word where a zone could be leaves the time as it is" (
  date: DateForm,
  seconds: u32,
) {
  start = zone.format("{date.pattern}%T", Moment.from_seconds(seconds))
  for (before, after) in surroundings {
    for word in ["INFO", "main", "4127", "-", "+10ms", "PMU", "Zone", "A.Miller", "src/main"] {
      expect read_both_ways("{start}{before}{word}{after} a")
        == in_zone(read_both_ways("{start}{before}"), :unstated)
    }
  }
}

test "a signed amount in the message isn't a zone" (amount: u8) {
  start = "2027-01-07 12:00:01{each("", " UTC")}"
  number = "{each("+", "-")}{amount % 15}"
  expect shown("{start} {number}{each("ms", ".5 dB", "%")}") == shown(start)
  if amount % 15 < 10 { expect shown("{start} {number} jobs") == "unclear" }
}

test "a word or a count that only begins like a zone or a PM can't move the time" (
  date: DateForm,
  seconds: u32,
  count: ZoneHours,
) {
  start = zone.format("{date.pattern}%T{each("", ",", " UTC")}", Moment.from_seconds(seconds))
  endings: List<Text> = ["=a", `="a"`, "/main.go", "/5", "-20", "_000", "@a", "#2", "'000", "µs"]
  words = ["am", "pm", "p.m", "z", "utc"].flat_map(word => {
    (endings + ["[7]:", "(7)", "::pool", ":12:"]).map(ending => word + ending)
  })

  capitals = ["AM", "PM", "Z", "UTC"].flat_map(word => ["=1", "/a", "_ID"].map(end => word + end))
  counts = ["+{count}", "-{count}"].flat_map(number => {
    (endings + [",000", ",000,000", ",5", ":5", ":30:07"]).map(ending => number + ending)
  })

  for message in words + capitals + counts + ["+{count.zero_pad(2)}:00:07"] {
    found = read_both_ways("{start} {message} a")
    expect found is :unclear or found == read_both_ways(start)
  }
}

test "a plain count can't move a time that a zone or a comma has ended" (count: ZoneHours) {
  start = "2027-01-07 12:00:01{each(" UTC ", " Z ", " CET ", " +01 ", ",", ", ")}"
  found = read_both_ways("{start}{each("+", "-")}{count}{each(" jobs", ",a")}")
  expect found is :unclear or found == read_both_ways(start)
}

// What a message may begin with that could pass for a part of a timestamp.
type Lookalike = offset(DrawnOffset) | name(Head) | other(Text)

fn Lookalike.spellings(self) -> List<Text> {
  match self {
    :offset(offset) => offset.spellings()
    :name(head) => [head.text]
    :other(text) => [text]
  }
}

test "no message changes a time that has ended with Z" (
  date: DateForm,
  seconds: u32,
  first: Lookalike,
  rest: Text,
) {
  for clock in ["%H:%M", "%T", "%T.5", "%T,123456"] {
    start = zone.format("{date.pattern}{clock}Z", Moment.from_seconds(seconds))
    for message in first.spellings().flat_map(one => [one, " {one}", " ({one})"]) {
      expect find("{start}{message} {rest}") == find(start)
      expect read_at("{start}{message}{rest}", 0) == (read_both_ways(start), start.size)
    }
  }
}
