import zone
import ./calendar { Calendar }
import ./spans { Span }
import ./line_stamps

fn findings(formats: [Text], line: Str) -> Findings {
  var layout = Layout.new(formats)
  layout.read(line)
}

test "the first pattern that matches is used" {
  expect findings(["a%s", "%s %p", "%p %s"], "1799323200 7")
    == Findings { pids: [7], stamp: line_stamps.find("1799323200") }
}

test "the numbers at %p come first, and each number comes once" {
  expect findings(["%*%s %p>%p>%p"], "pid=5 pid=8, 1 8>7>8 pid=7").pids == [8, 7, 5]
}

test "a pattern doesn't see the line break" {
  ending = each("\n", "\r\n")
  expect findings(["%s{ending[..1]}"], "1{ending}").stamp is none
}

test "a line that matches nothing has no time, and is counted" {
  var layout = Layout.new(["at %t"])
  _ = layout.read("at 2027-01-07 12:00\n")
  expect layout.unmatched is none
  expect layout.read("2027-01-07 12:00 pid 7\n") == Findings { pids: [7], stamp: none }
  _ = layout.read("\n")
  expect layout.unmatched == Unmatched { count: 2, first_line: 2 }
}

test "a line that matches a format begins an entry, even if it could continue one" {
  var layout = Layout.new(["%s %p"], ["%*"])
  _ = layout.read("1799323200 7\n")
  expect layout.read("1799323201 8\n")
    == Findings { pids: [8], stamp: line_stamps.find("1799323201") }
  expect layout.read("\n") == Findings { pids: [], stamp: line_stamps.find("1799323201") }
  expect layout.unmatched is none
}

// The wall times that a timestamp stands for, where the local zone is an hour ahead of UTC.
fn wall_times(stamp: Stamp?) -> List<Span> {
  local = zone.parse_posix("CET-1") else panic("not a zone")
  Calendar { local, year: none, period: Span { from: 0, to: 0 } }.spans(stamp else return [])
}

fn written(form: Str, seconds: Int) -> Text { zone.format(form, Moment.from_seconds(seconds)) }

test "a number and a time are the same however they're written" (
  pid: Pid,
  seconds: u32,
  drawn: u32,
) {
  places = each(0, 1, 2, 3, 6)
  micros = Int(drawn) * 7919 % 1_000_000
  digits = micros.zero_pad(6).first_bytes(places)
  (field, fraction) = if places == 0 { ("", "") } else { (".%f", ".{digits}") }
  (east, west) = (Int(seconds) + 3600, Int(seconds) - 12_600)
  var ways: List<(Text, Text)> = [
    ("%s", "{seconds}{fraction}"),
    ("%t", written("%Y-%m-%dT%T{fraction}Z", seconds)),
    ("%t", written("%a, %d %b %Y %I:%M:%S{fraction} %p CET", east)),
    ("%Y%m%d%H%M%S{field}", written("%Y%m%d%H%M%S{fraction}", east)),
    ("%z %H:%M:%S{field} %b %d, %Y", written("-03:30 %k:%M:%S{fraction} %b %e, %Y", west)),
  ]

  if places == 3 { ways.push(("%L", "{seconds}{digits}")) }
  if places == 6 { ways.push(("%U", "{seconds}{digits}")) }

  width = [1000, 100, 10, 1][min(places, 3)]
  from = Int(seconds) * 1000 + micros / 1000 / width * width
  for (pattern, text) in ways {
    found = findings(["{pattern} <%p>"], "{text} <{pid.zero_pad(places)}>")
    expect found.pids == [pid] and wall_times(found.stamp) == [Span { from, to: from + width - 1 }]
  }
}

// An entry begins with a line of one of these kinds. Each number is the seconds of a date in a
// message.
type Head = dated(u32) | no_such_day | no_such_hour | unmatched
data LogEntry { head: Head, quoted: u32, later: List<u32> }

test "a line's time only comes from the pattern's place in its entry's first line" (
  log: List<LogEntry>,
) {
  var layout = Layout.new(["msg=%* time=%t"], [" ", "HINT"])
  for one in log {
    (own, times): (Text, List<Span>) = match one.head {
      :dated(seconds) => {
        from = Int(seconds) * 1000
        (written("time=%FT%TZ", seconds), [Span { from, to: from + 999 }])
      }
      :no_such_day => ("time=2027-02-30T12:00:00Z time=2027-01-07T12:00:00Z", [])
      :no_such_hour => ("time=2027-01-07T25:00:00Z time=2027-01-07T12:00:00Z", [])
      :unmatched => ("", [])
    }

    message = written("%FT%TZ", one.quoted)
    later = one.later.map(seconds => written(["\t%F %T", "HINT time=%F %T"][seconds % 2], seconds))
    for line in ["msg={message} {own} due {message}"] + later {
      expect wall_times(layout.read(line).stamp) == times
    }
  }
}
