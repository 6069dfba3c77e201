fn findings(formats: [Text], line: Str) -> Findings {
  var layout = Layout.new(formats)
  layout.read(line)
}

test "the first pattern that matches is used" {
  expect findings(["a%s", "%s %p", "%p %s"], "1799323200 7")
    == Findings { pids: [7], stamp: stamps.find("1799323200") }
}

test "the numbers at %p come first, and each number comes once" {
  expect findings(["%*%s %p>%p>%p"], "pid=5 pid=8, 1 8>7>8 pid=7").pids == [8, 7, 5]
}

test "a pattern doesn't see the line break" {
  ending = each("\n", "\r\n")
  expect findings(["%s{ending[..1]}"], "1{ending}").stamp is none
}

test "a line that matches nothing has no time, and is counted" {
  var layout = Layout.new(["at %t"])
  _ = layout.read("at 2027-01-07 12:00\n")
  expect layout.unmatched is none
  expect layout.read("2027-01-07 12:00 pid 7\n") == Findings { pids: [7], stamp: none }
  _ = layout.read("\n")
  expect layout.unmatched == Unmatched { count: 2, first_line: 2 }
}

test "a line that matches a format begins an entry, even if it could continue one" {
  var layout = Layout.new(["%s %p"], ["%*"])
  _ = layout.read("1799323200 7\n")
  expect layout.read("1799323201 8\n") == Findings { pids: [8], stamp: stamps.find("1799323201") }
  expect layout.read("\n") == Findings { pids: [], stamp: stamps.find("1799323201") }
  expect layout.unmatched is none
}
