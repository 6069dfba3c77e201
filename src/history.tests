import ./fixtures { birth, entry, history_of }

fn from_lines(lines: [Text]) -> History {
  var builder = Builder.new()
  for line in lines { builder.add_line(line) }
  builder.finish()
}

test "the same number and start in two boots are two lifetimes" {
  born = [birth(7, 50, "sh")]
  found = history_of([Entry { ..entry(1000), born }, Entry { ..entry(2000, boot: "b2"), born }])
  expect found.boots.map(boot => boot.lifetimes_of(7).map(one => one.last_seen)) == [[1000], [2000]]
}

test "a restarted container is another boot" {
  var restarted = entry(2000)
  restarted.boot.init_started = 1500
  expect history_of([entry(1000), restarted]).boots.size == 2
}

test "uptime that goes back is another boot, even with the same id" {
  expect history_of([entry(2000), entry(1000)]).boots.size == 2
  expect history_of([entry(1000), entry(1000)]).boots.size == 2
  expect history_of([entry(1000), entry(2000)]).boots.size == 1
}

test "the first damaged or missing line is reported" {
  lines =
    [entry(1000), entry(2000, after: 1000), entry(3000, after: 2000)].map(one => one.to_line())
  expect from_lines([header] + lines).first_damaged_line is none
  expect from_lines([header, lines[0], "\0\0", lines[2]]).first_damaged_line == 3
  expect from_lines([header, lines[0], lines[2]]).first_damaged_line == 3
  expect from_lines([header, lines[1], lines[2]]).first_damaged_line == 2
}

test "histories can be put end to end" {
  both = from_lines([header, entry(1000).to_line(), header, entry(2000).to_line()])
  expect both.first_damaged_line is none and both.boots.size == 1
}
