import ./entries { Birth, BootId, Entry, Parent, Program, ProgramChange }
import ./fixtures {
  backup_then_mailer, berlin, birth, entry, history_of, ms, sample, the_backup, the_mailer,
}
import ./machine
import ./spans { Millis }
import ./tracker { Tracker }

const minute = 60_000
const hour = 60 * minute
const day = 24 * hour

// The clock is set so that the boot was at noon.
const noon = 1_799_323_200_000

// Number 7 is a shell from 1.5 s, which runs a worker from about 5 s and ends at about 8 s. From
// 20 s it's a backup.
fn recording() -> List<Entry> {
  shell = Birth {
    ..birth(7, 1500, "sh", alone_from: 502),
    parent: Parent { pid: 1, started: 0, name: "init" },
  }

  worker = ProgramChange {
    pid: 7,
    program: Program { name: "worker", command: ["./worker", "-q"] },
  }

  [
    entry(500, offset: noon),
    Entry { ..entry(1600, after: 500, offset: noon), born: [shell] },
    Entry { ..entry(5500, after: 1600, offset: noon), ran: [worker] },
    Entry { ..entry(8500, after: 5500, offset: noon), gone: [7] },
    Entry { ..entry(15_000, after: 8500, offset: noon), released: [7] },
    Entry { ..entry(20_100, after: 15_000, offset: noon), born: [birth(7, 20_000, "backup")] },
    entry(30_000, after: 20_100, offset: noon),
  ]
}

fn findings(line: Str) -> Findings {
  var layout = layouts.Layout.new([])
  layout.read(line)
}

// The note as it's printed, which is `-` for a line with no number.
fn Annotator.printed_note(self, line: Str) -> Text {
  annotated("", @note(findings(line)), @detail).utf8_lossy().trim_prefix("\t# ")
}

fn note(
  line: Str,
  slack: Duration = 0s,
  all: [Entry] = recording(),
  detail: Detail = :full,
) -> Text {
  recorded = history_of(all).boots
  now = Moment.from_ms(noon + 60_000)
  Annotator.new(recorded, zone.Zone.new_utc(), none, slack, now, detail).printed_note(line)
}

const shell_origin = "started 2027-01-07T12:00:01.500Z, under init[1]"
const backup = "b1/7/20000 probably running backup, started 2027-01-07T12:00:20.000Z"

// The numbers on a line

test "each number on a line gets its own answer" {
  expect note("Jan  7 12:00:03 init[1]: process 7 is slow")
    == "1 unknown; 7 identified: b1/7/1500 running sh, {shell_origin}"
}

test "no number is left out of a line that has many" {
  expect note("Jan  7 12:00:03 pid 5 pid 4 pid 3 pid 2")
    == "5 unknown; 4 unknown; 3 unknown; 2 unknown"
}

test "a number in brackets is found at the end of a line" {
  expect note("Jan  7 12:00:03 started worker[7]\n").starts_with("7 identified: ")
}

test "a line with no number or no time says so" {
  expect note("Jan  7 12:00:03 all is well") == "-"
  expect note("process 7 failed") == "7 undated"
  expect note("2027-01-07 12:00:03 EST process 7 failed") == "7 undated"
}

// Which lifetimes fit

test "a line that a gap could hide another holder of has no identity" {
  expect note("Jan  7 12:00:31 a[7]: x") == "7 uncertain: {backup} | something unrecorded"
}

test "a coarse timestamp lists its candidates" {
  expect note("Jan  7 12:00 a[7]: x")
    == "7 ambiguous: b1/7/1500 probably running sh or worker \"./worker -q\", {shell_origin}"
      + " | {backup} | something unrecorded"
}

test "slack lets a line come after the event that it tells of" {
  expect note("Jan  7 12:00:09 process 7 failed") == "7 unknown"
  expect note("Jan  7 12:00:09 process 7 failed", slack: 1s).starts_with("7 identified: b1/7/1500 ")
  expect note("Jan  7 12:00:09 process 7 failed", slack: forever).starts_with("7 ambiguous: ")
}

// Which program a process was running

test "a line gets the program that its process was running then" {
  expect note("Jan  7 12:00:03 a[7]: x") == "7 identified: b1/7/1500 running sh, {shell_origin}"
  expect note("Jan  7 12:00:06 a[7]: x")
    == "7 identified: b1/7/1500 running worker \"./worker -q\", {shell_origin}"
}

test "at the edges of a program, the process is sure and the program isn't" {
  expect note("Jan  7 12:00:01 a[7]: x")
    == "7 identified: b1/7/1500 probably running sh, {shell_origin}"
  expect note("Jan  7 12:00:05 a[7]: x")
    == "7 identified: b1/7/1500 probably running sh or worker \"./worker -q\", {shell_origin}"
  expect note("Jan  7 12:00:08 process 7 failed")
    == "7 identified: b1/7/1500 probably running worker \"./worker -q\", {shell_origin}"
}

test "a candidate's program goes by its own boot's uptime" {
  other = [
    entry(100, offset: noon - 3000, boot: "b2"),
    entry(9000, after: 100, offset: noon - 3000, boot: "b2"),
  ]
  all = if each(true, false) { recording() + other } else { other + recording() }
  expect note("Jan  7 12:00:03 a[7]: x", all: all)
    == "7 uncertain: b1/7/1500 running sh, {shell_origin} | something unrecorded"
}

test "a note is brief about a long command, a deep tree and a changing title" {
  born = List.filled_by(5, at => {
    Birth { ..birth(7 + at, 100, "sh"), parent: Parent { pid: 8 + at, started: 100, name: "sh" } }
  })

  titles = List.filled_by(5, at => {
    ran = [ProgramChange { pid: 7, program: Program { name: "db", command: ["{at}".repeat(61)] } }]
    Entry { ..entry(1100 + at * 100, after: 1000 + at * 100, offset: noon), ran }
  })

  all = [Entry { ..entry(1000, offset: noon), born }]
    + titles
    + [entry(3000, after: 1500, offset: noon)]
  expect note("Jan  7 12:00:01 pid 7", all: all).ends_with(
    "or db \"{"1".repeat(60)}\"... or 3 more, started 2027-01-07T12:00:00.100Z, "
      + "under sh[8] < sh[9] < sh[10] < ... | something unrecorded"
  )
}

// What a sample may show of a process. It has no command line as a zombie, or during an exec.
table Guise | program: Program {
  first     | Program { name: "py", command: ["first"] }
  second    | Program { name: "py", command: ["second"] }
  blank     | Program { name: "py" }
  renamed   | Program { name: "sh", command: ["first"] }
}

// Records number 7 once a second from 12:00:01. The clock goes back to then every `lap` samples.
fn recording_of(guises: [Guise], lap: Int) -> List<Entry> {
  taken = List.filled_by(guises.size, at => {
    var one = sample(1000 + at * 1000, 400, [(7, 10, 1, "py")])
    offset = noon - at / lap * lap * 1000
    one.offset = Span { from: offset, to: offset }
    one.programs[7] = guises[at].program
    one
  })

  var (following, first) = Tracker.start(BootId { id: "b1", init_started: 0 }, taken[0])
  var all: List<Entry> = [first]
  for at in 1..taken.size {
    if following.observe(taken[at], is_last: at == taken.size - 1) is some(made) { all.push(made) }
  }

  all
}

test "a note is only sure of a program that was seen both before and after the line" (
  guises: [Guise; 8],
) {
  lap = each(8, 4)
  all = recording_of(guises, lap)
  for next in 1..8 {
    if next == lap { continue }
    noted = note("Jan  7 12:00:0{next % lap}.500 pid 7", all: all)
    expect noted.contains(" probably running ") or guises[..next].any(guise => {
      command = guise.program.command.map(word => " \"{word}\"").join("")
      guises[next..].has(guise) and noted.contains(" running {guise.program.name}{command}, ")
    })
  }
}

test "a note is sure of a program if the nearest samples with a command line agree" (
  guises: [Guise; 8],
) {
  all = recording_of(guises, lap: 8)
  for next in 1..8 {
    before = guises[..next].last_where(guise => guise is not :blank)
    after = guises[next..].first_where(guise => guise is not :blank)
    if before is some(:first) and after is some(:first) {
      expect note("Jan  7 12:00:0{next}.500 pid 7", all: all, detail: :short) == "7 identified: py"
    }
  }
}

// Zones and years

// Number 7 is "first" around `boot` + 5 s, and "second" as long after that as `apart` says.
fn twice(boot: Str, apart: Millis) -> List<Entry> {
  offset = ms(boot)
  [
    Entry { ..entry(1000, offset: offset), born: [birth(7, 500, "first")] },
    Entry { ..entry(9000, after: 1000, offset: offset), gone: [7], released: [7] },
    Entry { ..entry(apart, after: 9000, offset: offset), born: [birth(7, apart - 50, "second")] },
    entry(apart + 9000, after: apart, offset: offset),
  ]
}

// The kind of answer that a line gets in Berlin in July 2028, and the programs that it names.
fn gist(all: [Entry], line: Str, year: time.Year? = none) -> Text {
  now = Moment.from_ms(ms("2028-07-01T00:00:00Z"))
  recorded = history_of(all).boots
  words = Annotator.new(recorded, berlin(), year, 0s, now)
    .printed_note(line)
    .words()
    .map(word => copy word)
  words.filter(word => word is "first," | "second," | "unrecorded" or word.ends_with(":")).join(" ")
}

test "a line from the hour that's repeated when summer time ends lists the holder in each" {
  all = twice("2026-10-25T00:30:00Z", apart: 3_600_000)
  expect gist(all, "2026-10-25 02:30:05 a[7]: x") == "ambiguous: first, second,"
  expect gist(all, "2026-10-25 02:30:05 CEST a[7]: x") == "identified: first,"
  expect gist(all, "2026-10-25 02:30:05 CET a[7]: x") == "identified: second,"
  expect gist(all[..2], "2026-10-25 02:30:05 a[7]: x") == "uncertain: first, unrecorded"
}

test "a host's name isn't taken for a half of the day or a zone" {
  all = twice("2026-12-01T01:00:00Z", apart: 12 * 3_600_000)
  expect gist(all, "Dec  1 02:00:05 {each("pm-db", "pm1", "Z440")} a[7]: x", year: 2026)
    == "identified: first,"
}

test "a zone after the year isn't ignored" {
  all = twice("2026-12-01T01:00:00Z", apart: 6 * 3_600_000)
  expect gist(all, "Tue Dec 1 02:00:05 2026 -0500 a[7]: x") == "identified: second,"
}

test "a year before the month isn't ignored" {
  all = twice("2026-12-01T11:00:00Z", apart: 3_600_000)
  expect gist(all, "2025 Dec  1 12:00:05 a[7]: x") == ""
}

test "a line with no year lists the holder in each year of the history" {
  all = twice("2026-12-01T11:00:00Z", apart: 365 * 86_400_000)
  expect gist(all, "Dec  1 12:00:05 a[7]: x") == "ambiguous: second, first,"
  expect gist(all, "Dec  1 12:00:05 a[7]: x", year: 2026) == "identified: first,"
  expect gist(all, "Dec  1 12:00:05 a[7]: x", year: 2027) == "identified: second,"
  expect gist(all[..2], "Dec  1 12:00:05 a[7]: x") == "uncertain: first, unrecorded"
}

test "a line with no year may also be from a year that the clock showed before it was corrected" {
  right = ms("2027-12-31T23:59:00Z")
  all = [
    Entry { ..entry(1000, offset: 0), born: [birth(7, 500, "first")] },
    Entry { ..entry(9000, after: 1000, offset: 0), gone: [7], released: [7] },
    Entry { ..entry(20_000, after: 9000, offset: right), born: [birth(7, 19_000, "second")] },
    entry(90_000, after: 20_000, offset: right),
  ]

  expect gist(all, "Jan  1 01:00:05 a[7]: x") == "ambiguous: second, first, unrecorded"
  expect gist(all, "Jan  1 01:00:25 a[7]: x") == "identified: second,"
  expect gist(all, "Jan  1 01:00:05 a[7]: x", year: 2028) == "identified: second,"
}

// Which time is the line's

const as_backup: Text = "7 identified: {the_backup(7)}"
const as_mailer: Text = "7 identified: {the_mailer(7)}"

// In these lines, EARLY is a time of the backup's, and NOON is one of the mailer's.
fn dated_note(line: Str) -> Text {
  note(
    line.replace("EARLY", "2027-01-05T09:30:00Z").replace("NOON", "2027-01-05T12:00:00Z"),
    all: backup_then_mailer(7),
  )
}

test "a line whose own time can't be read isn't dated by a time in its message" {
  expect note("I0107 12:00:25.123456 pid 7 has a lease from 2027-01-07 12:00:03") == "7 undated"
}

test "a line of JSON is dated by its member for the time" {
  line = each(
    `{"msg":"no snapshot since EARLY","pid":7,"time":"NOON"}`,
    `{"job":{"time":"EARLY"},"pid":7, "@timestamp": "2027-01-05T13:00:00.250+01:00"}`,
    `{"msg":"got \"time\":\"EARLY\"","pid":7,"ts":"NOON","more":"cut sh`,
  )

  expect dated_note(line) == as_mailer
  expect dated_note(`{"time":"EARLY","pid":7,"msg":"next at NOON"}`) == as_backup
  expect dated_note(`{"time":"noon","pid":7,"due":"EARLY"}`) == "7 undated"
}

test "a line of JSON with no such member is dated by a string that's just a timestamp" {
  expect dated_note(`{"msg":"since EARLY","pid":7}`) == "7 undated"
  expect dated_note(`{"msg":"since EARLY","pid":7,"t":{"$date":"2027-01-05T12:00:00.000+00:00"}}`)
    == as_mailer
}

test "a line that begins with an uptime is undated" {
  expect dated_note("[10800.123456] mailer[7]: lease from EARLY has run out") == "7 undated"
  expect dated_note("[   12.345678] process 7 holds a lease until NOON") == "7 undated"
  expect dated_note("[1799150400.123456] mailer[7]: lease from EARLY has run out") == as_mailer
  expect dated_note("[7] NOON lease from EARLY has run out") == as_mailer
}

// Pauses and corrections of the clock

// A boot in which number 7 is `name` throughout. Each sample has an uptime, and the time at which
// the clock then said that the boot began.
fn run_of(boot: Str, name: Str, samples: [(Int, Int)]) -> List<Entry> {
  List.filled_by(samples.size, at => {
    (uptime, offset) = samples[at]
    if at == 0 {
      Entry { ..entry(uptime, offset: offset, boot: boot), born: [birth(7, 1000, name)] }
    } else {
      entry(uptime, after: samples[at - 1].0, offset: offset, boot: boot)
    }
  })
}

const new_year = ms("2027-01-01T09:00:00Z")
const web = "b2/7/1000 running web, started 2027-01-01T09:00:01.000Z"

fn the_day_before() -> List<Entry> {
  run_of("b1", "old", [(5000, new_year - day), (4 * hour, new_year - day)])
}

test "a pause of three days doesn't take away the identities of the lines before it" {
  paused = run_of("b2", "web", [
    (5000, new_year),
    (605_000, new_year),
    (4 * hour, new_year),
    (4 * hour + 200, new_year + 3 * day),
    (8 * hour, new_year + 3 * day),
  ])

  all = each(paused, the_day_before() + paused)
  expect note("2027-01-01T12:00:00Z pid 7", all: all) == "7 identified: {web}"
  expect note("2027-01-02T12:00:00Z pid 7", all: all) == "7 unknown"
  expect note("2027-01-04T15:00:00Z pid 7", all: all) == "7 identified: {web}"
  expect note("2026-12-31T12:00:00Z pid 7", all: the_day_before() + paused)
    == "7 identified: b1/7/1000 running old, started 2026-12-31T09:00:01.000Z"
}

test "a step in a boot's first ten minutes is a correction" {
  later = new_year + 3 * day
  all = run_of("b2", "web", [
    (5000, new_year),
    (300_000, later),
    (605_000, later),
    (4 * hour, later),
  ])
  expect note("2027-01-01T09:02:00Z pid 7", all: all) == "7 uncertain: {web} | something unrecorded"
  expect note("2027-01-04T12:00:00Z pid 7", all: all) == "7 identified: {web}"
}

test "a late step is a correction, if the clock had settled on a time before the last boot's end" {
  slow = new_year - 2 * day

  // A boot with an unset clock doesn't count as the last.
  all = the_day_before()
    + run_of("b0", "early", [(5000, 0)]).first_items(each(0, 1))
    + run_of("b2", "web", [(5000, slow), (605_000, slow), (hour, new_year), (4 * hour, new_year)])
  expect note("2027-01-01T12:00:00Z pid 7", all: all)
    == "7 identified: b2/7/1000 running web, started 2026-12-30T09:00:01.000Z"
}

// A boot that comes some minutes after the last one's end, and is sampled for three hours. Its
// clock may be wrong for its first minute, and it may be paused for some minutes after its second
// hour.
data Plan { down: u16, wrong_at_first: Wrong?, paused: u16 }

type Wrong = in_1970 | slow(u16)

// Returns each boot's entries, from New Year's Day on. Four boots can't reach the next one, after
// which a line with no year could be from either.
fn boots_of(plans: [Plan]) -> List<List<Entry>> {
  var all = List<List<Entry>>(), start = new_year
  for at, plan in plans.first_items(4) {
    start += (Int(plan.down) / 2 + 1) * minute
    first = match plan.wrong_at_first {
      none => start
      some(:in_1970) => 0
      some(:slow(by)) => start - Int(by) * 1000
    }

    resumed = start + Int(plan.paused) * minute
    all.push(run_of("b{at}", "job{at}", [
      (5000, first),
      (minute, start),
      (605_000, start),
      (2 * hour, start),
      (2 * hour + 200, resumed),
      (3 * hour, resumed),
    ]))

    start = resumed + 3 * hour
  }

  all
}

// Some wall times on each side of each sample.
fn times_around(all: [Entry]) -> List<Int> {
  all.flat_map(one => [-hour, -2000, 2000, hour].map(by => one.sampled.from + one.offset.from + by))
}

// The notes on lines from these times, both with a year and without.
fn notes_at(times: [Int], all: [Entry], slack: Duration = 100ms) -> List<Text> {
  recorded = history_of(all).boots
  annotator = Annotator.new(recorded, zone.Zone.new_utc(), none, slack, Moment.from_ms(noon))
  times.flat_map(wall => ["%FT%TZ", "%b %e %T"].map(form => {
    annotator.printed_note("{zone.format(form, Moment.from_ms(wall))} pid 7")
  }))
}

test "a pause after the clock has settled changes no answer for a line from before it" (
  earlier: List<Plan>,
  plan: Plan,
  later: List<Plan>,
) {
  // A later boot that began slow could show the same times again.
  (before, after) =
    (earlier.first_items(2), later.filter(one => one.wrong_at_first is not some(:slow(_))))
  paused = boots_of(before + [plan] + after)
  unpaused = boots_of(before + [Plan { ..plan, paused: 0 }] + after)

  last_sample = paused[before.size][3]
  pause = last_sample.sampled.from + last_sample.offset.from
  times = times_around(paused.join([])).filter(wall => new_year <= wall < pause - 1000)
  expect notes_at(times, paused.join([])) == notes_at(times, unpaused.join([]))
  expect notes_at([pause - hour], paused.join([]))
    .all(one => one.starts_with("7 identified: b{before.size}/"))
}

// Unset clocks

// After the backup and the mailer, a boot that's recorded for half a minute in 1970, and then one
// at 09:00 on 6 January.
fn with_flat_battery() -> List<Entry> {
  next_day = ms("2027-01-06T09:00:00Z")
  backup_then_mailer(7)
    + run_of("b2", "early", [(5000, 0), (30_000, 0)])
    + run_of("b3", "web", [(5000, next_day), (4 * hour, next_day)])
}

test "a boot in 1970 doesn't take away the identities of the boots before it" {
  all = with_flat_battery()
  expect note("2027-01-05T09:30:00Z pid 7", all: all) == as_backup
  expect note(each("2027-01-05T12:00:00Z pid 7", "Jan  5 12:00:00 a[7]: x"), all: all) == as_mailer
  expect note("2027-01-05T20:00:00Z pid 7", all: all)
    == "7 uncertain: {the_mailer(7, "probably running")} | something unrecorded"
  expect note("2027-01-06T12:00:00Z pid 7", all: all)
    == "7 identified: b3/7/1000 running web, started 2027-01-06T09:00:01.000Z"
  expect note("1970-01-01T00:00:20Z pid 7", all: all)
    == "7 uncertain: b2/7/1000 running early, started 1970-01-01T00:00:01.000Z | something unrecorded"
}

test "a line with no year is only from before 2020 if a boot was sampled then, or --year says so" {
  all = with_flat_battery()
  early = "b2/7/1000 running early, started 1970-01-01T00:00:01.000Z"
  expect note("Jan  1 00:00:20 a[7]: x", all: all) == "7 uncertain: {early} | something unrecorded"
  expect note("Jan  1 00:00:40 a[7]: x", all: all) == "7 unknown"
  expect gist(all, "Jan  1 01:00:40 a[7]: x", year: 1970) == "uncertain: unrecorded"

  // Nor is it from the last year before the history, if that's 2019.
  recorded = history_of(run_of("b1", "web", [(5000, ms("2020-01-05T00:00:00Z"))])).boots
  now = Moment.from_ms(ms("2020-01-06T00:00:00Z"))
  annotator = Annotator.new(recorded, zone.Zone.new_utc(), none, 0s, now)
  expect annotator.note(findings("Jan  1 00:00:00 a[7]: x")) == "7 unknown"
  expect annotator.note(findings("Dec 31 23:59:59 a[7]: x")) == "7 undated"
}

test "a line with no year isn't from 2020 just because an unset clock could have run on into it" {
  // Nothing was sampled between these two recordings.
  all = run_of("b0", "early", [(5000, ms("2019-12-31T23:00:00Z"))])
    + run_of("b0", "early", [(9 * day, 100 * day)])
  expect note("Jan  5 12:00:00 a[7]: x", all: all + backup_then_mailer(7)) == as_mailer
}

// A boot that's only sampled with an unset clock, which may step once. It comes before the boot
// that has this place, or after them all.
data Unset { place: u8, began: Before2020, stepped_to: Before2020?, is_long: Bool }

table Before2020 | offset: Int {
  epoch          | 0
  in_2000        | ms("2000-01-01T00:00:00Z")
  end_of_2019    | ms("2019-12-31T23:00:00Z")
}

fn with_unset(boots: [List<Entry>], unset: [Unset]) -> List<Entry> {
  var all = copy boots
  for at, one in unset {
    last = (if one.is_long { 59 * minute } else { 30_000 }, (one.stepped_to else one.began).offset)
    extra = run_of("u{at}", "early", [(5000, one.began.offset), last])
    all.insert(Int(one.place) % (all.size + 1), extra)
  }

  all.join([])
}

test "a boot with an unset clock changes no answer for a line from 2020 or later" (
  plans: List<Plan>,
  unset: List<Unset>,
) {
  boots = boots_of(plans)

  // These are all from 2027. With no year, none of them could be from a sample before 2020.
  times = times_around(boots.join([])).filter(wall => wall >= new_year - 8 * hour) + [noon]
  slack = each(0s, 100ms, 100_000h)
  expect notes_at(times, with_unset(boots, unset), slack) == notes_at(times, boots.join([]), slack)
}

test "a boot with an unset clock changes no answer for a line of 2020 whose slack reaches 2019" (
  unset: List<Unset>,
) {
  eve = ms("2019-12-31T23:00:00Z")
  all = with_unset([run_of("b1", "web", [(5000, eve), (2 * hour, eve)])], unset)
  expect note("2020-01-01T00:00:00Z pid 7", slack: 2m, all: all)
    == "7 identified: b1/7/1000 running web, started 2019-12-31T23:00:01.000Z"
}

// A lifetime that the history has twice

test "a lifetime that's recorded twice has the programs of both records" {
  // The older copy ends before the shell runs the worker.
  older = copy recording()[..2]
  expect note("Jan  7 12:00:06 pid 7", all: older + recording(), detail: :short)
    == "7 uncertain: probably sh or worker | something unrecorded"
}

fn lifetimes_in(text: Str) -> List<Text> {
  text.words().filter(word => word.has('/')).map(word => copy word)
}

test "whichever part of a history is repeated, an answer shows each lifetime once" (
  seed: u32,
  cut: (u8, u8),
) {
  truth = machine.run(seed, 100, offset: noon)
  all = truth.saved.map(one => one.entry)
  again = all.last_items(all.size - min(cut.0 % 20, all.size)).first_items(cut.1)
  times = Set.of(truth.lines.map(line => (line.wall / 1000, line.pid))).keys()

  (once, twice) = (history_of(all).boots, history_of(all + again).boots)
  (utc, now) = (zone.Zone.new_utc(), Moment.from_ms(noon))
  (plain, joined) =
    (Annotator.new(once, utc, none, 0s, now), Annotator.new(twice, utc, none, 0s, now))
  for (second, pid) in times {
    noted = joined.printed_note("{second} pid {pid}")
    shown = lifetimes_in(noted)
    expect Set.of(shown).size == shown.size and noted.contains("ambiguous") == (shown.size > 1)

    // A repeated boot passes for a later one, which can cut short another's time after its last
    // sample.
    stamp = Span { from: second * 1000, to: second * 1000 + 999 }
    for window in plain.timeline.windows([stamp]) {
      boot = once[window.boot]
      for lifetime in boot.lifetimes_of(pid) {
        if lifetime.possible()
            .overlaps(window.uptime.common(Span { from: 0, to: boot.watched.to })) {
          expect shown.has(wording.identity(boot, lifetime))
        }
      }
    }
  }
}

// Short notes

test "a short note shows each lifetime, even if they have one name" {
  all = ["b1", "b2"].flat_map(boot => run_of(boot, "web", [(5000, new_year), (4 * hour, new_year)]))
  expect note("2027-01-01T12:00:00Z pid 7", all: all, detail: :short) == "7 ambiguous: web | web"
}

test "a short note has each name once, in order, and counts those after the third" (
  drawn: List<u8>,
) {
  var all: List<Entry> = [Entry { ..entry(1000, offset: noon), born: [birth(7, 100, "job0")] }]
  var names: List<Text> = ["job0"]
  for at, number in drawn {
    program = Program { name: "job{number % 6}", command: ["step {at}"] }
    next = entry(1200 + at * 200, after: 1000 + at * 200, offset: noon)
    all.push(Entry { ..next, ran: [ProgramChange { pid: 7, program }] })
    names.push_unique(program.name)
  }

  others = if names.size > 3 { " or {names.size - 3} more" } else { "" }
  expect note("Jan  7 12:00 pid 7", slack: forever, all: all, detail: :short)
    == "7 uncertain: probably {names.first_items(3).join(" or ")}{others} | something unrecorded"
}

// Each answer's number and word, in order.
fn verdicts_in(text: Str) -> List<Text> { text.split(';').map(one => copy one.cut(':').0) }

test "a short note has the same numbers, words and count of lifetimes as the full one" (
  plans: List<Plan>,
  unset: List<Unset>,
  numbers: [u8; 3],
) {
  all = with_unset(boots_of(plans), unset.first_items(2)) + recording()
  recorded = history_of(all).boots
  (utc, now, slack) = (zone.Zone.new_utc(), Moment.from_ms(noon), each(100ms, 100_000h))
  full = Annotator.new(recorded, utc, none, slack, now, :full)
  short = Annotator.new(recorded, utc, none, slack, now, :short)

  pids = numbers.map(number => "pid {7 + number % 3}").join(", ")
  for stamp in times_around(all).map(wall => time.format(Moment.from_ms(wall))) + [""] {
    (long, brief) = (full.printed_note("{stamp} {pids}"), short.printed_note("{stamp} {pids}"))
    expect verdicts_in(brief) == verdicts_in(long)
    for part in [" | ", "probably ", "something unrecorded"] {
      expect brief.count(part) == long.count(part)
    }
  }
}

test "with short notes, a line with no number is bare unless sed would take its end for a note" {
  ending = each("", "\r", "\n", "\r\n")
  bare = each("", "\t", "# a", "a # -", "\tat a", "a\t #b", "a\t#b\tc", "a\t#b\rc") + ending
  expect annotated(bare, none, :short) == bare.bytes

  kept = each("\t#", "a\t# -", "\t#0 main ()", "a\r\tb\t#c", "a\t# 7 identified: sh") + ending
  expect annotated(kept, none, :short) == annotated(kept, none, :full)
}

expect annotated("a\t#b\r\r\n", none, :short) == "a\t#b\r\r\n".bytes
