import random
import ./entries { Entry }
import ./fixtures { birth, entry, history_of, in_2027, shifted }
import ./machine

// The programs that may have had number 7 between two wall times, with "?" for a gap. The times and
// the entries are both moved on to 2027.
fn who(all: [Entry], from: Int, to: Int) -> Text {
  recorded = history_of(shifted(all, in_2027)).boots
  wall_span = Span { from: in_2027 + from, to: in_2027 + to }
  verdict = judge(recorded, Timeline.of(recorded), 7, [wall_span])
  names = verdict.candidates.map(
    one => copy recorded[one.boot].lifetimes_of(7)[one.index].programs[0].program.name
  )
  answer = names.join(" ") + if verdict.has_gap { "?" } else { "" }
  expect (verdict.identity() is not none) == (names.size == 1 and not answer.ends_with("?"))
  answer
}

// Number 7 is free, then "old" has it from 2.5 s to about 4 s, and "new" from 6.5 s. The counter
// shows that nobody had it from 1 s until "old" did, or after it until 4.9 s.
fn reused(later_offset: Int = 1_000_000) -> List<Entry> {
  [
    entry(1000),
    Entry { ..entry(3000, after: 1000), born: [birth(7, 2500, "old", alone_from: 1002)] },
    Entry { ..entry(4000, after: 3000), gone: [7] },
    Entry { ..entry(5000, after: 4000, offset: later_offset), released: [7] },
    Entry { ..entry(7000, after: 5000, offset: later_offset), born: [birth(7, 6500, "new")] },
    entry(9000, after: 7000, offset: later_offset),
  ]
}

test "a time inside a lifetime names it" {
  expect who(reused(), 1_003_000, 1_003_000) == "old"
  expect who(reused(), 1_007_000, 1_007_999) == "new"
}

test "a time that reaches past a lifetime names it only as far as the number was unused" {
  expect who(reused(), 1_002_000, 1_002_999) == "old"
  expect who(reused(), 1_004_000, 1_004_900) == "old"
  expect who(reused(), 1_004_000, 1_004_901) == "old?"
  expect who(reused(), 1_006_510, 1_006_999) == "new"
  expect who(reused(), 1_006_509, 1_006_999) == "new?"
}

test "a time outside every lifetime names nobody" {
  expect who(reused(), 1_004_003, 1_006_499) == "?"
  expect who(reused(), 0, 0) == "?"
  expect who([], 0, 0) == "?"
}

test "a coarse time lists every lifetime in it" {
  expect who(reused(), 1_004_002, 1_006_500) == "old new?"
}

test "a time that came twice lists the holder at each" {
  expect who(reused(later_offset: 996_000), 1_003_500, 1_003_500) == "old new"
}

test "a time that came twice isn't settled by a holder at just one" {
  expect who(reused(later_offset: 998_000), 1_003_500, 1_003_500) == "old?"
}

test "a time after the recording isn't settled by its last holder" {
  expect who(reused(), 1_008_500, 1_009_499) == "new?"
  expect who(reused(), 4_000_000_000_000, 4_000_000_000_000) == "new?"
}

test "a time in two boots isn't settled, even if both have the same process" {
  other = reused().map(one => Entry { ..one, boot: entry(0, boot: "b2").boot })
  expect who(reused() + other, 1_003_000, 1_003_000) == "old old"
  expect who(reused() + [entry(1000, boot: "b2"), entry(9000, boot: "b2")], 1_003_000, 1_003_000)
    == "old?"
}

data Tally { identified: Int = 0, ambiguous: Int = 0 }

// Judges every line that the simulated machine wrote, and compares that with who really wrote it.
fn check_against_truth(seed: u32, precision: Int, offset: Int) -> Tally {
  truth = machine.run(seed, 150, offset: offset)
  recorded = history_of(truth.saved.map(one => one.entry)).boots
  timeline = Timeline.of(recorded)
  var tally = Tally {}
  for line in truth.lines {
    from = line.wall / precision * precision
    verdict = judge(recorded, timeline, line.pid, [Span { from, to: from + precision - 1 }])
    writer = recorded_writer(recorded, line)
    if verdict.identity() is not none and verdict.identity() != writer {
      expect not truth.has_trace_of(line)
    }

    if writer is some(one) and not verdict.candidates.has(one) {
      expect not (truth.has_trace_of(line) and truth.has_read(line.setting))
    }

    if verdict.identity() is not none { tally.identified += 1 }
    if verdict.candidates.size > 1 { tally.ambiguous += 1 }
  }

  tally
}

fn recorded_writer(recorded: [Boot], line: machine.Line) -> Candidate? {
  boot = try recorded.find_where(one => one.id.id == "{line.boot}")
  index = try recorded[boot].lifetimes_of(line.pid).find_where(one => one.started == line.started)
  Candidate { boot, index }
}

test "no line is given to another process, and its writer is a candidate if it was recorded" (
  seed: u32,
) {
  offset = each(1_000_000, in_2027)
  for precision in [1, 100, 1000] { _ = check_against_truth(seed, precision, offset) }
}

// So that the test above can't pass just because nothing is ever identified.
test "the simulated machine's lines get identities, and some have several candidates" {
  offset = each(1_000_000, in_2027)
  tallies = List.filled_by(30, seed => check_against_truth(u32(seed), 100, offset))
  expect tallies.sum(one => one.identified) > 300 and tallies.sum(one => one.ambiguous) > 30
}

test "entries that are repeated or out of order neither misname a writer nor hide one" (seed: u32) {
  truth = machine.run(seed, 150, has_steady_clock: true, offset: each(1_000_000, in_2027))
  var all = truth.saved.map(one => one.entry), rng = random.new(u64(seed))
  for _ in 0..=rng.below(3) {
    if all.is_empty() { return }
    (from, to) = (rng.below(all.size), rng.below(all.size))
    if rng.below(2) == 0 { all.swap(from, to) } else { all.insert(to, all[from]) }
  }

  recorded = history_of(all).boots
  timeline = Timeline.of(recorded)
  for line in truth.lines {
    wall_span = Span { from: line.wall, to: line.wall }
    verdict = judge(recorded, timeline, line.pid, [wall_span])
    starts =
      verdict.candidates.map(one => recorded[one.boot].lifetimes_of(line.pid)[one.index].started)
    is_recorded =
      recorded.any(boot => boot.lifetimes_of(line.pid).any(one => one.started == line.started))
    expect starts.has(line.started) or (verdict.identity() is none and not is_recorded)
  }
}

test "with a steady clock, a line is identified if its writer was seen before and after" (
  seed: u32,
) {
  truth = machine.run(seed, 150, has_steady_clock: true, offset: each(1_000_000, in_2027))
  recorded = history_of(truth.saved.map(one => one.entry)).boots
  timeline = Timeline.of(recorded)
  for line in truth.lines {
    writer = recorded_writer(recorded, line) else continue
    lifetime = recorded[0].lifetimes_of(line.pid)[writer.index]

    // Allow 6 ms for the reading of the clock, and a tick for each start that the kernel rounds
    // down: this lifetime's, and that of the number's next holder.
    if line.uptime < max(lifetime.started + 10, recorded[0].watched.from) + 6 { continue }
    if line.uptime > lifetime.last_seen - 10 - 6 { continue }
    wall_span = Span { from: line.wall, to: line.wall }
    expect judge(recorded, timeline, line.pid, [wall_span]).identity() == writer
  }
}
