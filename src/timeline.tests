import ./entries { Entry }
import ./fixtures { entry, history_of, in_2027, shifted }

// The boots and uptimes at which the clock may have shown this time, and whether it was watched.
// That has to be the same in both views.
fn place(all: [Entry], time: Int) -> (List<(Int, Int)>, Bool) {
  expect place_once(shifted(all, in_2027), in_2027 + time) == place_once(all, time)
  place_once(all, time)
}

fn place_once(all: [Entry], time: Int) -> (List<(Int, Int)>, Bool) {
  timeline = Timeline.of(history_of(all).boots)
  wall_spans = [Span { from: time, to: time }]
  (
    timeline.windows(wall_spans).map(one => (Int(one.boot), one.uptime.from)),
    timeline.is_watched(wall_spans),
  )
}

// A recording from 1 s to 9 s after the boot.
fn recording(boot: Str, offset: Int) -> List<Entry> {
  [entry(1000, offset: offset, boot: boot), entry(9000, after: 1000, offset: offset, boot: boot)]
}

fn stepped_to(offset: Int) -> List<Entry> {
  [
    entry(1000, offset: 100_000),
    entry(5000, after: 1000, offset: offset),
    entry(9000, after: 5000, offset: offset),
  ]
}

test "only the time between a boot's first and last samples is watched" {
  all = recording("b1", 100_000)
  expect place(all, 50_000) == ([], false)
  expect place(all, 100_500) == ([(0, 500)], false)
  expect place(all, 105_000) == ([(0, 5000)], true)
  expect place(all, 120_000) == ([(0, 20_000)], false)
}

test "a time comes twice if the clock steps back over it" {
  expect place(stepped_to(98_000), 102_000) == ([(0, 2000)], true)
  expect place(stepped_to(98_000), 104_000) == ([(0, 4000), (0, 6000)], true)
  expect place(stepped_to(98_000), 106_000) == ([(0, 8000)], true)
}

test "a time never comes if the clock steps over it" {
  expect place(stepped_to(102_000), 106_000) == ([], true)
  expect place(stepped_to(102_000), 108_000) == ([(0, 6000)], true)
}

test "a boot is over when the next one begins" {
  all = recording("b1", 100_000) + recording("b2", 200_000)
  expect place(all, 105_000) == ([(0, 5000)], true)
  expect place(all, 150_000) == ([(0, 50_000)], false)
  expect place(all, 205_000) == ([(1, 5000)], true)
}

test "if the clock goes back at a reboot, the old boot may have run on until a later one" {
  all = recording("b1", 100_000) + recording("b2", 103_000) + recording("b3", 200_000)
  expect place(all, 105_000) == ([(0, 5000), (1, 2000)], true)
  expect place(all, 111_000) == ([(0, 11_000), (1, 8000)], false)
  expect place(all, 205_000) == ([(2, 5000)], true)
}

test "a boot that starts in 1970 and is then corrected doesn't blur the one before" {
  corrected = [
    entry(1000, offset: 0, boot: "b2"),
    entry(2000, after: 1000, offset: 200_000, boot: "b2"),
    entry(9000, after: 2000, offset: 200_000, boot: "b2"),
  ]

  all = recording("b1", 100_000) + corrected
  expect place(all, 105_000) == ([(0, 5000)], true)
  expect place(all, 205_000) == ([(1, 5000)], true)
  expect place(all, 1500) == ([(1, 1500)], false)  // An unrecorded boot may have shown that too.
}

// The boot began at 200 s by its first setting, which was then put back by 50 s.
fn put_back() -> List<Entry> {
  [
    entry(1000, offset: 200_000, boot: "b2"),
    entry(2000, after: 1000, offset: 150_000, boot: "b2"),
    entry(90_000, after: 2000, offset: 150_000, boot: "b2"),
  ]
}

test "a step back to before a boot's start doesn't hide what ran unrecorded then" {
  expect place(put_back(), 170_000) == ([(0, 20_000)], false)
  expect place(put_back(), 210_000) == ([(0, 60_000)], true)

  all = recording("b1", 100_000) + put_back()
  expect place(all, 170_000) == ([(0, 70_000), (1, 20_000)], false)
  expect place(all, 210_000) == ([(1, 60_000)], true)
}

test "a step back to before the last boot's end doesn't cost the rest of a boot its answers" {
  expect place(recording("b1", 190_000) + put_back(), 210_000) == ([(1, 60_000)], true)
}

test "the period runs from the first sample to now, unless the clock has since been set back" {
  recorded = history_of(recording("b1", in_2027 + 100_000)).boots
  first = in_2027 + 101_000
  expect period(recorded, in_2027 + 500_000) == Span { from: first, to: in_2027 + 500_000 }
  expect period(recorded, in_2027 + 105_000) == Span { from: first, to: in_2027 + 109_000 }
  expect period(history_of(shifted(stepped_to(50_000), in_2027)).boots, 0).to == in_2027 + 105_002
}

test "times that boots showed before they were corrected are joined where they overlap" {
  all = recording("b1", 100_000)
    + recording("b2", 5000)
    + recording("b3", 0)
    + recording("b4", 50_000)
  expect sampled_before(history_of(all).boots, 101_000)
    == [Span { from: 1000, to: 14_000 }, Span { from: 51_000, to: 59_000 }]
}

// Its clock has these settings at its first sample, ten minutes later, and after an hour.
fn settling(first: Int, settled: Int, last: Int) -> List<Entry> {
  [
    entry(1000, offset: first, boot: "b2"),
    entry(601_000, after: 1000, offset: settled, boot: "b2"),
    entry(3_600_000, after: 601_000, offset: last, boot: "b2"),
  ]
}

fn last_start(all: [Entry]) -> Int {
  set_starts(history_of(all).boots).last()?.latest else panic("no boot has a set clock")
}

test "a boot's start goes by the later of its first and settled settings, if that can be right" {
  (set, late) = (1_577_836_800_000, 1_800_000_000_000)
  expect last_start(settling(0, set, late)) == set
  expect last_start(settling(set + 5, set, late)) == set + 5
  expect last_start(settling(0, set - 1, late)) == late
  expect last_start(settling(0, late, set)) == late

  // The boot before was last sampled 9 s after its start.
  expect last_start(recording("b1", set) + settling(0, set + 9001, late)) == set + 9001
  expect last_start(recording("b1", set) + settling(0, set + 9000, late)) == late
}

test "a line from before 2020 goes by a boot's last setting, even if its clock had settled" {
  expect place_once(settling(0, in_2027, 0), 300_000) == ([(0, 300_000)], true)
}
