import ./entries { ProgramChange }
import ./fixtures { birth, entry }

fn boot_of(all: [Entry]) -> Boot {
  var boot = Boot.new(all[0])
  for next in all[1..] {
    if next.boot == boot.id { boot.add(next) }
  }

  boot.end_recording()
  boot
}

fn first() -> Entry { Entry { ..entry(1000), born: [birth(7, 50, "sh")] } }

// When each lifetime of number 7 started, was last seen and was gone by, and when it was alone.
fn edges(boot: Boot) -> List<(Int, Int, Int?, (Int, Int))> {
  boot.lifetimes_of(7)
    .map(one => (one.started, one.last_seen, one.gone_by, (one.alone.from, one.alone.to)))
}

test "a lifetime ends between two samples, and its number is its own until it's released" {
  boot = boot_of([
    first(),
    Entry { ..entry(2000, after: 1000), gone: [7] },
    Entry { ..entry(3000, after: 2000), released: [7] },
    entry(4000, after: 3000),
  ])

  expect edges(boot) == [(50, 1900, 2002, (60, 2900))]
}

test "a change of program comes between two samples" {
  ran = [ProgramChange { pid: 7, program: Program { name: "cat" } }]
  boot = boot_of([first(), Entry { ..entry(2000, after: 1000), ran }, entry(3000, after: 2000)])
  expect boot.lifetimes_of(7)[0].programs.map(one => (one.program.name, one.seen.from, one.seen.to))
    == [("sh", 1002, 1900), ("cat", 2002, 3000)]
}

test "a zombie keeps its program and its number, but the program is no longer seen" {
  program = Program { name: "sh", command: ["sh", "job"] }
  boot = boot_of([
    Entry { ..entry(1000), born: [Birth { ..birth(7, 50, "sh"), program }] },
    Entry {
      ..entry(2000, after: 1000),
      ran: [ProgramChange { pid: 7, program: Program { name: "sh" } }],
    },
    Entry { ..entry(3000, after: 2000), gone: [7] },
  ])

  expect boot.lifetimes_of(7)[0].programs.map(one => (one.program, one.seen.to))
    == [(program, 1900)]
  expect edges(boot) == [(50, 2900, 3002, (60, 3000))]
}

test "a lifetime has no known end if the recording stopped first" {
  expect edges(boot_of([first(), entry(2000, after: 1000)])) == [(50, 2000, none, (60, 2000))]
}

test "a later recording carries a lifetime on, if it sees the same start" {
  again = Entry { ..entry(9000), in_use: [7], born: [birth(7, 50, "sh")] }
  expect edges(boot_of([first(), again])) == [(50, 9000, none, (60, 9000))]
}

test "a process that one sample missed is still one lifetime" {
  boot = boot_of([
    first(),
    Entry { ..entry(2000, after: 1000), gone: [7] },
    Entry { ..entry(3000, after: 2000), released: [7], born: [birth(7, 50, "sh")] },
  ])

  expect edges(boot) == [(50, 3000, none, (60, 3000))]
}

test "a later recording ends a lifetime whose number is free or has a new holder" {
  expect edges(boot_of([first(), Entry { ..entry(9000), in_use: [1] }]))
    == [(50, 1000, 9002, (60, 1000))]
  expect edges(boot_of([
    first(),
    Entry { ..entry(9000), in_use: [7], born: [birth(7, 5000, "sh")] },
  ])) == [(50, 1000, 5009, (60, 1000)), (5000, 9000, none, (5010, 9000))]
}

test "a recording of other trees says nothing about a number that's still in use" {
  expect edges(boot_of([first(), Entry { ..entry(9000), in_use: [7] }]))
    == [(50, 1000, none, (60, 1000))]
}

test "after a lost entry, later ones don't vouch for a lifetime" {
  boot =
    boot_of([first(), entry(3000, after: 2000), Entry { ..entry(4000, after: 3000), gone: [7] }])
  expect edges(boot) == [(50, 1000, none, (60, 1000))]
}

test "around a step, the clock may have had either setting" {
  boot = boot_of([first(), entry(2000, after: 1000), entry(3000, after: 2000, offset: 5)])
  expect boot.eras.map(era => (era.uptime.from, era.uptime.to, era.offset.from))
    == [(0, 3002, 1_000_000), (2900, end_of_time, 5)]
}

test "after a lost entry, a program isn't given to the number's last recorded holder" {
  ran = [ProgramChange { pid: 7, program: Program { name: "cat" } }]
  boot = boot_of([first(), Entry { ..entry(3000, after: 2000), ran }])
  expect boot.lifetimes_of(7)[0].programs.map(one => one.program.name) == ["sh"]
}

test "an ancestor isn't mistaken for another holder of its number" {
  under = Parent { pid: 8, started: each(20, 40), name: "unrecorded" }
  other = Birth { ..birth(8, 30, "other"), parent: Parent { pid: 1, started: 0, name: "init" } }
  boot =
    boot_of([Entry { ..entry(1000), born: [other, Birth { ..birth(7, 50, "sh"), parent: under }] }])
  expect boot.ancestors(boot.lifetimes_of(7)[0]) == [under]
}

test "the settled setting is the first that's read ten minutes or more after the first sample" {
  early = [first(), entry(600_999, after: 1000, offset: 5)]
  expect boot_of(early).settled is none

  // It may be from a later recording.
  settling = entry(601_000, after: each(600_999, none), offset: each(5, 6))
  expect boot_of(early + [settling, entry(700_000, after: 601_000, offset: 7)]).settled
    == settling.offset
}

test "a boot has a set clock if any of its samples showed 2020 or later" {
  set = 1_577_836_800_000
  expect boot_of([entry(1000, offset: set - 1000)]).has_set_clock()
  expect not boot_of([entry(1000, offset: set - 1001)]).has_set_clock()
  expect boot_of([first(), entry(2000, offset: set), entry(3000)]).has_set_clock()

  // The first setting would have reached 2020, but no sample saw it do so.
  expect not boot_of([entry(1000, offset: set - 2000), entry(9000)]).has_set_clock()
}
