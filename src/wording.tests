import system
import ./entries { Birth, Entry, ProgramChange }
import ./fixtures { birth, entry, history_of }

test name {
  "nginx"       => "nginx"
  ""            => `""`
  "a b"         => `"a b"`
  "x\" | \\"    => `"x\" | \\"`
  "\t#\r\n\x1b" => `"\u0009#\u000d\u000a\u001b"`
  "café"        => `"café"`
}

expect name(system.decode_file_name([0x61, 0xff])) == `"a\xff"`

fn child(pid: Pid, started: Int, parent: Parent) -> Birth {
  Birth { ..birth(pid, started, "sh"), parent }
}

fn listed(all: [Entry], pids: [Pid]) -> Text {
  var out = ""
  listing(history_of(all), pids, bytes => out.add(bytes.utf8_lossy()))
  out
}

test "a listing has each lifetime's ancestors, programs and uncertain edges" {
  born = [
    child(5, 60, Parent { pid: 7, started: 50, name: "sh" }),
    child(7, 50, Parent { pid: 1, started: 0, name: "init" }),
  ]
  ran = [ProgramChange { pid: 5, program: Program { name: "cat", command: ["cat", "-n"] } }]
  all = [
    Entry { ..entry(1000), born },
    Entry { ..entry(2000, after: 1000), ran },
    Entry { ..entry(3000, after: 2000), gone: [5] },
  ]

  expect listed(all, []) == """
    boot b1, first sampled 1970-01-01T00:16:41.000Z, last sampled 1970-01-01T00:16:43.000Z
    b1/7/50
      started  1970-01-01T00:16:40.050Z
      under    init[1]
      ran      sh, seen from 1970-01-01T00:16:41.002Z to 1970-01-01T00:16:43.000Z
      no end recorded, last seen 1970-01-01T00:16:43.000Z
    b1/5/60
      started  1970-01-01T00:16:40.060Z
      under    sh[7] < init[1]
      ran      sh, seen from 1970-01-01T00:16:41.002Z to 1970-01-01T00:16:41.900Z
      ran      cat "cat -n", seen from 1970-01-01T00:16:42.002Z to 1970-01-01T00:16:42.900Z
      ended    between 1970-01-01T00:16:42.900Z and 1970-01-01T00:16:43.002Z

    """
  expect listed(all, [5]).contains("b1/5/60") and not listed(all, [5]).contains("b1/7/50")
}

test "ancestry doesn't go through another holder of the parent's number, or round in a circle" {
  born = [
    child(5, 60, Parent { pid: 7, started: 10, name: "old" }),
    child(7, 50, Parent { pid: 7, started: 50, name: "loop" }),
  ]
  text = listed([Entry { ..entry(1000), born }], [])
  expect text.contains("under    old[7]\n") and text.contains("under    loop[7]\n")
}

test "a program that only one sample showed has no stretch of time" {
  text = listed([Entry { ..entry(1000), born: [birth(7, 50, "sh")] }], [])
  expect text.contains("  ran      sh, seen once, at about 1970-01-01T00:16:41.000Z\n")
}
