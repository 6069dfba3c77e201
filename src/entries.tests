const saved = `f19829bc {"boot":{"id":"b1","init_started":20},"sampled":{"from":5000,"to":5004},"offset":{"from":70,"to":73},"follows":{"entry":1000,"sample":4900},"gone":[7],"released":[6],"ran":[{"pid":8,"program":{"name":"sh","command":[]}}],"born":[{"pid":9,"started":4950,"alone_from":1004,"parent":{"pid":8,"started":30,"name":"sh"},"program":{"name":"cat","command":["cat","a\nb"]}}]}`

fn sample_entry() -> Entry {
  Entry {
    boot: BootId { id: "b1", init_started: 20 },
    sampled: Span { from: 5000, to: 5004 },
    offset: Span { from: 70, to: 73 },
    follows: Link { entry: 1000, sample: 4900 },
    gone: [7],
    released: [6],
    ran: [ProgramChange { pid: 8, program: Program { name: "sh" } }],
    born: [
      Birth {
        pid: 9,
        started: 4950,
        alone_from: 1004,
        parent: Parent { pid: 8, started: 30, name: "sh" },
        program: Program { name: "cat", command: ["cat", "a\nb"] },
      },
    ],
  }
}

test "the saved form of an entry stays the same" {
  expect sample_entry().to_line() == saved
  expect Entry.from_line(saved) == sample_entry()
}

test "an entry takes one line and reads back, whatever its program is called" (program: Program) {
  entry = Entry { ..sample_entry(), ran: [ProgramChange { pid: 8, program }] }
  expect not entry.to_line().has('\n')
  expect Entry.from_line(entry.to_line()) == entry
}

test "a line that's cut short or has a changed byte is refused" {
  for at in 0..saved.size {
    expect Entry.from_line(saved.bytes[..at]) is none
    var changed = copy saved.bytes
    changed[at] ^= 1
    expect Entry.from_line(changed) is none
  }
}

test "a time that no clock can show is refused, even with the right checksum" {
  body = saved[9..].replace("5004", "9223372036854775807")
  expect Entry.from_line("{checksum(body)} {body}") is none
}
