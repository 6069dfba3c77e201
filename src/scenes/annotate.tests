// What `annotate` prints, and how it treats its log and its history.
import server/scenarios { run_command, start_command, write_file }
import /src/entries { Entry, header }
import /src/fixtures { backup_then_mailer, birth, child_of, on_the_fifth }
import /src/main {
  expect_notes, history_text, hourly_jobs, morning_jobs, refusal, start_recorder, stop,
  with_machine, write_history,
}

// Answers

test "without --short, every line gets its note in full" with scenarios {
  expect_notes(backup_then_mailer(), "", [
    (
      "2027-01-05T12:00:00Z pid=4127 failed",
      "4127 identified: aaaa0001/4127/7199900 running mailer \"mailer -q\", "
        + "started 2027-01-05T10:59:59.900Z, under cron[900]",
    ),
    ("  in send, line 8", "-"),
    ("", "-"),
    ("done", "-"),
  ])
}

test "a full note has three ancestors and 60 bytes of a command line" with scenarios {
  sshd = child_of(birth(1, 0, "init"), 10, 100, "sshd")
  bash = child_of(sshd, 11, 200, "bash")
  make = child_of(bash, 12, 300, "make")
  born = [sshd, bash, make, child_of(make, 13, 400, "cc {"0123456789".repeat(6)}")]
  all = [
    Entry { ..on_the_fifth(5000), in_use: [10, 11, 12, 13], born },
    on_the_fifth(3_600_000, after: 5000),
  ]

  expect_notes(all, "", [
    (
      "2027-01-05T09:30:00Z pid=12",
      "12 identified: aaaa0001/12/300 running make \"make\", "
        + "started 2027-01-05T09:00:00.300Z, under bash[11] < sshd[10] < init[1]",
    ),
    (
      "2027-01-05T09:30:00Z pid=13",
      "13 identified: aaaa0001/13/400 running cc "
        + `"cc 012345678901234567890123456789012345678901234567890123456"..., `
        + "started 2027-01-05T09:00:00.400Z, under make[12] < bash[11] < sshd[10] < ...",
    ),
  ])
}

test "after a step back, a time has the candidates of each moment that showed it" with scenarios {
  expect_notes(morning_jobs(step_back: 3_000_000), "--short", [
    ("2027-01-05T09:05:00Z pid=4127", "4127 identified: sh"),
    ("2027-01-05T09:15:00Z pid=4127", "4127 ambiguous: backup | mailer"),
    ("2027-01-05T09:45:00Z pid=4127", "4127 uncertain: mailer | something unrecorded"),
    ("2027-01-05T10:05:00Z pid=4127", "4127 identified: mailer"),
  ])
}

test "a history that's joined to a copy of itself shows a lifetime once" with scenarios {
  expect_notes(hourly_jobs() + hourly_jobs(), "--short", [
    ("2027-01-07 12:30:00 pid=4127", "4127 uncertain: h12 | something unrecorded"),
  ])
}

// The log's own bytes

table Piece | bytes: List<u8> {
  mention   | "2027-03-01T09:00:01Z pid 400".bytes
  note      | "\t# -".bytes
  hash      | ['#']
  feed      | ['\n']
  carriage  | ['\r']
  tab       | ['\t']
  nul       | [0]
  not_utf8  | [0xff]
  byte_mark | [0xef, 0xbb, 0xbf]
}

test "taking the notes off gives back the log, byte for byte" (pieces: List<Piece>) with scenarios {
  with_machine(() => {
    stop(start_recorder())
    log = pieces.flat_map(piece => piece.bytes)
    write_file("log", log)
    options = each("", "--format %t --continues ' '", "--format '%*%s%*\r' --continues %*")
    annotating = start_command("annotate history log {options} {each("", "--short")}")
    expect annotating.wait_for_exit(1m) == 0

    var restored = List<u8>(), is_in_note = false
    output = annotating.stdout_bytes()
    for at, byte in output {
      rest_of_line = output[at + 1..].cut('\n').0
      rest = rest_of_line.strip_suffix("\r") else rest_of_line

      // This is what README.md's sed takes for a note.
      if byte == '\t' and rest.starts_with("#") and not rest.any(next => next is '\t' | '\r') {
        is_in_note = true
      }

      if byte is '\r' | '\n' { is_in_note = false }
      if not is_in_note { restored.push(byte) }
    }

    expect restored == log
  })
}

// A damaged history, and files that can't be read

test "annotate reports a damaged history, and input that it can't read" with scenarios {
  with_machine(() => {
    write_file("history", "{header}\ndamaged\n")
    annotated = run_command("annotate history -", input: "Jan  7 12:00:00 a[7]: x\r\nlast")
    expect annotated.stdout == "Jan  7 12:00:00 a[7]: x\t# 7 unknown\r\nlast\t# -"
    expect annotated.exit_code == 1 and annotated.stderr.contains("damaged, first at line 2")
    expect run_command("annotate history log") == refusal(`"log": no such file or folder`)
  })
}

test "a damaged line only costs the later identities of the processes then alive" with scenarios {
  rows = [
    ("2027-01-05T09:15:00Z pid=4127", "4127 identified: backup"),
    ("2027-01-05T09:45:00Z pid=4127", "4127 uncertain: probably backup | something unrecorded"),
    (
      "2027-01-05T10:30:00Z cron[900]: child 4127 failed",
      "900 uncertain: probably cron | something unrecorded; 4127 identified: mailer",
    ),
  ]

  with_machine(() => {
    write_file("history", history_text(morning_jobs()).replace(`"gone":[4127]`, `"gone":[4128]`))
    log = rows.map(row => "{row.0}\n").join("")
    annotated = run_command("annotate history --short", input: log)
    expect annotated.stdout == rows.map(((line, note)) => "{line}\t# {note}\n").join("")
    expect annotated.exit_code == 1 and annotated.stderr.contains("first at line 5")
  })
}

test "annotate refuses a log and a history that are the wrong way round" with scenarios {
  with_machine(() => {
    write_history(morning_jobs())
    write_file("app.log", "2027-01-05T09:15:00Z pid=4127\n")
    expect run_command("annotate app.log history")
      == refusal(`"app.log" isn't a history of processes`)
  })
}
