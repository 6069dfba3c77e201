// `annotate` with `--short`.
import server/scenarios { CommandResult, run_command }
import /src/counter { Pid }
import /src/entries { Birth, Entry, ProgramChange }
import /src/fixtures { backup_then_mailer, birth, on_the_fifth, program }
import /src/main { expect_notes, with_machine, write_history }

// Names

test "--short gives a lifetime by its program's name alone" with scenarios {
  expect_notes(backup_then_mailer(), "--short", [
    ("2027-01-05T10:00:00Z backup[4127]: started", "4127 identified: backup"),
    (
      "2027-01-05T12:00:00Z cron[900]: child 4127 failed, pid=300 too",
      "900 identified: cron; 4127 identified: mailer; 300 unknown",
    ),
    ("process 5200 is slow", "5200 undated"),
    (
      "2027-01-05 10:59 pid=4127 failed",
      "4127 ambiguous: probably backup | probably mailer | something unrecorded",
    ),
    (
      "2027-01-05T14:00:00Z pid=4127 failed",
      "4127 uncertain: probably mailer | something unrecorded",
    ),
  ])
}

test "--short quotes and escapes names" with scenarios {
  expect_notes(backup_then_mailer(), "--short --year 2027 --slack 1s", [
    (
      "Jan  5 12:00:00 web1 app[5300]: killed process 5400",
      `5300 identified: "Web Content"; 5400 identified: "a\u0009b\""`,
    ),
  ])
}

test "--short doesn't repeat a name, and counts those after the third" with scenarios {
  born = [(610, 1000, "postgres idle"), (620, 1100, "sh job"), (630, 1200, "sh deploy")].map(
    ((pid, started, command)) => Birth { ..birth(pid, started, ""), program: program(command) }
  )
  changes: List<(Int, List<(Pid, Text)>)> = [
    (3_610_000, [(610, "postgres SELECT"), (620, "env job"), (630, "sh step")]),
    (3_620_000, [(610, "postgres UPDATE"), (620, "sh inner"), (630, "env a")]),
    (3_630_000, [(610, "postgres COMMIT"), (620, "rsync -a"), (630, "nice a")]),
    (3_640_000, [(610, "postgres VACUUM"), (630, "flock a")]),
    (3_645_000, [(630, "make all")]),
    (3_650_000, [(630, "make install")]),
    (14_400_000, []),
  ]

  var all: List<Entry> = [Entry { ..on_the_fifth(5000), born }], after = 5000
  for (at, commands) in changes {
    ran = commands.map(((pid, command)) => ProgramChange { pid, program: program(command) })
    all.push(Entry { ..on_the_fifth(at, after), ran })
    after = at
  }

  expect_notes(all, "--short", [
    ("2027-01-05 09:30 pid=610", "610 identified: postgres"),
    ("2027-01-05 10:00 pid=610", "610 identified: probably postgres"),
    ("2027-01-05 10:00 pid=620", "620 identified: probably sh or env or rsync"),
    ("2027-01-05 10:00 pid=630", "630 identified: probably sh or env or nice or 2 more"),
  ])
}

// Bare lines

test "--short leaves a line with no number bare" with scenarios {
  with_machine(() => {
    write_history(backup_then_mailer())
    before = "2027-01-05T12:00:00Z starting up\r\n\n2027-01-05T12:00:01Z pid=5200 failed"
    after = "\r\n\tat Worker.run(Worker.java:41)\ndone"
    expect run_command("annotate history --short", input: before + after)
      == CommandResult { exit_code: 0, stdout: "{before}\t# 5200 identified: worker{after}" }
  })
}

test "a bare line still counts as matched, continued or unmatched" with scenarios {
  expect_notes(
    backup_then_mailer(),
    "--format '%t %p ' --continues ' ' --short",
    [
      ("2027-01-05 12:00:00,123 5200 ERROR job failed", "5200 identified: worker"),
      ("  in send, line 8", ""),
      ("  child 4127 exited", "4127 identified: mailer"),
      ("-- restart --", ""),
      ("  child 4127 exited", "4127 undated"),
      ("2027-01-05 10:00:00,123 0 ERROR job failed", ""),
      ("  child 4127 exited", "4127 identified: backup"),
    ],
    unmatched: "1, first at line 4",
  )
}

test "with --short, a line whose own text ends like a note still gets one" with scenarios {
  expect_notes(backup_then_mailer(), "--short", [
    ("make all\t# rebuild", "-"),
    ("2027-01-05T12:00:00Z pid=5200 make all\t# rebuild", "5200 identified: worker"),
  ])
}
