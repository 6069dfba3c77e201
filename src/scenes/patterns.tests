// `annotate` with `--format` and `--continues`.
import server/scenarios { run_command, write_file }
import /src/entries { header }
import /src/fixtures { backup_then_mailer, the_backup, the_mailer }
import /src/main { expect_hourly_jobs, expect_notes, refusal, with_machine }

const backup: Text = "4127 identified: {the_backup()}"
const mailer: Text = "4127 identified: {the_mailer()}"

const worker =
  "5200 identified: aaaa0001/5200/2000 running worker, started 2027-01-05T09:00:02.000Z"

const either: Text = "4127 ambiguous: {the_backup(verb: "probably running")}"
  + " | {the_mailer(verb: "probably running")} | something unrecorded"

// Lines that match

test "patterns find the numbers and the time in each kind of line" with scenarios {
  options = "--format '%p:%* %t' --format '<%*>1 %t %* %* %p ' --format '%t %* %p ---'"
  expect_notes(backup_then_mailer(), options, [
    (
      "4127:M 05 Jan 2027 12:00:00.123 * Background saving started by pid 5200",
      "{mailer}; {worker}",
    ),
    ("<30>1 2027-01-05T10:30:00.5+01:00 web1 backup 4127 - - pid=4127 is done", backup),
    (
      "2027-01-05T12:00:00.123Z  INFO 5200 --- [main] App : child 4127 failed",
      "{worker}; {mailer}",
    ),
    ("0:M 05 Jan 2027 12:00:00.123 * nobody", "-"),
    ("99999999999999999999:M 05 Jan 2027 12:00:00.123 * pid 5200", worker),
  ])
}

test "a time may be given in parts" with scenarios {
  options = "--format '%d.%m.%Y %H:%M:%S,%p' --format '%b %d, %Y %H:%M %z %p'"
    + " --format 'E%m%d %H:%M:%S.%f %p ' --year 2027"
  expect_notes(backup_then_mailer(), options, [
    ("5.1.2027 9:30:00,4127,saved", backup),
    ("05.01.2027 10:59:59,4127,whole second", either),
    ("04.01.2027 12:00:00,4127,the day before", "4127 unknown"),
    ("30.02.2027 12:00:00,4127,no such day", "4127 undated"),
    ("Jan  5, 2027 05:59 -0500 4127 whole minute", either),
    ("E0105 10:59:59.123456    4127 main.go:7] failed", backup),
  ])
}

test "a time may be a count since 1970, in JSON too" with scenarios {
  options = `--format '%*"time":%L' --format '%*"ts":%s'`
    + ` --format '%*"__REALTIME_TIMESTAMP":"%U"' --format '%p %s'`
  expect_notes(backup_then_mailer(), options, [
    (`{"level":50,"time":1799146799123,"pid":4127,"msg":"failed"}`, backup),
    (`{"pid":4127,"ts":1799146799.1}`, backup),
    (`{"pid":4127,"ts":1799146799}`, either),
    (`{"ts":1799141400,"time":1799150400000,"pid":4127}`, mailer),
    (`{"_PID":"4127","__REALTIME_TIMESTAMP":"1799150400123456"}`, mailer),
    ("4127  1799150400.123456 close(3) = 0", mailer),
    (`{"pid":4127,"ts":179915040000000000000000}`, "4127 undated"),
  ])
}

test "%* takes the fewest bytes that it can, and never splits a number" with scenarios {
  options = "--format '%*%Y%m%d-%H%M%S %*%% %p>%p' --slack 2s"
  expect_notes(
    backup_then_mailer(),
    options,
    [
      ("job 20270105-120000 cpu 97% 5200>4127", "{worker}; {mailer}"),
      ("pid=5200 20270105-110001 cpu 5% of 80% 4127>4127", "{either}; {worker}"),
      ("pid=5200 920270105-120000 cpu 97% 4127>4127", "5200 undated"),
    ],
    unmatched: "1, first at line 3",
  )
}

test "an entry's later lines have the time of its first" with scenarios {
  options = "--format '%Y-%m-%d %H:%M:%S UTC [%p-' --continues ' ' --continues HINT:"
  expect_notes(
    backup_then_mailer(),
    options,
    [
      ("\tProcess 4127: the end of an entry in another file", "4127 undated"),
      ("2027-01-05 12:00:00 UTC [5200-1] ERROR:  deadlock detected", worker),
      ("HINT:  See the server's log.", "-"),
      ("\tProcess 4127: UPDATE jobs SET at = '2027-01-05 09:30:00'", mailer),
      ("2027-02-30 12:00:00 UTC [5200-2] ERROR:  deadlock detected", "5200 undated"),
      ("\tProcess 4127 waits", "4127 undated"),
      ("2027-01-05 09:30:00 UTC [5200-3] ERROR:  deadlock detected", worker),
      ("  Process 4127 waits", backup),
      ("--", "-"),
      ("\tProcess 4127 waits", "4127 undated"),
    ],
    unmatched: "1, first at line 9",
  )
}

// Lines that don't

test "a line that matches nothing is undated, and is reported at the end" with scenarios {
  options = `--format '%*" time=%t'`
  expect_notes(
    backup_then_mailer(),
    options,
    [
      (`msg="no snapshot since 2027-01-05T09:30:00Z" time=2027-01-05T12:00:00Z pid=4127`, mailer),
      ("2027-01-05T12:00:00Z mailer[4127]: another layout", "4127 undated"),
      ("", "-"),
      (`msg="no number" time=2027-01-05T12:00:00Z`, "-"),
    ],
    unmatched: "2, first at line 2",
  )
}

test "unmatched lines don't change the exit code for a damaged history" with scenarios {
  with_machine(() => {
    write_file("history", "{header}\ndamaged\n")
    annotated = run_command("annotate history --format %t", input: "pid 7\n")
    expect annotated.exit_code == 1 and annotated.stderr.contains("damaged, first at line 2")
    expect annotated.stderr.ends_with("unmatched lines: 1, first at line 1\n")
  })
}

// Bad patterns

test "a bad pattern is refused before the history is read" with scenarios {
  with_machine(() => {
    expect run_command("annotate history --format '%t %p' --format '%p %H:%M:%S'", input: "a\n")
      == refusal("--format '%p %H:%M:%S' has no month")
    expect run_command("annotate history --format ''") == refusal("--format '' is empty")
    expect run_command(`annotate history --format '--"%q'`)
      == refusal(`--format '--"%q' has the unknown field %q`)
  })
}

test "--continues needs a format, and can't have a number or a time" with scenarios {
  with_machine(() => {
    expect run_command("annotate history --format '%t %p' --continues 'at %p'", input: "a\n")
      == refusal("--continues 'at %p' has a field other than %* and %%")
    expect run_command("annotate history --continues ---")
      == refusal("--continues '---' needs a --format")
  })
}

// README.md's patterns

const readme: [u8] = embed "../../README.md"

fn from_readme(options: Str) -> Str {
  expect readme.contains("`{options}`")
  options
}

test "README.md's pattern reads Redis" with scenarios {
  expect_notes(backup_then_mailer(), from_readme("--format '%p:%* %t'"), [
    (
      "4127:M 05 Jan 2027 12:00:00.123 * Background saving started by pid 5200",
      "{mailer}; {worker}",
    ),
    ("4127:C 05 Jan 2027 09:30:00.123 - 5 clients connected", backup),
  ])
}

test "README.md's patterns read RFC 5424" with scenarios {
  expect_notes(
    backup_then_mailer(),
    from_readme("--format '<%*>1 %t %* %* %p ' --format '<%*>1 %t '"),
    [
      (`<165>1 2027-01-05T10:30:00.000003+01:00 10.0.0.1 app 4127 ID47 [a@1 b="3"] done`, backup),
      ("<3>1 2027-01-05T12:00:00Z web1 kernel - - - oom-kill:task=mailer,pid=4127", mailer),
    ],
  )
}

test "README.md's patterns read glog" with scenarios {
  info = from_readme("--format 'I%m%d %H:%M:%S.%f %p '")
  options = ["I", "W", "E", "F"].map(level => info.replace("I", level)).join(" ")
  expect_notes(backup_then_mailer(), options, [
    ("I0105 09:30:00.123456    4127 main.go:7] next at 2027-01-05 12:00:00", backup),
    ("F0105 12:00:00.123456 4127 main.cc:7] failed", mailer),
  ])
}

test "README.md's pattern reads pino" with scenarios {
  expect_notes(backup_then_mailer(), from_readme(`--format '{"level":%*,"time":%L,"pid":%p'`), [
    (`{"level":50,"time":1799150400123,"pid":4127,"job":{"time":1799141400000}}`, mailer),
  ])
}

test "README.md's pattern reads the journal's JSON" with scenarios {
  expect_notes(backup_then_mailer(), from_readme(`--format '%*"__REALTIME_TIMESTAMP":"%U"'`), [
    (
      `{"_PID":"4127","MESSAGE":"2027-01-05 09:30","__REALTIME_TIMESTAMP":"1799150400123456"}`,
      mailer,
    ),
    (`{"__REALTIME_TIMESTAMP":"1799141400123456","SYSLOG_PID":"4127","_PID":"4127"}`, backup),
  ])
}

test "README.md's patterns read a deadlock report from Postgres" with scenarios {
  expect_notes(backup_then_mailer(), from_readme("--format '%t [%p] ' --continues ' '"), [
    ("2027-01-05 12:00:00.123 UTC [5200] ERROR:  deadlock detected", worker),
    ("2027-01-05 12:00:00.123 UTC [5200] DETAIL:  Process 5200 waits for ShareLock", worker),
    ("\tProcess 4127 waits for ShareLock; blocked by process 5200.", "{mailer}; {worker}"),
    ("\tProcess 4127: UPDATE jobs SET at = '2027-01-05 09:30:00'", mailer),
    ("2027-01-05 06:30:00.123 -03 [4127] LOG:  checkpoint starting: time", backup),
  ])
}

test "README.md's pattern reads a time that's otherwise doubtful" with scenarios {
  expect_hourly_jobs(from_readme("--format '%Y-%m-%d %H:%M:%S:%f %z'"), [
    ("2027-01-07 12:30:00:123 -0300 pid=4127", "h15"),
  ])
}
