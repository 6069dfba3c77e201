// Which time `annotate` takes a line to be from.
import zone
import server/scenarios { main_host, run_command, start_command, wait }
import /src/entries { Entry }
import /src/fixtures { berlin_rule, birth, entry }
import /src/main {
  answer, expect_hourly_jobs, expect_notes, morning_jobs, with_machine, with_machine_in,
  write_history,
}

// Common logs

test "the lines of nginx, Apache, auditd and PHP need no pattern" with scenarios {
  expect_notes(morning_jobs(), "--short", [
    ("2027/01/05 09:15:00 [error] 4127#4127: *5 open() failed", "4127 identified: backup"),
    (
      "[Tue Jan 05 09:25:00.123456 2027] [core:error] [pid 4127:tid 99] x",
      "4127 identified: probably backup",
    ),
    (
      "type=SYSCALL msg=audit(1799145000.123:45): ppid=900 pid=4127 uid=0",
      "900 identified: cron; 4127 identified: mailer",
    ),
    (`10.0.0.1 - - [05/Jan/2027:10:05:00 +0100] "GET /" pid=4127`, "4127 identified: sh"),
    ("[05-Jan-2027 10:15:00 Europe/Berlin] child 4127 exited", "4127 identified: backup"),
    ("2027-01-05 09:45:00 (UTC) pid=4127", "4127 unknown"),
    ("2027-01-05 10:15:00 CET pid=4127", "4127 undated"),
    ("05 Jan 27 10:15 pid=4127", "4127 undated"),
  ])
}

// What a timestamp leaves out

// In Berlin, number 7 is a mailer from 12:00:00.5 on 1 March 2026, and it's gone by 12:00:09.002.
fn write_old_history() {
  offset = 1_772_362_800_000
  all = [
    Entry { ..entry(1000, offset: offset), born: [birth(7, 500, "mailer")] },
    Entry { ..entry(9000, after: 1000, offset: offset), gone: [7] },
    entry(20_000, after: 9000, offset: offset),
  ]

  write_history(all)
}

test "annotate goes by TZ, --year and --slack" with scenarios {
  with_machine_in(berlin_rule, () => {
    write_old_history()
    expect answer("2026-03-01 12:00:05 pid 7") == "identified: mailer"

    wait(24h)
    expect answer("Mar  1 12:00:05 pid 7") == "uncertain: mailer"
    expect answer("Mar  1 12:00:05 pid 7", "--year 2026") == "identified: mailer"

    expect answer("2026-03-01 12:00:09.102 pid 7") == "identified: mailer"
    expect answer("2026-03-01 12:00:09.103 pid 7") == "unknown"
    expect answer("2026-03-01 12:00:09.103 pid 7", "--slack 1s") == "identified: mailer"
  })
}

// Number 7 has been a mailer for the 400 days until now.
fn write_year_long_history() {
  now = main_host().run_function(() => Clock.now()).ms()
  offset = now - 400 * 86_400_000
  all = [
    Entry { ..entry(1000, offset: offset), born: [birth(7, 500, "mailer")] },
    entry(now - offset, after: 1000, offset: offset),
  ]

  write_history(all)
}

fn syslog_line() -> Text {
  zone.format("%b %e %T web a[7]: x\n", main_host().run_function(() => Clock.now()))
}

test "a line that's piped in as it's written isn't taken for last year's" with scenarios {
  with_machine(() => {
    write_year_long_history()
    annotating = start_command("annotate history")
    wait(10s)
    annotating.type_text(syslog_line())
    annotating.close_input()
    expect annotating.wait_for_exit(1s) == 0
    expect annotating.stdout().contains("\t# 7 uncertain: ")
  })
}

test "lines get the same notes as they're written and afterwards" (pauses: [u16; 3])
    with scenarios {
  with_machine(() => {
    write_year_long_history()
    annotating = start_command("annotate history")
    var log = ""
    for seconds in pauses {
      wait(Duration.from_seconds(seconds))
      line = syslog_line()
      annotating.type_text(line)
      log += line
    }

    annotating.close_input()
    expect annotating.wait_for_exit(1s) == 0
    expect annotating.stdout() == run_command("annotate history", input: log).stdout
  })
}

// Zones and PM

test "a zone or a PM that a line states isn't ignored" with scenarios {
  expect_hourly_jobs(each("", "--format %t"), [
    ("2027-01-07 12:30:00 -03:10.0.0.5(5432):app@db:[4127]:LOG: x", "h15"),
    ("2027-01-07 12:30:00 -03::@:[4127]:LOG: x", "h15"),
    ("2027-01-07 12:30:00.250 +04:[local]:app@db:[4127]:LOG: x", "h08"),
    ("2027-01-07 12:30:00 -03: pid=4127", "h15"),
    ("2027-01-07 12:45:00 -03:30 pid=4127", "h16"),
    ("2027-01-07 12:30:00 GMT-0300 pid=4127", "h15"),
    ("2027-01-07 02:30:00 PM pid=4127", "h14"),
    ("2027-01-07 02:30:00 P.M. pid=4127", "h14"),
    ("2027-01-07 12:30:00:123 -0300 pid=4127", none),
    ("2027-01-07 02:30:00:123 PM pid=4127", none),
    ("2027-01-07 12:30:00 (UTC-03:00) pid=4127", none),
    ("2027-01-07 12:30:00 (CET) pid=4127", none),
    ("2027-01-07 12:30:00  -0300 pid=4127", none),
    ("2027-01-07 12:30:00:123 pid=4127", "h12"),
    ("2027-01-07 12:30:00  INFO (main) pid=4127", "h12"),
  ])
}

test "in JSON, a zone's abbreviation may follow an offset" with scenarios {
  expect_hourly_jobs("", [
    (`{"time":"2027-01-07 12:30:00.123 +0000 UTC","pid":4127}`, "h12"),
    (`{"due":"2027-01-07T03:30:00Z","ts":"2027-01-07 12:30:00 +0100 CET","pid":4127}`, "h11"),
    (`{"time":"2027-01-07 12:30:00 +0000 or later","pid":4127}`, none),
  ])
}

// The message

test "the start of a message isn't taken for a zone or a PM" with scenarios {
  expect_hourly_jobs(each("", "--format %t", "--format '%t '"), [
    ("2027-01-07T12:30:00Z -11 returned by pid 4127", "h12"),
    ("2027-01-07T12:30:00.123456789Z +10 workers, pid 4127", "h12"),
    ("2027-01-07T12:30:00Z +01:00:07 elapsed, pid 4127", "h12"),
    ("2027-01-07T12:30:00Z -5 returned by pid 4127", "h12"),
    ("2027-01-07T12:30:00+00:00 -11 returned by pid 4127", "h12"),
    ("2027-01-07 12:30:00 +10ms pid=4127", "h12"),
    ("2027-01-07 12:30:00 +10,000 rows from pid 4127", none),
    ("2027-01-07 02:30:00 pm=dynamic pid=4127", none),
    ("2027/01/07 02:30:00 pm/main.go:12: pid=4127", none),
    ("2027-01-07 12:30:00 -11 pid=4127", "h23"),
  ])
}

test "a date in the message isn't used if the line's own time comes first" with scenarios {
  expect_hourly_jobs("", [
    ("01/07/2027:12:30:00 pid=4127 due 2027-01-07 03:30:00", none),
    ("ERROR:12:30:00 pid=4127 due 2027-01-07 03:30:00", none),
    ("12:30:00::ERROR:: pid=4127 due 2027-01-07 03:30:00", none),
    ("2027-01-07 24:30:00 pid=4127 due 2027-01-07 03:30:00", none),
    ("2027-01-07 23:59:60 pid=4127 due 2027-01-07 03:30:00", none),
    ("10.0.0.11:22 2027-01-07 12:30:00 pid=4127", "h12"),
    ("00:16:35:01:02:03 2027-01-07 12:30:00 pid=4127", "h12"),
  ])
}
