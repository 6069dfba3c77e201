// What `list` prints.
import server/scenarios { CommandResult, read_file, run_command, wait, write_file }
import /src/entries { Entry }
import /src/fixtures { birth, entry }
import /src/main {
  history_text, morning_jobs, refusal, spawn, start_recorder, stop, with_machine, write_history,
}

const listed_cron =
  "boot aaaa0001, first sampled 2027-01-05T09:00:05.000Z, last sampled 2027-01-05T11:00:00.000Z\n"
    + "aaaa0001/900/500\n"
    + "  started  2027-01-05T09:00:00.500Z\n"
    + "  under    init[1]\n"
    + "  ran      cron, seen from 2027-01-05T09:00:05.002Z to 2027-01-05T11:00:00.000Z\n"
    + "  no end recorded, last seen 2027-01-05T11:00:00.000Z\n"

test "list gives each lifetime's start, ancestors, programs and end" with scenarios {
  jobs = """
    aaaa0001/4127/1000
      started  2027-01-05T09:00:01.000Z
      under    cron[900] < init[1]
      ran      sh "sh job.sh", seen from 2027-01-05T09:00:05.002Z to 2027-01-05T09:09:59.800Z
      ran      backup "backup --all", seen from 2027-01-05T09:10:00.002Z to 2027-01-05T09:19:59.800Z
      ended    between 2027-01-05T09:29:59.800Z and 2027-01-05T09:30:00.002Z
    aaaa0001/4127/3599900
      started  2027-01-05T09:59:59.900Z
      under    cron[900] < init[1]
      ran      mailer "mailer -q", seen from 2027-01-05T10:00:00.002Z to 2027-01-05T11:00:00.000Z
      no end recorded, last seen 2027-01-05T11:00:00.000Z
    """

  with_machine(() => {
    write_history(morning_jobs())
    expect run_command("list history")
      == CommandResult { exit_code: 0, stdout: "{listed_cron}{jobs}\n" }
  })
}

test "list gives just the chosen numbers, in each boot of two joined histories" with scenarios {
  next_day = entry(5000, offset: 1_799_226_000_000, boot: "bbbb0002")
  rebooted = [Entry { ..next_day, in_use: [900], born: [birth(900, 500, "cron")] }]
  second_boot = """
    boot bbbb0002, first sampled 2027-01-06T09:00:05.000Z, last sampled 2027-01-06T09:00:05.000Z
    bbbb0002/900/500
      started  2027-01-06T09:00:00.500Z
      ran      cron, seen once, at about 2027-01-06T09:00:05.000Z
      no end recorded, last seen 2027-01-06T09:00:05.000Z
    """

  with_machine(() => {
    cut_short = `0badc0de {"boot":`
    write_file("history", history_text(morning_jobs()) + history_text(rebooted) + cut_short)
    expect run_command("list history 900 77")
      == CommandResult { exit_code: 0, stdout: "{listed_cron}{second_boot}\n" }
  })
}

fn listed_identities(arguments: Str) -> List<Text> {
  listed = run_command("list history {arguments}")
  expect listed.exit_code == 0 and listed.stderr == ""
  listed.stdout.lines()
    .filter_map(line => line.strip_prefix("aaaaaaaa/").map(rest => copy rest.cut('/').0))
}

test "a history can be listed while it's being recorded" with scenarios {
  with_machine(() => {
    recording = start_recorder()
    spawn(401, 400, "worker")
    wait(1s)
    expect listed_identities("") == ["400", "401"]
    expect listed_identities("401 77") == ["401"]
    expect run_command("list history 401").stdout.contains("under    super[400] < init[1]\n")
    stop(recording)
  })
}

test "a damaged history is listed as far as it can be, with exit code 1" with scenarios {
  with_machine(() => {
    stop(start_recorder())
    whole = read_file("history") else panic("there's no history")
    write_file("history", whole + "cut short")
    expect listed_identities("") == ["400"]

    write_file("history", whole + "damaged\n")
    listed = run_command("list history")
    expect listed.exit_code == 1 and listed.stdout.contains("aaaaaaaa/400/")
    expect listed.stderr
      == "who-had-that-number: the history is damaged, first at line 4, so some answers are lost\n"
  })
}

test "only a history can be listed" with scenarios {
  with_machine(() => {
    expect run_command("list history") == refusal(`"history": no such file or folder`)
    write_file("history", "a line\n")
    expect run_command("list history") == refusal(`"history" isn't a history of processes`)
  })
}
