// These tests run the real main on a simulated machine, with a /proc that they write themselves.
import server/scenarios {
  CommandResult, HostProcess, main_host, read_file, run_command, start_command, wait, write_file,
}
import time
import unix
import zone
import ./entries { Birth, Entry, Exec, Link, Parent, Program, header }
import ./fixtures {
  backup_then_mailer, berlin_rule, birth, child_of, entry, on_the_fifth, program, the_backup,
  the_mailer,
}

fn with_machine(scene: fn()) { with_machine_in("UTC", scene) }

fn with_machine_in(time_zone: Str, scene: fn()) {
  scenarios.run(main, autostart: false, settings: ["TZ={time_zone}"], () => {
    mount_proc("aaaaaaaa-1")
    scene()
  })
}

fn mount_proc(boot_id: Str) {
  write_file("/proc/self/status", "NSpid:\t4242\n")
  write_file("/proc/sys/kernel/pid_max", "32768\n")
  write_file("/proc/sys/kernel/random/boot_id", "{boot_id}\n")
  spawn(1, 0, "init")
  spawn(400, 1, "super")
}

fn uptime() -> Int {
  main_host().run_function(() => unix.Process.read_clock(:since_boot)) / 1_000_000
}

// Starts a process, and moves the kernel's counter on to its number.
fn spawn(pid: Pid, parent: Int, name: Str, session: Int = 0) {
  zeros = "0 ".repeat(15)
  write_file("/proc/{pid}/stat", "{pid} ({name}) S {parent} 0 {session} {zeros}{uptime() / 10} 0\n")
  write_file("/proc/{pid}/cmdline", "{name}\0-v\0")
  write_file("/proc/loadavg", "0 0 0 1/5 {pid}\n")
  write_file("/proc/stat", "cpu 0\nprocesses {pid}\n")
}

fn end(pid: Pid) { scenarios.remove_file("/proc/{pid}/stat") }

fn make_zombie(pid: Pid) {
  stat = read_file("/proc/{pid}/stat") else panic("there's no such process")
  write_file("/proc/{pid}/stat", stat.replace(") S ", ") Z "))
  write_file("/proc/{pid}/cmdline", "")
}

// Returns once the recorder has taken its first sample.
fn start_recorder(arguments: Str = "400") -> HostProcess {
  process = start_command("record history {arguments}")
  wait(100ms)
  expect process.exit_code() is none and process.stderr() == ""
  process
}

fn stop(recording: HostProcess) {
  recording.signal(:term)
  expect recording.wait_for_exit(1s) == 0
}

fn refusal(message: Str) -> CommandResult {
  CommandResult { exit_code: 2, stderr: "who-had-that-number: {message}\n" }
}

fn saved_entries() -> List<Entry> {
  text = read_file("history") else panic("there's no history")
  expect text.lines()[0] == header
  text.lines()[1..].map(line => Entry.from_line(line) else panic("damaged: {line}"))
}

test "the recorder follows a tree, and stops soon after its last process" with scenarios {
  with_machine(() => {
    recording = start_recorder()
    spawn(401, 400, "worker")
    spawn(402, 1, "stranger")
    wait(1s)
    end(400)
    wait(10s)
    end(401)
    expect recording.wait_for_exit(2s) is none
    expect recording.wait_for_exit(1s) == 0

    expect saved_entries().flat_map(entry => entry.born.map(born => born.pid)) == [400, 401]
    expect saved_entries().flat_map(entry => entry.gone) == [400, 401]
  })
}

test "a signal ends the recording with a last sample" with scenarios {
  with_machine(() => {
    recording = start_recorder("400 --interval 1h")
    spawn(401, 400, "worker")
    recording.signal(each(:int, :term, :hup))
    expect recording.wait_for_exit(1s) == 0
    expect saved_entries().map(entry => entry.born.size) == [1, 1]
  })
}

test "of two recorders that start at once, one gets the history" with scenarios {
  with_machine(() => {
    both = [start_command("record history 400"), start_command("record history 1")]
    wait(1s)
    expect both.map(one => one.stderr()).sorted()
      == ["", "who-had-that-number: another recorder is writing to history\n"]
    for one in both {
      if one.exit_code() is none { stop(one) }
    }

    expect saved_entries().count(entry => entry.follows is none) == 1
  })
}

test "a recorder removes the part of a line that a crash left" with scenarios {
  with_machine(() => {
    write_file("history", "{header}\n" + "x".repeat(each(0, 1, 4096, 9000)))
    stop(start_recorder())
    expect saved_entries().size == 2
  })
}

test "the recorder leaves another file alone" with scenarios {
  with_machine(() => {
    write_file("app.log", "a line\nand part of one")
    expect run_command("record app.log 400") == refusal(`"app.log" isn't a history of processes`)
    expect read_file("app.log") == "a line\nand part of one"
  })
}

test "the recorder says when it can't start or can't save" with scenarios {
  with_machine(() => {
    expect run_command("record history 400 77") == refusal("there's no process 77")
    expect run_command("record history 0").exit_code == 2
    expect run_command("record history 400 --interval 0s").exit_code == 2

    recording = start_recorder()
    scenarios.set_disk_fault(:full)
    expect recording.wait_for_exit(6s) == 2
    expect recording.stderr().contains("history")
  })
}

test "a recorder with no process to record makes no history" with scenarios {
  with_machine(() => {
    expect run_command("record h 4194303") == refusal("there's no process 4194303")
    expect run_command("list h") == refusal(`"h": no such file or folder`)
  })
}

fn listed_identities(arguments: Str) -> List<Text> {
  listed = run_command("list history {arguments}")
  expect listed.exit_code == 0 and listed.stderr == ""
  listed.stdout.lines()
    .filter_map(line => line.strip_prefix("aaaaaaaa/").map(rest => copy rest.cut('/').0))
}

test "a history can be listed while it's being recorded" with scenarios {
  with_machine(() => {
    recording = start_recorder()
    spawn(401, 400, "worker")
    wait(1s)
    expect listed_identities("") == ["400", "401"]
    expect listed_identities("401 77") == ["401"]
    expect run_command("list history 401").stdout.contains("under    super[400] < init[1]\n")
    stop(recording)
  })
}

test "a damaged history is listed as far as it can be, with exit code 1" with scenarios {
  with_machine(() => {
    stop(start_recorder())
    whole = read_file("history") else panic("there's no history")
    write_file("history", whole + "cut short")
    expect listed_identities("") == ["400"]

    write_file("history", whole + "damaged\n")
    listed = run_command("list history")
    expect listed.exit_code == 1 and listed.stdout.contains("aaaaaaaa/400/")
    expect listed.stderr
      == "who-had-that-number: the history is damaged, first at line 4, so some answers are lost\n"
  })
}

test "only a history can be listed" with scenarios {
  with_machine(() => {
    expect run_command("list history") == refusal(`"history": no such file or folder`)
    write_file("history", "a line\n")
    expect run_command("list history") == refusal(`"history" isn't a history of processes`)
  })
}

// A line about the process, dated to the second by the machine's clock.
fn line_about(pid: Pid) -> Text {
  now = main_host().run_function(() => unix.Process.read_clock(:wall)) / 1_000_000
  "{time.format_ms(Moment.from_ms(now))[..19]}Z process {pid} failed\n"
}

// The kind of answer that a line gets, and the programs that it names.
fn answer(line: Str, options: Str = "", is_damaged: Bool = false) -> Text {
  annotated = run_command("annotate history {options}", input: line)
  if is_damaged {
    expect annotated.exit_code == 1 and annotated.stderr.contains("the history is damaged")
  } else {
    expect annotated.exit_code == 0 and annotated.stderr == ""
  }

  words = annotated.stdout.cut('#').1?.words().list() else panic("there's no note")
  var found = copy words[1]
  for at, word in words {
    if word is "running" | "or" { found += " {words[at + 1].trim_suffix(",")}" }
  }

  found
}

// Lets the counter go all the way round, and gives the number to a new process.
fn reuse(pid: Pid, name: Str) {
  write_file("/proc/loadavg", "0 0 0 1/5 30000\n")
  wait(3s)
  write_file("/proc/loadavg", "0 0 0 1/5 {pid - 1}\n")
  wait(3s)
  spawn(pid, 400, name)
}

test "each line about a reused number gets the process that had it then" with scenarios {
  with_machine(() => {
    recording = start_recorder()
    wait(2s)
    spawn(401, 400, "mailer")
    wait(2s)
    first = line_about(401)
    end(401)
    wait(2s)
    reuse(401, "backup")
    wait(2s)
    second = line_about(401)
    wait(2s)
    stop(recording)

    expect answer(first) == "identified: mailer" and answer(second) == "identified: backup"
    expect answer(line_about(401)) == "uncertain: backup"
  })
}

test "a line from a time that the clock went back over gets both candidates" with scenarios {
  with_machine(() => {
    recording = start_recorder()
    spawn(401, 400, "mailer")
    wait(4s)
    line = line_about(401)
    wait(2s)
    end(401)
    reuse(401, "backup")
    scenarios.move_clock(-10s)
    wait(10s)
    stop(recording)

    expect answer(line) == "ambiguous: mailer backup"
  })
}

test "a kill or a power cut loses only the last seconds, and recording can go on" with scenarios {
  with_machine(() => {
    recording = start_recorder()
    spawn(401, 400, "mailer")
    wait(3s)
    early = line_about(401)
    wait(9s)
    late = line_about(401)
    if each(true, false) { recording.signal(:kill) } else { scenarios.power_loss() }
    wait(1s)
    expect answer(early) == "identified: mailer" and answer(late) == "uncertain: mailer"

    mount_proc("bbbbbbbb-2")
    spawn(401, 400, "backup")
    again = start_recorder()
    wait(2s)
    stop(again)
    expect answer(early) == "identified: mailer"
    expect run_command("list history 401").stdout.count("/401/") == 2
  })
}

test "a line that a power cut tore is reported, and the earlier ones still answer" with scenarios {
  with_machine(() => {
    recording = start_recorder()
    wait(3s)
    line = line_about(400)
    wait(3s)
    stop(recording)
    var torn = scenarios.read_file_bytes("history") else panic("there's no history")
    torn[torn.size - 10] = 0
    write_file("history", torn)

    stop(start_recorder())
    expect answer(line, is_damaged: true) == "identified: super"
  })
}

test "a recording that has ended is safe from a power cut" with scenarios {
  with_machine(() => {
    stop(start_recorder())
    scenarios.power_loss()
    expect saved_entries().size == 2
  })
}

// In Berlin, number 7 is a mailer from 12:00:00.5 on 1 March 2026, and it's gone by 12:00:09.002.
fn write_old_history() {
  offset = 1_772_362_800_000
  all = [
    Entry { ..entry(1000, offset: offset), born: [birth(7, 500, "mailer")] },
    Entry { ..entry(9000, after: 1000, offset: offset), gone: [7] },
    entry(20_000, after: 9000, offset: offset),
  ]

  write_history(all)
}

test "annotate goes by TZ, --year and --slack" with scenarios {
  with_machine_in(berlin_rule, () => {
    write_old_history()
    expect answer("2026-03-01 12:00:05 pid 7") == "identified: mailer"

    wait(24h)
    expect answer("Mar  1 12:00:05 pid 7") == "uncertain: mailer"
    expect answer("Mar  1 12:00:05 pid 7", "--year 2026") == "identified: mailer"

    expect answer("2026-03-01 12:00:09.102 pid 7") == "identified: mailer"
    expect answer("2026-03-01 12:00:09.103 pid 7") == "unknown"
    expect answer("2026-03-01 12:00:09.103 pid 7", "--slack 1s") == "identified: mailer"
  })
}

table Piece | bytes: List<u8> {
  mention   | "2027-03-01T09:00:01Z pid 400".bytes
  note      | "\t# -".bytes
  hash      | ['#']
  feed      | ['\n']
  carriage  | ['\r']
  tab       | ['\t']
  nul       | [0]
  not_utf8  | [0xff]
  byte_mark | [0xef, 0xbb, 0xbf]
}

test "taking the notes off gives back the log, byte for byte" (pieces: List<Piece>) with scenarios {
  with_machine(() => {
    stop(start_recorder())
    log = pieces.flat_map(piece => piece.bytes)
    write_file("log", log)
    options = each("", "--format %t --continues ' '", "--format '%*%s%*\r' --continues %*")
    annotating = start_command("annotate history log {options} {each("", "--short")}")
    expect annotating.wait_for_exit(1m) == 0

    var restored = List<u8>(), is_in_note = false
    output = annotating.stdout_bytes()
    for at, byte in output {
      rest_of_line = output[at + 1..].cut('\n').0
      rest = rest_of_line.strip_suffix("\r") else rest_of_line

      // This is what README.md's sed takes for a note.
      if byte == '\t' and rest.starts_with("#") and not rest.any(next => next is '\t' | '\r') {
        is_in_note = true
      }

      if byte is '\r' | '\n' { is_in_note = false }
      if not is_in_note { restored.push(byte) }
    }

    expect restored == log
  })
}

test "annotate reports a damaged history, and input that it can't read" with scenarios {
  with_machine(() => {
    write_file("history", "{header}\ndamaged\n")
    annotated = run_command("annotate history -", input: "Jan  7 12:00:00 a[7]: x\r\nlast")
    expect annotated.stdout == "Jan  7 12:00:00 a[7]: x\t# 7 unknown\r\nlast\t# -"
    expect annotated.exit_code == 1 and annotated.stderr.contains("damaged, first at line 2")
    expect run_command("annotate history log") == refusal(`"log": no such file or folder`)
  })
}

test "whatever fails under a recorder, no answer is wrong and the next one starts" with scenarios {
  with_machine(() => {
    var lines = List<Text>()
    simulate(() => {
      recording = start_command("record history 400 --interval 1s")
      for (pid, name) in [(401, "mailer"), (402, "backup")] {
        spawn(pid, 400, name)
        wait(2s)
        lines.push(line_about(pid))
        wait(2s)
        end(pid)
      }

      recording.signal(:term)
      _ = recording.wait_for_exit(1m)
    })

    stop(start_recorder())

    // A power cut can leave zeros in a line and still keep its line break.
    is_torn = scenarios.read_file_bytes("history")?.has(0) == true
    for (line, name) in [(lines[0], "mailer"), (lines[1], "backup")] {
      expect ["identified: {name}", "uncertain: {name}", "unknown"].has(
        answer(line, is_damaged: is_torn)
      )
    }
  })
}

// Number 7 has been a mailer for the 400 days until now.
fn write_year_long_history() {
  now = main_host().run_function(() => Clock.now()).ms()
  offset = now - 400 * 86_400_000
  all = [
    Entry { ..entry(1000, offset: offset), born: [birth(7, 500, "mailer")] },
    entry(now - offset, after: 1000, offset: offset),
  ]

  write_history(all)
}

fn syslog_line() -> Text {
  zone.format("%b %e %T web a[7]: x\n", main_host().run_function(() => Clock.now()))
}

test "a line that's piped in as it's written isn't taken for last year's" with scenarios {
  with_machine(() => {
    write_year_long_history()
    annotating = start_command("annotate history")
    wait(10s)
    annotating.type_text(syslog_line())
    annotating.close_input()
    expect annotating.wait_for_exit(1s) == 0
    expect annotating.stdout().contains("\t# 7 uncertain: ")
  })
}

test "lines get the same notes as they're written and afterwards" (pauses: [u16; 3])
    with scenarios {
  with_machine(() => {
    write_year_long_history()
    annotating = start_command("annotate history")
    var log = ""
    for seconds in pauses {
      wait(Duration.from_seconds(seconds))
      line = syslog_line()
      annotating.type_text(line)
      log += line
    }

    annotating.close_input()
    expect annotating.wait_for_exit(1s) == 0
    expect annotating.stdout() == run_command("annotate history", input: log).stdout
  })
}

test "wherever the recorder is, it runs for just as long as another process in its trees" (
  parents: [u8; 2],
  order: [u8; 3],
  is_root: Bool,
  is_reaped: [Bool; 3],
) with scenarios {
  with_machine(() => {
    own = 4_000_000  // A scene gives its first process this number.
    spawn(401, 400, "worker")
    spawn(402, 400 + Int(parents[0]) % 2, "worker")
    spawn(own, [1, 400, 401, 402][Int(parents[1]) % 4], "recorder")
    recording = start_recorder(if is_root { "400 {own}" } else { "400" })
    expect scenarios.process_with_pid(own) == recording

    for pid in [400, 401, 402].sorted_by(pid => order[pid - 400]) {
      expect recording.wait_for_exit(3s) is none
      if is_reaped[pid - 400] { end(pid) } else { make_zombie(pid) }
    }

    expect recording.wait_for_exit(3s) == 0
  })
}

test "the recorder goes on for an orphan that it finds after a sample with none alive"
    with scenarios {
  with_machine(() => {
    recording = start_recorder()
    make_zombie(400)
    wait(1s)
    spawn(401, 1, "step", session: 400)
    expect recording.wait_for_exit(6s) is none
    line = line_about(401)
    wait(2s)
    end(401)
    expect recording.wait_for_exit(2s) is none
    expect recording.wait_for_exit(1s) == 0
    expect answer(line) == "identified: step"
  })
}

type Tenths = Int where 0 <= it <= 15

// One step of a job that relaunches itself. Samples miss the job for `missed`, and may only find
// the step once it has ended.
data Step { missed: Tenths, lasts: Tenths, is_reaped: Bool }

test "the recorder stops 2 s after a job's last step, however the steps are spaced" (
  steps: [Step; 4],
) with scenarios {
  with_machine(() => {
    recording = start_recorder()
    make_zombie(400)
    for at, step in steps {
      wait(100ms * step.missed)
      spawn(401 + at, 1, "step", session: 400)
      wait(300ms * step.lasts)
      expect recording.exit_code() is none
      if step.is_reaped and step.lasts > 0 { end(401 + at) } else { make_zombie(401 + at) }
    }

    expect recording.wait_for_exit(1900ms) is none
    expect recording.wait_for_exit(1s) == 0
  })
}

test "the recorder goes on if the sample that was to be its last finds a process" with scenarios {
  with_machine(() => {
    recording = start_recorder("400 --interval 10s")
    make_zombie(400)
    wait(15s)
    spawn(401, 1, "step", session: 400)
    expect recording.wait_for_exit(1m) is none
    stop(recording)
  })
}

const backup: Text = "4127 identified: {the_backup()}"
const mailer: Text = "4127 identified: {the_mailer()}"

const worker =
  "5200 identified: aaaa0001/5200/2000 running worker, started 2027-01-05T09:00:02.000Z"

const either: Text = "4127 ambiguous: {the_backup(verb: "probably running")}"
  + " | {the_mailer(verb: "probably running")} | something unrecorded"

// Each row has a line of the log and the note that it should get, which is "" if it's left bare.
fn expect_notes(all: [Entry], options: Str, rows: [(Text, Text)], unmatched: Str = "") {
  with_machine(() => {
    write_history(all)
    (between, last) = each(("\n", "\n"), ("\r\n", ""))
    log = rows.map(row => row.0).join(between) + last
    noted = rows.map(((line, note)) => if note == "" { copy line } else { "{line}\t# {note}" })
    expect run_command("annotate history {options}", input: log) == CommandResult {
      exit_code: 0,
      stdout: noted.join(between) + last,
      stderr: if unmatched == "" {
        ""
      } else {
        "who-had-that-number: unmatched lines: {unmatched}\n"
      },
    }
  })
}

test "patterns find the numbers and the time in each kind of line" with scenarios {
  options = "--format '%p:%* %t' --format '<%*>1 %t %* %* %p ' --format '%t %* %p ---'"
  expect_notes(backup_then_mailer(), options, [
    (
      "4127:M 05 Jan 2027 12:00:00.123 * Background saving started by pid 5200",
      "{mailer}; {worker}",
    ),
    ("<30>1 2027-01-05T10:30:00.5+01:00 web1 backup 4127 - - pid=4127 is done", backup),
    (
      "2027-01-05T12:00:00.123Z  INFO 5200 --- [main] App : child 4127 failed",
      "{worker}; {mailer}",
    ),
    ("0:M 05 Jan 2027 12:00:00.123 * nobody", "-"),
    ("99999999999999999999:M 05 Jan 2027 12:00:00.123 * pid 5200", worker),
  ])
}

test "a time may be given in parts" with scenarios {
  options = "--format '%d.%m.%Y %H:%M:%S,%p' --format '%b %d, %Y %H:%M %z %p'"
    + " --format 'E%m%d %H:%M:%S.%f %p ' --year 2027"
  expect_notes(backup_then_mailer(), options, [
    ("5.1.2027 9:30:00,4127,saved", backup),
    ("05.01.2027 10:59:59,4127,whole second", either),
    ("04.01.2027 12:00:00,4127,the day before", "4127 unknown"),
    ("30.02.2027 12:00:00,4127,no such day", "4127 undated"),
    ("Jan  5, 2027 05:59 -0500 4127 whole minute", either),
    ("E0105 10:59:59.123456    4127 main.go:7] failed", backup),
  ])
}

test "a time may be a count since 1970, in JSON too" with scenarios {
  options = `--format '%*"time":%L' --format '%*"ts":%s'`
    + ` --format '%*"__REALTIME_TIMESTAMP":"%U"' --format '%p %s'`
  expect_notes(backup_then_mailer(), options, [
    (`{"level":50,"time":1799146799123,"pid":4127,"msg":"failed"}`, backup),
    (`{"pid":4127,"ts":1799146799.1}`, backup),
    (`{"pid":4127,"ts":1799146799}`, either),
    (`{"ts":1799141400,"time":1799150400000,"pid":4127}`, mailer),
    (`{"_PID":"4127","__REALTIME_TIMESTAMP":"1799150400123456"}`, mailer),
    ("4127  1799150400.123456 close(3) = 0", mailer),
    (`{"pid":4127,"ts":179915040000000000000000}`, "4127 undated"),
  ])
}

test "a line that matches nothing is undated, and is reported at the end" with scenarios {
  options = `--format '%*" time=%t'`
  expect_notes(
    backup_then_mailer(),
    options,
    [
      (`msg="no snapshot since 2027-01-05T09:30:00Z" time=2027-01-05T12:00:00Z pid=4127`, mailer),
      ("2027-01-05T12:00:00Z mailer[4127]: another layout", "4127 undated"),
      ("", "-"),
      (`msg="no number" time=2027-01-05T12:00:00Z`, "-"),
    ],
    unmatched: "2, first at line 2",
  )
}

test "%* takes the fewest bytes that it can, and never splits a number" with scenarios {
  options = "--format '%*%Y%m%d-%H%M%S %*%% %p>%p' --slack 2s"
  expect_notes(
    backup_then_mailer(),
    options,
    [
      ("job 20270105-120000 cpu 97% 5200>4127", "{worker}; {mailer}"),
      ("pid=5200 20270105-110001 cpu 5% of 80% 4127>4127", "{either}; {worker}"),
      ("pid=5200 920270105-120000 cpu 97% 4127>4127", "5200 undated"),
    ],
    unmatched: "1, first at line 3",
  )
}

test "a bad pattern is refused before the history is read" with scenarios {
  with_machine(() => {
    expect run_command("annotate history --format '%t %p' --format '%p %H:%M:%S'", input: "a\n")
      == refusal("--format '%p %H:%M:%S' has no month")
    expect run_command("annotate history --format ''") == refusal("--format '' is empty")
    expect run_command(`annotate history --format '--"%q'`)
      == refusal(`--format '--"%q' has the unknown field %q`)
  })
}

test "unmatched lines don't change the exit code for a damaged history" with scenarios {
  with_machine(() => {
    write_file("history", "{header}\ndamaged\n")
    annotated = run_command("annotate history --format %t", input: "pid 7\n")
    expect annotated.exit_code == 1 and annotated.stderr.contains("damaged, first at line 2")
    expect annotated.stderr.ends_with("unmatched lines: 1, first at line 1\n")
  })
}

test "an entry's later lines have the time of its first" with scenarios {
  options = "--format '%Y-%m-%d %H:%M:%S UTC [%p-' --continues ' ' --continues HINT:"
  expect_notes(
    backup_then_mailer(),
    options,
    [
      ("\tProcess 4127: the end of an entry in another file", "4127 undated"),
      ("2027-01-05 12:00:00 UTC [5200-1] ERROR:  deadlock detected", worker),
      ("HINT:  See the server's log.", "-"),
      ("\tProcess 4127: UPDATE jobs SET at = '2027-01-05 09:30:00'", mailer),
      ("2027-02-30 12:00:00 UTC [5200-2] ERROR:  deadlock detected", "5200 undated"),
      ("\tProcess 4127 waits", "4127 undated"),
      ("2027-01-05 09:30:00 UTC [5200-3] ERROR:  deadlock detected", worker),
      ("  Process 4127 waits", backup),
      ("--", "-"),
      ("\tProcess 4127 waits", "4127 undated"),
    ],
    unmatched: "1, first at line 9",
  )
}

test "--continues needs a format, and can't have a number or a time" with scenarios {
  with_machine(() => {
    expect run_command("annotate history --format '%t %p' --continues 'at %p'", input: "a\n")
      == refusal("--continues 'at %p' has a field other than %* and %%")
    expect run_command("annotate history --continues ---")
      == refusal("--continues '---' needs a --format")
  })
}

const readme: [u8] = embed "../README.md"

fn from_readme(options: Str) -> Str {
  expect readme.contains("`{options}`")
  options
}

test "README.md's pattern reads Redis" with scenarios {
  expect_notes(backup_then_mailer(), from_readme("--format '%p:%* %t'"), [
    (
      "4127:M 05 Jan 2027 12:00:00.123 * Background saving started by pid 5200",
      "{mailer}; {worker}",
    ),
    ("4127:C 05 Jan 2027 09:30:00.123 - 5 clients connected", backup),
  ])
}

test "README.md's patterns read RFC 5424" with scenarios {
  expect_notes(
    backup_then_mailer(),
    from_readme("--format '<%*>1 %t %* %* %p ' --format '<%*>1 %t '"),
    [
      (`<165>1 2027-01-05T10:30:00.000003+01:00 10.0.0.1 app 4127 ID47 [a@1 b="3"] done`, backup),
      ("<3>1 2027-01-05T12:00:00Z web1 kernel - - - oom-kill:task=mailer,pid=4127", mailer),
    ],
  )
}

test "README.md's patterns read glog" with scenarios {
  info = from_readme("--format 'I%m%d %H:%M:%S.%f %p '")
  options = ["I", "W", "E", "F"].map(level => info.replace("I", level)).join(" ")
  expect_notes(backup_then_mailer(), options, [
    ("I0105 09:30:00.123456    4127 main.go:7] next at 2027-01-05 12:00:00", backup),
    ("F0105 12:00:00.123456 4127 main.cc:7] failed", mailer),
  ])
}

test "README.md's pattern reads pino" with scenarios {
  expect_notes(backup_then_mailer(), from_readme(`--format '{"level":%*,"time":%L,"pid":%p'`), [
    (`{"level":50,"time":1799150400123,"pid":4127,"job":{"time":1799141400000}}`, mailer),
  ])
}

test "README.md's pattern reads the journal's JSON" with scenarios {
  expect_notes(backup_then_mailer(), from_readme(`--format '%*"__REALTIME_TIMESTAMP":"%U"'`), [
    (
      `{"_PID":"4127","MESSAGE":"2027-01-05 09:30","__REALTIME_TIMESTAMP":"1799150400123456"}`,
      mailer,
    ),
    (`{"__REALTIME_TIMESTAMP":"1799141400123456","SYSLOG_PID":"4127","_PID":"4127"}`, backup),
  ])
}

test "README.md's patterns read a deadlock report from Postgres" with scenarios {
  expect_notes(backup_then_mailer(), from_readme("--format '%t [%p] ' --continues ' '"), [
    ("2027-01-05 12:00:00.123 UTC [5200] ERROR:  deadlock detected", worker),
    ("2027-01-05 12:00:00.123 UTC [5200] DETAIL:  Process 5200 waits for ShareLock", worker),
    ("\tProcess 4127 waits for ShareLock; blocked by process 5200.", "{mailer}; {worker}"),
    ("\tProcess 4127: UPDATE jobs SET at = '2027-01-05 09:30:00'", mailer),
    ("2027-01-05 06:30:00.123 -03 [4127] LOG:  checkpoint starting: time", backup),
  ])
}

test "--short gives a lifetime by its program's name alone" with scenarios {
  expect_notes(backup_then_mailer(), "--short", [
    ("2027-01-05T10:00:00Z backup[4127]: started", "4127 identified: backup"),
    (
      "2027-01-05T12:00:00Z cron[900]: child 4127 failed, pid=300 too",
      "900 identified: cron; 4127 identified: mailer; 300 unknown",
    ),
    ("process 5200 is slow", "5200 undated"),
    (
      "2027-01-05 10:59 pid=4127 failed",
      "4127 ambiguous: probably backup | probably mailer | something unrecorded",
    ),
    (
      "2027-01-05T14:00:00Z pid=4127 failed",
      "4127 uncertain: probably mailer | something unrecorded",
    ),
  ])
}

test "--short quotes and escapes names" with scenarios {
  expect_notes(backup_then_mailer(), "--short --year 2027 --slack 1s", [
    (
      "Jan  5 12:00:00 web1 app[5300]: killed process 5400",
      `5300 identified: "Web Content"; 5400 identified: "a\u0009b\""`,
    ),
  ])
}

test "--short doesn't repeat a name, and counts those after the third" with scenarios {
  born = [(610, 1000, "postgres idle"), (620, 1100, "sh job"), (630, 1200, "sh deploy")].map(
    ((pid, started, command)) => Birth { ..birth(pid, started, ""), program: program(command) }
  )
  changes: List<(Int, List<(Pid, Text)>)> = [
    (3_610_000, [(610, "postgres SELECT"), (620, "env job"), (630, "sh step")]),
    (3_620_000, [(610, "postgres UPDATE"), (620, "sh inner"), (630, "env a")]),
    (3_630_000, [(610, "postgres COMMIT"), (620, "rsync -a"), (630, "nice a")]),
    (3_640_000, [(610, "postgres VACUUM"), (630, "flock a")]),
    (3_645_000, [(630, "make all")]),
    (3_650_000, [(630, "make install")]),
    (14_400_000, []),
  ]

  var all: List<Entry> = [Entry { ..on_the_fifth(5000), born }], after = 5000
  for (at, commands) in changes {
    ran = commands.map(((pid, command)) => Exec { pid, program: program(command) })
    all.push(Entry { ..on_the_fifth(at, after), ran })
    after = at
  }

  expect_notes(all, "--short", [
    ("2027-01-05 09:30 pid=610", "610 identified: postgres"),
    ("2027-01-05 10:00 pid=610", "610 identified: probably postgres"),
    ("2027-01-05 10:00 pid=620", "620 identified: probably sh or env or rsync"),
    ("2027-01-05 10:00 pid=630", "630 identified: probably sh or env or nice or 2 more"),
  ])
}

test "without --short, every line gets its note in full" with scenarios {
  expect_notes(backup_then_mailer(), "", [
    (
      "2027-01-05T12:00:00Z pid=4127 failed",
      "4127 identified: aaaa0001/4127/7199900 running mailer \"mailer -q\", "
        + "started 2027-01-05T10:59:59.900Z, under cron[900]",
    ),
    ("  in send, line 8", "-"),
    ("", "-"),
    ("done", "-"),
  ])
}

test "--short leaves a line with no number bare" with scenarios {
  with_machine(() => {
    write_history(backup_then_mailer())
    before = "2027-01-05T12:00:00Z starting up\r\n\n2027-01-05T12:00:01Z pid=5200 failed"
    after = "\r\n\tat Worker.run(Worker.java:41)\ndone"
    expect run_command("annotate history --short", input: before + after)
      == CommandResult { exit_code: 0, stdout: "{before}\t# 5200 identified: worker{after}" }
  })
}

test "a bare line still counts as matched, continued or unmatched" with scenarios {
  expect_notes(
    backup_then_mailer(),
    "--format '%t %p ' --continues ' ' --short",
    [
      ("2027-01-05 12:00:00,123 5200 ERROR job failed", "5200 identified: worker"),
      ("  in send, line 8", ""),
      ("  child 4127 exited", "4127 identified: mailer"),
      ("-- restart --", ""),
      ("  child 4127 exited", "4127 undated"),
      ("2027-01-05 10:00:00,123 0 ERROR job failed", ""),
      ("  child 4127 exited", "4127 identified: backup"),
    ],
    unmatched: "1, first at line 4",
  )
}

test "with --short, a line whose own text ends like a note still gets one" with scenarios {
  expect_notes(backup_then_mailer(), "--short", [
    ("make all\t# rebuild", "-"),
    ("2027-01-05T12:00:00Z pid=5200 make all\t# rebuild", "5200 identified: worker"),
  ])
}

// Number 4127 has a new holder in each hour of 7 January 2027, so h12 has it from 12:00 to 13:00.
fn hourly_holders() -> List<Entry> {
  List.filled_by(25, hour => {
    at = hour * 3_600_000 + 1000
    born = [birth(4127, at - 100, "h{hour.zero_pad(2)}")]
    after: Int? = if hour == 0 { none } else { at - 3_600_000 }
    Entry { ..entry(at, after, offset: 1_799_280_000_000), gone: [4127], released: [4127], born }
  })
}

// Each row has a line, and the one of those holders that it's given to, or none if it's undated.
fn expect_holders(options: Str, rows: [(Text, Text?)]) {
  noted = rows.map(((line, holder)) => {
    (copy line, "4127 {holder.map(name => "identified: {name}") else "undated"}")
  })

  expect_notes(hourly_holders(), "--short {options}", noted)
}

test "a zone or a PM that a line states isn't ignored" with scenarios {
  expect_holders(each("", "--format %t"), [
    ("2027-01-07 12:30:00 -03:10.0.0.5(5432):app@db:[4127]:LOG: x", "h15"),
    ("2027-01-07 12:30:00 -03::@:[4127]:LOG: x", "h15"),
    ("2027-01-07 12:30:00.250 +04:[local]:app@db:[4127]:LOG: x", "h08"),
    ("2027-01-07 12:30:00 -03: pid=4127", "h15"),
    ("2027-01-07 12:45:00 -03:30 pid=4127", "h16"),
    ("2027-01-07 12:30:00 GMT-0300 pid=4127", "h15"),
    ("2027-01-07 02:30:00 PM pid=4127", "h14"),
    ("2027-01-07 02:30:00 P.M. pid=4127", "h14"),
    ("2027-01-07 12:30:00:123 -0300 pid=4127", none),
    ("2027-01-07 02:30:00:123 PM pid=4127", none),
    ("2027-01-07 12:30:00 (UTC-03:00) pid=4127", none),
    ("2027-01-07 12:30:00 (CET) pid=4127", none),
    ("2027-01-07 12:30:00  -0300 pid=4127", none),
    ("2027-01-07 12:30:00:123 pid=4127", "h12"),
    ("2027-01-07 12:30:00  INFO (main) pid=4127", "h12"),
  ])
}

test "README.md's pattern reads a time that's otherwise doubtful" with scenarios {
  expect_holders(from_readme("--format '%Y-%m-%d %H:%M:%S:%f %z'"), [
    ("2027-01-07 12:30:00:123 -0300 pid=4127", "h15"),
  ])
}

test "the start of a message isn't taken for a zone or a PM" with scenarios {
  expect_holders(each("", "--format %t", "--format '%t '"), [
    ("2027-01-07T12:30:00Z -11 returned by pid 4127", "h12"),
    ("2027-01-07T12:30:00.123456789Z +10 workers, pid 4127", "h12"),
    ("2027-01-07T12:30:00Z +01:00:07 elapsed, pid 4127", "h12"),
    ("2027-01-07T12:30:00Z -5 returned by pid 4127", "h12"),
    ("2027-01-07T12:30:00+00:00 -11 returned by pid 4127", "h12"),
    ("2027-01-07 12:30:00 +10ms pid=4127", "h12"),
    ("2027-01-07 12:30:00 +10,000 rows from pid 4127", none),
    ("2027-01-07 02:30:00 pm=dynamic pid=4127", none),
    ("2027/01/07 02:30:00 pm/main.go:12: pid=4127", none),
    ("2027-01-07 12:30:00 -11 pid=4127", "h23"),
  ])
}

test "a date in the message isn't used if the line's own time comes first" with scenarios {
  expect_holders("", [
    ("01/07/2027:12:30:00 pid=4127 due 2027-01-07 03:30:00", none),
    ("ERROR:12:30:00 pid=4127 due 2027-01-07 03:30:00", none),
    ("12:30:00::ERROR:: pid=4127 due 2027-01-07 03:30:00", none),
    ("2027-01-07 24:30:00 pid=4127 due 2027-01-07 03:30:00", none),
    ("2027-01-07 23:59:60 pid=4127 due 2027-01-07 03:30:00", none),
    ("10.0.0.11:22 2027-01-07 12:30:00 pid=4127", "h12"),
    ("00:16:35:01:02:03 2027-01-07 12:30:00 pid=4127", "h12"),
  ])
}

test "a zombie doesn't vouch for the program that it was last seen to run" with scenarios {
  with_machine(() => {
    recording = start_recorder()
    spawn(401, 400, "python3")
    wait(3s)
    write_file("/proc/401/cmdline", "python3\0second.py\0")
    now = time.format_ms(main_host().run_function(() => Clock.now()))
    make_zombie(401)
    wait(1s)
    end(401)
    wait(1s)
    stop(recording)

    noted = run_command("annotate history", input: "{now} pid=401").stdout
    expect noted.contains("401 identified: ")
    expect noted.contains(` probably running python3 "python3 -v", `)

    listed = run_command("list history 401").stdout
    [.., ran, ended] = listed.lines() else panic("it isn't listed")
    expect listed.count("  ran  ") == 1
    expect ran.words().last() is some(last_seen) and last_seen <= now
    expect ended.words().get(2) is some(last_held) and last_held > now
  })
}

test "in JSON, a zone's abbreviation may follow an offset" with scenarios {
  expect_holders("", [
    (`{"time":"2027-01-07 12:30:00.123 +0000 UTC","pid":4127}`, "h12"),
    (`{"due":"2027-01-07T03:30:00Z","ts":"2027-01-07 12:30:00 +0100 CET","pid":4127}`, "h11"),
    (`{"time":"2027-01-07 12:30:00 +0000 or later","pid":4127}`, none),
  ])
}

test "a history that's joined to a copy of itself shows a lifetime once" with scenarios {
  expect_notes(hourly_holders() + hourly_holders(), "--short", [
    ("2027-01-07 12:30:00 pid=4127", "4127 uncertain: h12 | something unrecorded"),
  ])
}

// Number 4127 is a shell under cron from 09:00 on 5 January 2027, a backup from 09:10 and a zombie
// from 09:20 to 09:30. From 10:00 it's a mailer. The clock may be put back just before that.
fn morning_jobs(step_back: Int = 0) -> List<Entry> {
  cron = Birth { ..birth(900, 500, "cron"), parent: Parent { pid: 1, started: 0, name: "init" } }
  before = [
    Entry {
      ..on_the_fifth(5000),
      in_use: [900, 4127],
      born: [cron, child_of(cron, 4127, 1000, "sh job.sh")],
    },
    Entry {
      ..on_the_fifth(600_000, after: 5000),
      ran: [Exec { pid: 4127, program: program("backup --all") }],
    },
    Entry {
      ..on_the_fifth(1_200_000, after: 600_000),
      ran: [Exec { pid: 4127, program: Program { name: "backup" } }],
    },
    Entry { ..on_the_fifth(1_800_000, after: 1_200_000), gone: [4127] },
    Entry { ..on_the_fifth(1_860_000, after: 1_800_000), released: [4127] },
  ]

  born = [child_of(cron, 4127, 3_599_900, "mailer -q")]
  after = [
    on_the_fifth(3_540_000, after: 1_860_000),
    Entry { ..on_the_fifth(3_600_000, after: 3_540_000), born },
    on_the_fifth(7_200_000, after: 3_600_000),
  ]

  // It was sampled every 200 ms.
  (before + fixtures.shifted(after, -step_back)).map(one => Entry {
    ..one,
    follows: one.follows.map(link => Link { ..link, sample: one.sampled.from - 200 }),
  })
}

fn history_text(all: [Entry]) -> Text {
  "{header}\n" + all.map(one => "{one.to_line()}\n").join("")
}

fn write_history(all: [Entry]) { write_file("history", history_text(all)) }

const listed_cron =
  "boot aaaa0001, first sampled 2027-01-05T09:00:05.000Z, last sampled 2027-01-05T11:00:00.000Z\n"
    + "aaaa0001/900/500\n"
    + "  started  2027-01-05T09:00:00.500Z\n"
    + "  under    init[1]\n"
    + "  ran      cron, seen from 2027-01-05T09:00:05.002Z to 2027-01-05T11:00:00.000Z\n"
    + "  no end recorded, last seen 2027-01-05T11:00:00.000Z\n"

test "list gives each lifetime's start, ancestors, programs and end" with scenarios {
  jobs = """
    aaaa0001/4127/1000
      started  2027-01-05T09:00:01.000Z
      under    cron[900] < init[1]
      ran      sh "sh job.sh", seen from 2027-01-05T09:00:05.002Z to 2027-01-05T09:09:59.800Z
      ran      backup "backup --all", seen from 2027-01-05T09:10:00.002Z to 2027-01-05T09:19:59.800Z
      ended    between 2027-01-05T09:29:59.800Z and 2027-01-05T09:30:00.002Z
    aaaa0001/4127/3599900
      started  2027-01-05T09:59:59.900Z
      under    cron[900] < init[1]
      ran      mailer "mailer -q", seen from 2027-01-05T10:00:00.002Z to 2027-01-05T11:00:00.000Z
      no end recorded, last seen 2027-01-05T11:00:00.000Z
    """

  with_machine(() => {
    write_history(morning_jobs())
    expect run_command("list history")
      == CommandResult { exit_code: 0, stdout: "{listed_cron}{jobs}\n" }
  })
}

test "list gives just the chosen numbers, in each boot of two joined histories" with scenarios {
  next_day = entry(5000, offset: 1_799_226_000_000, boot: "bbbb0002")
  rebooted = [Entry { ..next_day, in_use: [900], born: [birth(900, 500, "cron")] }]
  second_boot = """
    boot bbbb0002, first sampled 2027-01-06T09:00:05.000Z, last sampled 2027-01-06T09:00:05.000Z
    bbbb0002/900/500
      started  2027-01-06T09:00:00.500Z
      ran      cron, seen once, at about 2027-01-06T09:00:05.000Z
      no end recorded, last seen 2027-01-06T09:00:05.000Z
    """

  with_machine(() => {
    cut_short = `0badc0de {"boot":`
    write_file("history", history_text(morning_jobs()) + history_text(rebooted) + cut_short)
    expect run_command("list history 900 77")
      == CommandResult { exit_code: 0, stdout: "{listed_cron}{second_boot}\n" }
  })
}

test "the lines of nginx, Apache, auditd and PHP need no pattern" with scenarios {
  expect_notes(morning_jobs(), "--short", [
    ("2027/01/05 09:15:00 [error] 4127#4127: *5 open() failed", "4127 identified: backup"),
    (
      "[Tue Jan 05 09:25:00.123456 2027] [core:error] [pid 4127:tid 99] x",
      "4127 identified: probably backup",
    ),
    (
      "type=SYSCALL msg=audit(1799145000.123:45): ppid=900 pid=4127 uid=0",
      "900 identified: cron; 4127 identified: mailer",
    ),
    (`10.0.0.1 - - [05/Jan/2027:10:05:00 +0100] "GET /" pid=4127`, "4127 identified: sh"),
    ("[05-Jan-2027 10:15:00 Europe/Berlin] child 4127 exited", "4127 identified: backup"),
    ("2027-01-05 09:45:00 (UTC) pid=4127", "4127 unknown"),
    ("2027-01-05 10:15:00 CET pid=4127", "4127 undated"),
    ("05 Jan 27 10:15 pid=4127", "4127 undated"),
  ])
}

test "after a step back, a time has the candidates of each moment that showed it" with scenarios {
  expect_notes(morning_jobs(step_back: 3_000_000), "--short", [
    ("2027-01-05T09:05:00Z pid=4127", "4127 identified: sh"),
    ("2027-01-05T09:15:00Z pid=4127", "4127 ambiguous: backup | mailer"),
    ("2027-01-05T09:45:00Z pid=4127", "4127 uncertain: mailer | something unrecorded"),
    ("2027-01-05T10:05:00Z pid=4127", "4127 identified: mailer"),
  ])
}

test "a damaged line only costs the later identities of the processes then alive" with scenarios {
  rows = [
    ("2027-01-05T09:15:00Z pid=4127", "4127 identified: backup"),
    ("2027-01-05T09:45:00Z pid=4127", "4127 uncertain: probably backup | something unrecorded"),
    (
      "2027-01-05T10:30:00Z cron[900]: child 4127 failed",
      "900 uncertain: probably cron | something unrecorded; 4127 identified: mailer",
    ),
  ]

  with_machine(() => {
    write_file("history", history_text(morning_jobs()).replace(`"gone":[4127]`, `"gone":[4128]`))
    log = rows.map(row => "{row.0}\n").join("")
    annotated = run_command("annotate history --short", input: log)
    expect annotated.stdout == rows.map(((line, note)) => "{line}\t# {note}\n").join("")
    expect annotated.exit_code == 1 and annotated.stderr.contains("first at line 5")
  })
}

test "a full note has three ancestors and 60 bytes of a command line" with scenarios {
  sshd = child_of(birth(1, 0, "init"), 10, 100, "sshd")
  bash = child_of(sshd, 11, 200, "bash")
  make = child_of(bash, 12, 300, "make")
  born = [sshd, bash, make, child_of(make, 13, 400, "cc {"0123456789".repeat(6)}")]
  all = [
    Entry { ..on_the_fifth(5000), in_use: [10, 11, 12, 13], born },
    on_the_fifth(3_600_000, after: 5000),
  ]

  expect_notes(all, "", [
    (
      "2027-01-05T09:30:00Z pid=12",
      "12 identified: aaaa0001/12/300 running make \"make\", "
        + "started 2027-01-05T09:00:00.300Z, under bash[11] < sshd[10] < init[1]",
    ),
    (
      "2027-01-05T09:30:00Z pid=13",
      "13 identified: aaaa0001/13/400 running cc "
        + `"cc 012345678901234567890123456789012345678901234567890123456"..., `
        + "started 2027-01-05T09:00:00.400Z, under make[12] < bash[11] < sshd[10] < ...",
    ),
  ])
}

test "annotate refuses a log and a history that are the wrong way round" with scenarios {
  with_machine(() => {
    write_history(morning_jobs())
    write_file("app.log", "2027-01-05T09:15:00Z pid=4127\n")
    expect run_command("annotate app.log history")
      == refusal(`"app.log" isn't a history of processes`)
  })
}
