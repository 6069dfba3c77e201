// What the tests in scenes/ share. They run the real main on a simulated machine, with a /proc that
// they write themselves.
import time
import unix
import server/scenarios {
  CommandResult, HostProcess, main_host, read_file, run_command, start_command, wait, write_file,
}
import ./entries { Birth, Entry, Link, Parent, Program, ProgramChange, header }
import ./fixtures { birth, child_of, entry, on_the_fifth, program }

// The machine

pub fn with_machine(scene: fn()) { with_machine_in("UTC", scene) }

pub fn with_machine_in(time_zone: Str, scene: fn()) {
  scenarios.run(main, autostart: false, settings: ["TZ={time_zone}"], () => {
    mount_proc("aaaaaaaa-1")
    scene()
  })
}

pub fn mount_proc(boot_id: Str) {
  write_file("/proc/self/status", "NSpid:\t4242\n")
  write_file("/proc/sys/kernel/pid_max", "32768\n")
  write_file("/proc/sys/kernel/random/boot_id", "{boot_id}\n")
  spawn(1, 0, "init")
  spawn(400, 1, "super")
}

fn uptime() -> Int {
  main_host().run_function(() => unix.Process.read_clock(:since_boot)) / 1_000_000
}

// Starts a process, and moves the kernel's counter on to its number.
pub fn spawn(pid: Pid, parent: Int, name: Str, session: Int = 0) {
  zeros = "0 ".repeat(15)
  write_file("/proc/{pid}/stat", "{pid} ({name}) S {parent} 0 {session} {zeros}{uptime() / 10} 0\n")
  write_file("/proc/{pid}/cmdline", "{name}\0-v\0")
  write_file("/proc/loadavg", "0 0 0 1/5 {pid}\n")
  write_file("/proc/stat", "cpu 0\nprocesses {pid}\n")
}

pub fn end(pid: Pid) { scenarios.remove_file("/proc/{pid}/stat") }

pub fn make_zombie(pid: Pid) {
  stat = read_file("/proc/{pid}/stat") else panic("there's no such process")
  write_file("/proc/{pid}/stat", stat.replace(") S ", ") Z "))
  write_file("/proc/{pid}/cmdline", "")
}

// A line about the process, dated to the second by the machine's clock.
pub fn line_about(pid: Pid) -> Text {
  now = main_host().run_function(() => unix.Process.read_clock(:wall)) / 1_000_000
  "{time.format_ms(Moment.from_ms(now))[..19]}Z process {pid} failed\n"
}

// Commands

// Returns once the recorder has taken its first sample.
pub fn start_recorder(arguments: Str = "400") -> HostProcess {
  process = start_command("record history {arguments}")
  wait(100ms)
  expect process.exit_code() is none and process.stderr() == ""
  process
}

pub fn stop(recording: HostProcess) {
  recording.signal(:term)
  expect recording.wait_for_exit(1s) == 0
}

pub fn refusal(message: Str) -> CommandResult {
  CommandResult { exit_code: 2, stderr: "who-had-that-number: {message}\n" }
}

// The kind of answer that a line gets, and the programs that it names.
pub fn answer(line: Str, options: Str = "", is_damaged: Bool = false) -> Text {
  annotated = run_command("annotate history {options}", input: line)
  if is_damaged {
    expect annotated.exit_code == 1 and annotated.stderr.contains("the history is damaged")
  } else {
    expect annotated.exit_code == 0 and annotated.stderr == ""
  }

  words = annotated.stdout.cut('#').1?.words().list() else panic("there's no note")
  var found = copy words[1]
  for at, word in words {
    if word is "running" | "or" { found += " {words[at + 1].trim_suffix(",")}" }
  }

  found
}

// Each row has a line of the log and the note that it should get, which is "" if it's left bare.
pub fn expect_notes(all: [Entry], options: Str, rows: [(Text, Text)], unmatched: Str = "") {
  with_machine(() => {
    write_history(all)
    (between, last) = each(("\n", "\n"), ("\r\n", ""))
    log = rows.map(row => row.0).join(between) + last
    noted = rows.map(((line, note)) => if note == "" { copy line } else { "{line}\t# {note}" })
    expect run_command("annotate history {options}", input: log) == CommandResult {
      exit_code: 0,
      stdout: noted.join(between) + last,
      stderr: if unmatched == "" {
        ""
      } else {
        "who-had-that-number: unmatched lines: {unmatched}\n"
      },
    }
  })
}

// Written histories

pub fn history_text(all: [Entry]) -> Text {
  "{header}\n" + all.map(one => "{one.to_line()}\n").join("")
}

pub fn write_history(all: [Entry]) { write_file("history", history_text(all)) }

// Number 4127 is a shell under cron from 09:00 on 5 January 2027, a backup from 09:10 and a zombie
// from 09:20 to 09:30. From 10:00 it's a mailer. The clock may be put back just before that.
pub fn morning_jobs(step_back: Int = 0) -> List<Entry> {
  cron = Birth { ..birth(900, 500, "cron"), parent: Parent { pid: 1, started: 0, name: "init" } }
  before = [
    Entry {
      ..on_the_fifth(5000),
      in_use: [900, 4127],
      born: [cron, child_of(cron, 4127, 1000, "sh job.sh")],
    },
    Entry {
      ..on_the_fifth(600_000, after: 5000),
      ran: [ProgramChange { pid: 4127, program: program("backup --all") }],
    },
    Entry {
      ..on_the_fifth(1_200_000, after: 600_000),
      ran: [ProgramChange { pid: 4127, program: Program { name: "backup" } }],
    },
    Entry { ..on_the_fifth(1_800_000, after: 1_200_000), gone: [4127] },
    Entry { ..on_the_fifth(1_860_000, after: 1_800_000), released: [4127] },
  ]

  born = [child_of(cron, 4127, 3_599_900, "mailer -q")]
  after = [
    on_the_fifth(3_540_000, after: 1_860_000),
    Entry { ..on_the_fifth(3_600_000, after: 3_540_000), born },
    on_the_fifth(7_200_000, after: 3_600_000),
  ]

  // It was sampled every 200 ms.
  (before + fixtures.shifted(after, -step_back)).map(one => Entry {
    ..one,
    follows: one.follows.map(link => Link { ..link, sample: one.sampled.from - 200 }),
  })
}

// Number 4127 is a new job in each hour of 7 January 2027, so h12 has it from 12:00 to 13:00.
pub fn hourly_jobs() -> List<Entry> {
  List.filled_by(25, hour => {
    at = hour * 3_600_000 + 1000
    born = [birth(4127, at - 100, "h{hour.zero_pad(2)}")]
    after: Int? = if hour == 0 { none } else { at - 3_600_000 }
    Entry { ..entry(at, after, offset: 1_799_280_000_000), gone: [4127], released: [4127], born }
  })
}

// Each row has a line, and the one of those jobs that it's given to, or none if it's undated.
pub fn expect_hourly_jobs(options: Str, rows: [(Text, Text?)]) {
  noted = rows.map(((line, job)) => {
    (copy line, "4127 {job.map(name => "identified: {name}") else "undated"}")
  })

  expect_notes(hourly_jobs(), "--short {options}", noted)
}
