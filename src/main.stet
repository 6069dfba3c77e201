import cli
import io
import sockets
import system
import time
import zone
import ./counter { Pid }
import ./history { History }
import ./history_file
import ./layouts { Layout }
import ./lines
import ./notes { Annotator }
import ./recorder
import ./wording { Detail }

// Keeps a history of processes, and says which one had a number in an old log line.
data Options { command: Command }

type Command =
  | record(history: cli.File, pids: Roots, Record)  // record these processes and their descendants
  | annotate(history: cli.File, log: cli.FileOrDash?, Annotate)  // print a log with notes
  | list(history: cli.File, pids: List<Pid>)  // list all lifetimes, or those with these numbers

type Roots = List<Pid> where it.size > 0
type Interval = Duration where it >= 1ms, "must be at least 1ms"
type Slack = Duration where it >= 0s, "can't be negative"

data Record {
  interval: Interval = 200ms,  // how long to wait between samples
}

data Annotate {
  slack: Slack = 100ms,          // how far a timestamp may be from the event that it tells of
  year: time.Year?,              // the year of timestamps that have none
  format: List<cli.AnyText>,     // how a line begins, as in '%t [%p] '
  continues: List<cli.AnyText>,  // how the later lines of an entry begin
  short: Bool,                   // give just the programs' names
}

Options is cli.Cli { command as "COMMAND" }

Annotate is cli.Cli {
  format as "--format PATTERN", continues as "--continues PATTERN"
}

fn run(command: Command) -> u8 {
  match command {
    :record(history, roots, options) => sockets.receive_signals([:int, :term, :hup], stop => {
      recorder.record(history.path(), roots, options.interval, stop)
      0
    })
    :annotate(history, log, options) => annotate(history.path(), log?.path(), options)
    :list(history, pids) => {
      recorded = history_file.load(history.path())
      io.with_stdout(add => wording.listing(recorded, pids, add))
      report_damage(recorded)
    }
  }
}

fn annotate(history: Path, log: Path?, options: Annotate) -> u8 {
  claim never uses files except [files.read]

  // A note goes by just what was found in its line.
  claim before Annotator.note(_, given) { last Layout.read returned found and given == found }

  formats = options.format.map(one => one.text())
  var layout = Layout.new(formats, options.continues.map(one => one.text())) catch refusal {
    io.print_error("who-had-that-number: {refusal.message()}")
    return 2
  }

  recorded = history_file.load(history)
  local = zone.local(system.time_zone())
  detail: Detail = if options.short { :short } else { :full }
  var annotator =
    Annotator.new(recorded.boots, local, options.year, options.slack, Clock.now(), detail)
  io.with_stdout(add => lines.for_each(io.reader_or_stdin(log), line => {
    annotator.catch_up(Clock.now())
    note = annotator.note(layout.read(line))
    add(notes.annotated(line, note, detail))
  }))

  exit_code = report_damage(recorded)
  unmatched = layout.unmatched else return exit_code
  io.report(
    exit_code,
    "who-had-that-number: unmatched lines: {unmatched.count}, first at line {unmatched.first_line}",
  )
}

fn report_damage(recorded: History) -> u8 {
  line = recorded.first_damaged_line else return 0
  io.report(
    1,
    "who-had-that-number: the history is damaged, first at line {line}, so some answers are lost",
  )
}

fn main() -> u8 {
  options = cli.read<Options>("who-had-that-number") catch e { return cli.report(e) }
  run(options.command) catch e { io.report(2, "who-had-that-number: {e}") }
}
