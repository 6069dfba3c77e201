import cli
import io
import sockets
import ./counter { Pid }
import ./history { History }
import ./history_file
import ./recorder
import ./wording

// Keeps a history of processes, and says which one had a number in an old log line.
data Options { command: Command }

type Command =
  | record(history: cli.File, pids: Roots, Record)  // record these processes and their descendants
  // list the recorded lifetimes, or those with these numbers
  | list(history: cli.File, pids: List<Pid>)

type Roots = List<Pid> where it.size > 0
type Interval = Duration where it >= 1ms, "must be at least 1ms"

data Record {
  interval: Interval = 200ms,  // how long to wait between samples
}

Options is cli.Cli { command as "COMMAND" }

fn run(command: Command) -> u8 {
  match command {
    :record(history, roots, options) => sockets.receive_signals([:int, :term, :hup], stop => {
      recorder.record(history.path(), roots, options.interval, stop)
      0
    })
    :list(history, pids) => {
      recorded = history_file.load(history.path())
      io.with_stdout(add => wording.listing(recorded, pids, add))
      report_damage(recorded)
    }
  }
}

fn report_damage(recorded: History) -> u8 {
  line = recorded.first_damaged_line else return 0
  io.report(
    1,
    "who-had-that-number: the history is damaged, first at line {line}, so some answers are lost",
  )
}

fn main() -> u8 {
  options = cli.read<Options>("who-had-that-number") catch e { return cli.report(e) }
  run(options.command) catch e { io.report(2, "who-had-that-number: {e}") }
}
