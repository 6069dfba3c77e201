import cli
import io
import sockets
import ./counter { Pid }
import ./recorder

// Keeps a history of processes, and says which one had a number in an old log line.
data Options { command: Command }

type Command =
  | record(history: cli.File, pids: Roots, Record)  // record these processes and their descendants

type Roots = List<Pid> where it.size > 0
type Interval = Duration where it >= 1ms, "must be at least 1ms"

data Record {
  interval: Interval = 200ms,  // how long to wait between samples
}

Options is cli.Cli { command as "COMMAND" }

fn run(command: Command) -> u8 {
  match command {
    :record(history, roots, options) => sockets.receive_signals([:int, :term, :hup], stop => {
      recorder.record(history.path(), roots, options.interval, stop)
      0
    })
  }
}

fn main() -> u8 {
  options = cli.read<Options>("who-had-that-number") catch e { return cli.report(e) }
  run(options.command) catch e { io.report(2, "who-had-that-number: {e}") }
}
