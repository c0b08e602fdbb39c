// stable-names LOG
import cli
import io
import system
import ./event_log
import ./lines { Mistake }
import ./names { Naming }

// Replays a log of plug and unplug events, and prints the name that each device gets.
data Options {
  log: cli.File,  // the events, one on each line
}

Options is cli.Cli { log as "LOG" }

fn say(message: Str) { Log.line("stable-names: {system.unquoted_line(message)}") }

fn run(options: Options) -> u8 {
  history = event_log.read(io.read_text(options.log.path())) catch Mistake(mistake) {
    say("{options.log}:{mistake.line_number}: {mistake.message}")
    return 1
  }

  naming = Naming.new(history)
  io.with_stdout(
    add => for device in history.plugs { add("{device} = {naming.name_of(device)}\n") }
  )
  0
}

fn main() -> u8 {
  options = cli.read<Options>("stable-names") catch e { return cli.report(e) }
  run(options) catch e {
    say(e.unquoted())
    2
  }
}
