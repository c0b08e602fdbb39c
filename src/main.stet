// stable-names LOG PINS
import cli
import io
import ./event_log
import ./lines { Mistake }
import ./messages { Stopped, say, stop_at }
import ./names { Naming }
import ./pin_file
import ./pins { Pins }

// Replays a log of plug and unplug events, and prints the name that each device gets.
data Options {
  log: cli.File,   // the events, one on each line
  pins: cli.File,  // the pinned names
}

Options is cli.Cli { log as "LOG", pins as "PINS" }

fn load_pins(path: Path) -> Pins {
  file = io.read_text(path) catch io.Error { reason: :missing, .. } {
    // This is normal on a first run, but the path may also be mistyped.
    say("{path} doesn't exist, so no names are pinned yet")
    ""
  }

  pin_file.read(file) catch mistake { fail stop_at(path, mistake) }
}

fn run(log_path: Path, pins_path: Path) {
  history = event_log.read(io.read_text(log_path)) catch Mistake(mistake) {
    fail stop_at(log_path, mistake)
  }

  naming = Naming.new(history, load_pins(pins_path))
  io.with_stdout(
    add => for device in history.plugs { add("{device} = {naming.name_of(device)}\n") }
  )
}

fn main() -> u8 {
  options = cli.read<Options>("stable-names") catch e { return cli.report(e) }
  run(options.log.path(), options.pins.path()) catch failure {
    return match failure {
      Stopped(_) => 1
      io.Error(error) => {
        say(error.unquoted())
        2
      }
    }
  }

  0
}
