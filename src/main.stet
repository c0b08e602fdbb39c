// stable-names LOG PINS [--no-edit]
import cli
import io
import ./event_log
import ./lines { Mistake }
import ./messages { Stopped, say, stop_at }
import ./names { Naming }
import ./pin_file
import ./pinning
import ./pins { Pins }

// Replays a log of plug and unplug events, and prints the name that each device gets.
data Options {
  log: cli.File,   // the events, one on each line
  pins: cli.File,  // the pinned names
  no_edit: Bool,   // never open the editor
}

Options is cli.Cli { log as "LOG", pins as "PINS" }

fn load_pins(path: Path) -> Pins {
  file = io.read_text(path) catch io.Error { reason: :missing, .. } {
    // This is normal on a first run, but the path may also be mistyped.
    say("{path} doesn't exist, so no names are pinned yet")
    ""
  }

  pin_file.read(file) catch mistake { fail stop_at(path, mistake) }
}

fn run(log_path: Path, pins_path: Path, may_edit: Bool) {
  history = event_log.read(io.read_text(log_path)) catch Mistake(mistake) {
    fail stop_at(log_path, mistake)
  }

  var naming = Naming.new(history, load_pins(pins_path))
  conflicts = naming.conflicts(history.plugs)
  if may_edit and not conflicts.is_empty() and pinning.ask(pins_path, conflicts) {
    naming = Naming.new(history, load_pins(pins_path))
  }

  for device in naming.conflicts(history.plugs) {
    say("{device} shares its serial and has no pin, so it's named from its port")
  }

  io.with_stdout(
    add => for device in history.plugs { add("{device} = {naming.name_of(device)}\n") }
  )
}

fn main() -> u8 {
  options = cli.read<Options>("stable-names") catch e { return cli.report(e) }
  run(options.log.path(), options.pins.path(), not options.no_edit) catch failure {
    return match failure {
      Stopped(_) => 1
      io.Error(error) => {
        say(error.unquoted())
        2
      }
    }
  }

  0
}
