// stable-names LOG PINS [--now] [--no-edit] [--short N] [--rename | --rename-from FILE]
import cli
import io
import ./devices { Device }
import ./event_log
import ./log_file
import ./messages { Stopped, say }
import ./names { Length, Naming }
import ./pin_store
import ./pinning
import ./renaming
import ./replay { Replay }

// Replays a log of plug and unplug events, and prints the name that each device gets.
data Options {
  log: cli.File,           // the events, one on each line
  pins: cli.File,          // the pinned names
  now: Bool,               // print only the boards that are attached when the log ends
  no_edit: Bool,           // never open the editor
  short: Length?,          // generate a name from only the last N characters of a serial
  rename: Bool,            // rename the attached boards in the editor
  rename_from: cli.File?,  // rename the attached boards as the lines in FILE say
}

Options is cli.Cli {
  log as "LOG", pins as "PINS", short as "--short N", rename_from as "--rename-from FILE"
}

fn warn(naming: Naming, plugs: [Device], shown: [Device]) {
  for device in naming.conflicts(shown) {
    say("{device} shares its serial and has no pin, so it's named from its port")
  }

  for target, name in naming.passed_over(plugs) {
    say(
      "the pin {target} = {name} isn't used, though a board with that serial has a generated name"
    )
  }

  for serial in naming.kept_whole.keys().sorted() {
    say("the serial {serial} is used whole, since it ends like another that's attached with it")
  }
}

spec fn listing(naming: Naming, plugs: [Device]) -> [u8] {
  plugs.flat_map(device => "{device} = {naming.name_of(device)}\n".bytes)
}

fn print_names(naming: Naming, plugs: [Device]) {
  claim if succeeds { io.printed() == listing(naming, plugs) }

  io.with_stdout(add => for device in plugs { add("{device} = {naming.name_of(device)}\n") })
}

spec fn shown_boards(history: Replay, only_now: Bool) -> [Device] {
  if only_now { history.attached_boards() } else { history.plugs }
}

// The boards that a run prints. A log may have millions of plugs, so those aren't copied here.
type Selection = every_plug | attached(List<Device>)

fn select(history: Replay, only_now: Bool) -> Selection {
  claim result.boards(history) == shown_boards(history, only_now)

  if only_now { :attached(history.attached_boards()) } else { :every_plug }
}

fn Selection.boards(self, history: Replay) -> [Device] {
  match self {
    :every_plug => history.plugs[..]
    :attached(boards) => boards[..]
  }
}

fn run(log_path: Path, pins_path: Path, only_now: Bool, may_edit: Bool, short: Length?) {
  // The editor lists just the twins that are shown and have no pin.
  claim before pinning.pin_twins(from, loaded, path, saved, listed) {
    may_edit
      and from == log_path
      and path == pins_path
      and listed.all_distinct(device => device)
      and last event_log.read returned log
      and last pin_store.load returned file
      and identical(loaded.history, log.history)
      and identical(saved, file.pins)
      and every device: Device {
        listed.has(device)
          == (shown_boards(log.history, only_now).has(device)
            and names.is_unpinned_twin(Naming.new(log.history, file.pins, short), device))
      }
  }

  claim if succeeds and may_edit {
    pinning.pin_twins called or every Naming.conflicts(_, _) returned twins { twins.is_empty() }
  }

  // A twin isn't named from its port until the user has been asked.
  claim before print_names(naming, plugs) {
    not may_edit
      or pinning.pin_twins returned _
      or every device in plugs { not names.is_unpinned_twin(naming, device) }
  }

  // A draft that's rejected, or an editor that fails, stops the run before any name is printed.
  claim if succeeds { pinning.pin_twins never failed _ }
  claim before print_names(_, _) { pinning.pin_twins never failed _ }

  // The names come from the whole log and from the pin file, as they were after any edit.
  claim before event_log.read(log) {
    any io.read(from, _) returned file { from == log_path and file == log }
  }

  claim before pin_store.load(path) { path == pins_path }
  claim after pinning.pin_twins(_, _, _, _, _) returned true { pin_store.load called }
  claim before print_names(naming, plugs) {
    last event_log.read returned log
      and last pin_store.load returned file
      and plugs == shown_boards(log.history, only_now)
      and identical(naming, Naming.new(log.history, file.pins, short))
  }

  claim if succeeds { print_names.calls.size == 1 }

  // Pinning twins only ever adds pins, so it takes a rename to change or remove one.
  claim never uses files except [files.read, pinning.pin_twins]

  var log = log_file.load(log_path)
  var shown = select(log.history, only_now)
  var naming = Naming.new(log.history, pin_store.load(pins_path).pins, short)
  listed = naming.conflicts(shown.boards(log.history))
  if may_edit and not listed.is_empty() {
    if pinning.pin_twins(log_path, edit log, pins_path, naming.pins, listed) {
      // The log has been read again, and the pin file has the new pins.
      shown = select(log.history, only_now)
      naming = Naming.new(log.history, pin_store.load(pins_path).pins, short)
    }
  }

  warn(naming, log.history.plugs, shown.boards(log.history))
  print_names(naming, shown.boards(log.history))
}

// The lines come from the editor if there's no `source`.
fn run_rename(log_path: Path, pins_path: Path, source: Path?, short: Length?) {
  claim before event_log.read(log) {
    any io.read(from, _) returned file { from == log_path and file == log }
  }

  claim before renaming.rename_from(from, path, history) {
    source == from
      and path == pins_path
      and last event_log.read returned log
      and identical(history, log.history)
  }

  claim before renaming.rename_in_editor(from, loaded, path) {
    source is none
      and from == log_path
      and path == pins_path
      and last event_log.read returned log
      and identical(loaded.history, log.history)
  }

  // The attached boards are printed once the rename is saved, with the names from its pins.
  claim before print_names(naming, boards) {
    last event_log.read returned log
      and boards == log.history.attached_boards()
      and identical(naming, Naming.new(log.history, naming.pins, short))
      and if source is none {
        last renaming.rename_in_editor returned saved and identical(naming.pins, saved)
      } else {
        last renaming.rename_from returned saved and identical(naming.pins, saved)
      }
  }

  claim if succeeds { print_names.calls.size == 1 }

  var log = log_file.load(log_path)
  saved = if source is some(path) {
    renaming.rename_from(path, pins_path, log.history)
  } else {
    renaming.rename_in_editor(log_path, edit log, pins_path)
  }

  naming = Naming.new(log.history, saved, short)
  attached = log.history.attached_boards()
  warn(naming, log.history.plugs, attached)
  print_names(naming, attached)
}

fn main() -> u8 {
  options = cli.read<Options>("stable-names") catch e { return cli.report(e) }

  // As a `where` on Options, this would keep `stet needs` from telling which argument is written.
  if options.rename and (options.no_edit or options.rename_from is not none) {
    return cli.report(
      cli.invalid("stable-names", "--rename can't go with --no-edit or --rename-from")
    )
  }

  log_path = options.log.path()
  pins_path = options.pins.path()
  {
    if options.rename or options.rename_from is not none {
      run_rename(log_path, pins_path, options.rename_from?.path(), options.short)
    } else {
      run(log_path, pins_path, options.now, not options.no_edit, options.short)
    }
  } catch failure {
    return match failure {
      Stopped(_) => 1
      io.Error(error) => {
        say(error.unquoted())
        2
      }
    }
  }

  0
}
