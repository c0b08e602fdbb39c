// Reads the log from its file, and reads it again once the user has been in their editor.
import io
import ./devices { Port }
import ./editor { edit_text }
import ./event_log { EventLog }
import ./lines { Mistake }
import ./messages { say_at, stop_at }
import ./pipes { is_stream }
import ./replay { Replay }

pub type LogFile {
  pub readonly history: Replay,
  // The ports that have had their warning for a garbled serial.
  warned: Set<Port>,
  was_stream: Bool,
}

// Standard input may have been a file, but an edit leaves a terminal or /dev/null in its place.
fn is_replaced_input(path: Path) -> Bool {
  io.stat(path) is some(found) and found.kind == :char_device
}

fn read(path: Path, edit warned: Set<Port>) -> Replay {
  claim before event_log.read(log) {
    last io.read(from, _) returned file and from == path and file == log
  }

  claim if succeeds {
    last event_log.read returned log and identical(result, log.history)
  }

  EventLog { history, garbled } = event_log.read(io.read(path)) catch Mistake(mistake) {
    fail stop_at(path, mistake)
  }

  for port, line_number in garbled {
    if not warned.add(port) { continue }
    message = "the serial at {port} is garbled, so it counts as having none"
    say_at(path, Mistake { line_number, message })
  }

  history
}

pub fn load(path: Path) -> LogFile {
  claim if succeeds {
    last is_stream(path) returned found and found == result.was_stream
  }

  was_stream = is_stream(path)
  var warned = Set<Port>()
  history = read(path, edit warned)
  LogFile { history, warned, was_stream }
}

// For when the editor has closed, since the user may have moved boards to tell them apart.
pub fn LogFile.reload(edit self, path: Path) {
  claim if old @was_stream or is_replaced_input(path) returned true { io.read never called }
  claim if succeeds {
    if old @was_stream or is_replaced_input(path) returned true {
      identical(@history, old @history)
    } else {
      last event_log.read returned log and identical(@history, log.history)
    }
  }

  if @was_stream or is_replaced_input(path) { return }
  @history = read(path, edit @warned)
}

// The log has been reloaded since the editor closed, and this is what it had.
pub spec fn is_up_to_date(history: Replay, log_path: Path) -> Bool {
  (after edit_text(_) returned _ { LogFile.reload returned _ })
    and every LogFile.reload(log, from) returned _ {
      from == log_path and identical(log.history, history)
    }
}
