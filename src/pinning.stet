// Has the user name the conflicts in their editor, and saves the answer. Nothing else writes files.
import io
import user
import ./devices { Device }
import ./draft { Rejected }
import ./lines { Mistake }
import ./messages { Stopped, say, stop_at }

// Returns false if the user has no editor.
pub fn ask(pins_path: Path, conflicts: [Device]) -> Bool {
  text = match user.any_editor(draft.new(conflicts), io.temp_folder(), ".pins") {
    :saved(edited) => edited
    :no_editor => {
      say("set VISUAL or EDITOR to pin boards that share a serial")
      return false
    }
    :failed(_) => {
      say("the editor failed, so nothing was pinned")
      fail Stopped {}
    }
    :draft_left(path, _) => {
      say("the editor failed, so nothing was pinned; what you saved is in {path}")
      fail Stopped {}
    }
  }

  save_pins(pins_path, text, conflicts) catch Rejected(rejected) {
    for mistake in rejected.mistakes { say("line {mistake.line_number}: {mistake.message}") }
    fail Stopped {}
  }

  true
}

// The file is read again, since it may have changed while the editor was open.
fn save_pins(path: Path, text: Str, conflicts: [Device]) {
  io.update(path, contents => {
    file = (contents else []).utf8() else fail io.error(path, :not_utf8)
    draft.merge(file, text, conflicts).into_bytes()
  }) catch Mistake(mistake) {
    fail stop_at(path, mistake)
  }
}
