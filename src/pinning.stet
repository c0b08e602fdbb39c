// Has the user name twins in their editor, and pins those names.
import file_changes
import ./devices { Device }
import ./draft
import ./editor { edit_text }
import ./kept_text { KeptText, Refused }
import ./lines { Mistake }
import ./log_file { LogFile, is_up_to_date }
import ./messages { say, say_at }
import ./names { Naming }
import ./pin_store { save_draft }
import ./pins { Pins }

// The editor shows the `listed` twins, but the draft may pin any in the log that isn't `pinned`.
// Returns false if the user has no editor.
pub fn pin_twins(
  log_path: Path,
  edit log: LogFile,
  pins_path: Path,
  pinned: Pins,
  listed: [Device],
) -> Bool {
  // What the user wrote is saved as the draft first, and is only removed once its pins are saved.
  claim after edit_text(_) returned some(edited) { KeptText.keep(text: edited) called }
  claim before save_draft(_, saved, _, _) { KeptText.keep(text: saved) returned _ }
  claim before KeptText.discard(_, discarded) { save_draft(text: discarded) returned _ }

  // A draft that names a device twice stops the run, and is never removed.
  claim if any edit_text(_) returned some(edited) { draft.repeats_a_device(edited) } {
    fails and KeptText.discard never called
  }

  // So does one with a line that may have a name on the wrong side of its =.
  claim if any edit_text(_) returned some(edited) {
    draft.has_stray_line(edited, log.history.plugs)
  } {
    fails and KeptText.discard never called
  }

  // The editor shows every listed twin, and only a draft for the conflicts goes into the pin file.
  claim before edit_text(shown) { draft.lists_all(shown, listed) }
  claim before save_draft(path, saved, _, _) {
    path == pins_path and last edit_text returned edited and edited == saved
  }

  // The draft is judged by the log as it is once the editor has closed.
  claim before save_draft(_, _, boards, allowed) {
    any LogFile.reload(later, _) returned _ {
      is_up_to_date(later.history, log_path)
        and boards == later.history.plugs
        and allowed == Naming.new(later.history, pinned).conflicts(boards)
    }
  }

  claim if succeeds and result { is_up_to_date(log.history, log_path) }
  claim if succeeds and result { save_draft returned _ }
  claim if succeeds and not result { last edit_text returned none }

  // The only draft that's replaced is the one that the editor opened with.
  claim before file_changes.snapshot(path, _) {
    path == kept_text.path_for(:draft, pins_path) and file_changes.snapshot never called
  }

  claim before edit_text(shown) {
    last file_changes.snapshot returned seen
      and if seen.bytes is some(kept) {
        shown.starts_with(kept.utf8_lossy()) and shown == draft.resume(kept.utf8_lossy(), listed)
      } else {
        shown == draft.new(listed)
      }
  }

  claim before KeptText.keep(replaced, _) {
    replaced.path == kept_text.path_for(:draft, pins_path)
      and last file_changes.snapshot returned seen
      and seen.bytes == replaced.earlier.bytes
  }

  claim before KeptText.discard(file, _) { file.path == kept_text.path_for(:draft, pins_path) }

  claim never uses files except [files.read, edit_text, KeptText.keep, save_draft, KeptText.discard]

  kept = kept_text.find(:draft, log_path, pins_path)
  opening = if kept.text() is some(earlier) {
    draft.resume(earlier, listed)
  } else {
    draft.new(listed)
  }

  text = edit_text(opening) else {
    say("set VISUAL or EDITOR to pin boards that share a serial")
    return false
  }

  kept.keep_until_saved(text, () => {
    log.reload(log_path)
    conflicts = Naming.new(log.history, pinned).conflicts(log.history.plugs)
    save_draft(pins_path, text, log.history.plugs, conflicts) catch Mistake(mistake) {
      say_at(pins_path, mistake)
      fail Refused {}
    }
  })

  true
}
