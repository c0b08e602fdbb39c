// Has the user name the conflicts or rename their boards, and saves the answer. Nothing else writes
// files.
import file_changes
import io
import ./devices { Device }
import ./draft
import ./editor { edit_text }
import ./kept_text { KeptText, Refused }
import ./lines { Mistake, Rejected }
import ./log_file { LogFile }
import ./messages { Stopped, say, say_at }
import ./names { Naming }
import ./pin_store { save_draft, save_rename }
import ./pins { Pins }
import ./rename
import ./replay { Replay }

// The log has been reloaded since the editor closed, and this is what it had.
spec fn is_up_to_date(history: Replay, log_path: Path) -> Bool {
  (after edit_text(_) returned _ { LogFile.reload returned _ })
    and every LogFile.reload(log, from) returned _ {
      from == log_path and identical(log.history, history)
    }
}

// The editor shows the `listed` twins, but the draft may pin any in the log that isn't `pinned`.
// Returns false if the user has no editor.
pub fn ask(
  log_path: Path,
  edit log: LogFile,
  pins_path: Path,
  pinned: Pins,
  listed: [Device],
) -> Bool {
  // What the user wrote is saved as the draft first, and is only removed once its pins are saved.
  claim after edit_text(_) returned some(edited) { KeptText.keep(text: edited) called }
  claim before save_draft(_, saved, _, _) { KeptText.keep(text: saved) returned _ }
  claim before KeptText.discard(_, discarded) { save_draft(text: discarded) returned _ }

  // A draft that names a device twice stops the run, and is never removed.
  claim if any edit_text(_) returned some(edited) { draft.repeats_a_device(edited) } {
    fails and KeptText.discard never called
  }

  // So does one with a line that may have a name on the wrong side of its =.
  claim if any edit_text(_) returned some(edited) {
    draft.has_stray_line(edited, log.history.plugs)
  } {
    fails and KeptText.discard never called
  }

  // The editor shows every listed twin, and only a draft for the conflicts goes into the pin file.
  claim before edit_text(shown) { draft.lists_all(shown, listed) }
  claim before save_draft(path, saved, _, _) {
    path == pins_path and last edit_text returned edited and edited == saved
  }

  // The draft is judged by the log as it is once the editor has closed.
  claim before save_draft(_, _, boards, allowed) {
    any LogFile.reload(later, _) returned _ {
      is_up_to_date(later.history, log_path)
        and boards == later.history.plugs
        and allowed == Naming.new(later.history, pinned).conflicts(boards)
    }
  }

  claim if succeeds and result { is_up_to_date(log.history, log_path) }
  claim if succeeds and result { save_draft returned _ }
  claim if succeeds and not result { last edit_text returned none }

  // The only draft that's replaced is the one that the editor opened with.
  claim before file_changes.snapshot(path, _) {
    path == kept_text.path_for(:draft, pins_path) and file_changes.snapshot never called
  }

  claim before edit_text(shown) {
    last file_changes.snapshot returned seen
      and if seen.bytes is some(kept) {
        shown.starts_with(kept.utf8_lossy()) and shown == draft.resume(kept.utf8_lossy(), listed)
      } else {
        shown == draft.new(listed)
      }
  }

  claim before KeptText.keep(replaced, _) {
    replaced.path == kept_text.path_for(:draft, pins_path)
      and last file_changes.snapshot returned seen
      and seen.bytes == replaced.earlier.bytes
  }

  claim before KeptText.discard(file, _) { file.path == kept_text.path_for(:draft, pins_path) }

  claim never uses files except [files.read, edit_text, KeptText.keep, save_draft, KeptText.discard]

  kept = kept_text.find(:draft, log_path, pins_path)
  opening = if kept.text() is some(earlier) {
    draft.resume(earlier, listed)
  } else {
    draft.new(listed)
  }

  text = edit_text(opening) else {
    say("set VISUAL or EDITOR to pin boards that share a serial")
    return false
  }

  kept.keep_until_saved(text, () => {
    log.reload(log_path)
    conflicts = Naming.new(log.history, pinned).conflicts(log.history.plugs)
    save_draft(pins_path, text, log.history.plugs, conflicts) catch Mistake(mistake) {
      say_at(pins_path, mistake)
      fail Refused {}
    }
  })

  true
}

// Carries out the rename that's in the file `source`, and returns the new pins.
pub fn rename_from(source: Path, pins_path: Path, history: Replay) -> Pins {
  claim before pin_store.load(path) { path == pins_path }
  claim before save_rename(path, found, replayed, saved) {
    path == pins_path
      and identical(replayed, history)
      and last pin_store.load returned latest
      and identical(found, latest)
      and save_rename never returned _
      and any io.read_text(from, _) returned file { from == source and file == saved }
  }

  claim if succeeds { last save_rename returned saved and identical(result, saved) }
  claim never uses files except [files.read, save_rename]
  claim never uses programs

  text = io.read_text(source)
  loop {
    found = pin_store.load(pins_path)
    return save_rename(pins_path, found, history, text) catch failure {
      match failure {
        // Another run has saved first, so the lines are judged again against its pins.
        io.Error { reason: :changed, .. } => continue
        io.Error(error) => fail error
        Rejected(rejected) => {
          for mistake in rejected.mistakes { say_at(source, mistake) }
          say("nothing was renamed")
          fail Stopped {}
        }
      }
    }
  }
}

// The user left a rename's text as it opened.
spec fn is_left_alone() -> Bool {
  any edit_text(shown) returned some(edited) { edited == shown }
}

// Has the user rename the attached boards in their editor, and returns the pins afterward.
pub fn rename_in_editor(log_path: Path, edit log: LogFile, pins_path: Path) -> Pins {
  // A text that's left as it opened changes neither the pin file nor a kept text.
  claim if is_left_alone() {
    save_rename never called and KeptText.keep never called and KeptText.discard never called
  }

  // What the user wrote is kept first, and is only removed once the rename is saved.
  claim after edit_text(shown) returned some(edited) {
    edited == shown or KeptText.keep(text: edited) called
  }

  claim before save_rename(_, _, _, saved) { KeptText.keep(text: saved) returned _ }
  claim before KeptText.discard(_, discarded) { save_rename(text: discarded) returned _ }
  claim before KeptText.keep(file, _) { file.path == kept_text.path_for(:rename, pins_path) }
  claim before KeptText.discard(file, _) { file.path == kept_text.path_for(:rename, pins_path) }

  // A rename is judged against the pin file as it was before the editor opened, and against the log
  // as it is once the editor has closed.
  claim before pin_store.load(path) { path == pins_path and edit_text never called }
  claim before pin_store.reload(path, earlier) {
    path == pins_path
      and is_left_alone()
      and last pin_store.load returned opened
      and identical(earlier, opened)
  }

  claim before save_rename(path, found, replayed, saved) {
    path == pins_path
      and is_up_to_date(replayed, log_path)
      and last pin_store.load returned opened
      and identical(found, opened)
      and last edit_text returned edited
      and edited == saved
      and save_rename never called
  }

  claim if succeeds {
    (last save_rename returned saved and identical(result, saved))
      or (is_left_alone()
        and last pin_store.reload returned latest
        and identical(result, latest.pins))
  }

  claim if succeeds { is_up_to_date(log.history, log_path) }
  claim never uses files except [
    files.read,
    edit_text,
    KeptText.keep,
    save_rename,
    KeptText.discard,
  ]

  boards = log.history.attached_boards()
  found = pin_store.load(pins_path)
  naming = Naming.new(log.history, found.pins)
  kept = kept_text.find(:rename, log_path, pins_path)
  opening = if kept.text() is some(earlier) {
    rename.resume(earlier, naming, boards)
  } else {
    rename.new(naming, boards)
  }

  text = edit_text(opening) else {
    say("set VISUAL or EDITOR to rename boards, or use --rename-from")
    fail Stopped {}
  }

  // The user may have quit because the lines were stale.
  if text == opening {
    if kept.exists() {
      say(
        "nothing was renamed, since you left the text as it opened; "
          + "change it (a comment will do), or delete {kept.path}"
      )
      fail Stopped {}
    }

    log.reload(log_path)
    return pin_store.reload(pins_path, found).pins
  }

  kept.keep_until_saved(text, () => {
    log.reload(log_path)
    {
      // A save would notice this too, but a rename that changes nothing doesn't save.
      pin_store.check_unchanged(pins_path, found)
      save_rename(pins_path, found, log.history, text)
    } catch io.Error { reason: :changed, .. } {
      say("{pins_path} changed while the editor was open, so check your lines against it")
      fail Refused {}
    }
  })
}
