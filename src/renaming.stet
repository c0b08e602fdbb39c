// Gets a rename's lines from a file or from the user's editor, and carries them out.
import io
import ./editor { edit_text }
import ./kept_text { KeptText, Refused }
import ./lines { Rejected }
import ./log_file { LogFile, is_up_to_date }
import ./messages { Stopped, say, say_at }
import ./names { Naming }
import ./pin_store { PinFile, save_rename }
import ./pins { Pins }
import ./rename
import ./replay { Replay }

// Carries out the rename that's in the file `source`, and returns the new pins.
pub fn rename_from(source: Path, pins_path: Path, history: Replay) -> Pins {
  claim before pin_store.load(path) { path == pins_path }
  claim before save_rename(path, found, replayed, saved) {
    path == pins_path
      and identical(replayed, history)
      and last pin_store.load returned latest
      and identical(found, latest)
      and save_rename never returned _
      and any io.read_text(from, _) returned file { from == source and file == saved }
  }

  claim if succeeds { last save_rename returned saved and identical(result, saved) }
  claim never uses files except [files.read, save_rename]
  claim never uses programs

  text = io.read_text(source)
  loop {
    found = pin_store.load(pins_path)
    return save_rename(pins_path, found, history, text) catch failure {
      match failure {
        // Another run has saved first, so the lines are judged again against its pins.
        io.Error { reason: :changed, .. } => continue
        io.Error(error) => fail error
        Rejected(rejected) => {
          for mistake in rejected.mistakes { say_at(source, mistake) }
          say("nothing was renamed")
          fail Stopped {}
        }
      }
    }
  }
}

// The user left a rename's text as it opened.
spec fn is_left_alone() -> Bool {
  any edit_text(shown) returned some(edited) { edited == shown }
}

// Has the user rename the attached boards in their editor, and returns the pins afterward.
pub fn rename_in_editor(log_path: Path, edit log: LogFile, pins_path: Path) -> Pins {
  // A text that's left as it opened changes neither the pin file nor a kept text.
  claim if is_left_alone() {
    save_rename never called and KeptText.keep never called and KeptText.discard never called
  }

  // What the user wrote is kept first, and is only removed once the rename is saved.
  claim after edit_text(shown) returned some(edited) {
    edited == shown or KeptText.keep(text: edited) called
  }

  claim before save_rename(_, _, _, saved) { KeptText.keep(text: saved) returned _ }
  claim before KeptText.discard(_, discarded) { save_rename(text: discarded) returned _ }
  claim before KeptText.keep(file, _) { file.path == kept_text.path_for(:rename, pins_path) }
  claim before KeptText.discard(file, _) { file.path == kept_text.path_for(:rename, pins_path) }

  // A rename is judged against the pin file as it was before the editor opened, and against the log
  // as it is once the editor has closed.
  claim before pin_store.load(path) { path == pins_path and edit_text never called }
  claim before pin_store.reload(path, earlier) {
    path == pins_path
      and is_left_alone()
      and last pin_store.load returned opened
      and identical(earlier, opened)
  }

  claim before save_rename(path, found, replayed, saved) {
    path == pins_path
      and is_up_to_date(replayed, log_path)
      and last pin_store.load returned opened
      and identical(found, opened)
      and last edit_text returned edited
      and edited == saved
      and save_rename never called
  }

  claim if succeeds {
    (last save_rename returned saved and identical(result, saved))
      or (is_left_alone()
        and last pin_store.reload returned latest
        and identical(result, latest.pins))
  }

  claim if succeeds { is_up_to_date(log.history, log_path) }
  claim never uses files except [
    files.read,
    edit_text,
    KeptText.keep,
    save_rename,
    KeptText.discard,
  ]

  found = pin_store.load(pins_path)
  kept = kept_text.find(:rename, log_path, pins_path)
  opening = opening_text(kept, log.history, found.pins)
  text = edit_text(opening) else {
    say("set VISUAL or EDITOR to rename boards, or use --rename-from")
    fail Stopped {}
  }

  if text == opening {
    return rename_nothing(kept, log_path, edit log, pins_path, found)
  }

  kept.keep_until_saved(text, () => {
    log.reload(log_path)
    save_edited(pins_path, found, log.history, text)
  })
}

fn opening_text(kept: KeptText, history: Replay, saved: Pins) -> Text {
  boards = history.attached_boards()
  naming = Naming.new(history, saved)
  if kept.text() is some(earlier) {
    rename.resume(earlier, naming, boards)
  } else {
    rename.new(naming, boards)
  }
}

// For a text that's left as it opened, since the user may have quit because its lines were stale.
// A kept text stops the run. A new one is dropped, and the files are taken as they are by now.
fn rename_nothing(
  kept: KeptText,
  log_path: Path,
  edit log: LogFile,
  pins_path: Path,
  take found: PinFile,
) -> Pins {
  if kept.exists() {
    say(
      "nothing was renamed, since you left the text as it opened; "
        + "change it (a comment will do), or delete {kept.path}"
    )
    fail Stopped {}
  }

  log.reload(log_path)
  pin_store.reload(pins_path, found).pins
}

// The user edited `text` while looking at `found`, so it's refused if the pin file has changed.
fn save_edited(pins_path: Path, found: PinFile, history: Replay, text: Str) -> Pins {
  {
    // A save would notice a change too, but a rename that changes nothing doesn't save.
    pin_store.check_unchanged(pins_path, found)
    save_rename(pins_path, found, history, text)
  } catch io.Error { reason: :changed, .. } {
    say("{pins_path} changed while the editor was open, so check your lines against it")
    fail Refused {}
  }
}
