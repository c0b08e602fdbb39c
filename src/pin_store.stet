// Loads the pin file from the disk, and saves drafts and renames in it. Nothing else changes it.
import file_changes { Snapshot }
import io
import ./devices { Device }
import ./draft
import ./messages { say, stop_at }
import ./pin_file
import ./pins { Name, Pins, Target }
import ./pipes { is_stream }
import ./rename
import ./replay { Replay }

// The pin file as it was when it was read. One that's missing is taken as empty.
pub type PinFile { is_missing: Bool, text: Text, pub readonly pins: Pins }
  claim if @is_missing { @text.size == 0 }
  claim pin_file.are_pins(pin_file.rows(@text)) and pin_file.lists(pin_file.rows(@text), @pins)

spec fn PinFile.matches(self, seen: Snapshot) -> Bool {
  if seen.bytes is some(bytes) { not @is_missing and bytes == @text.bytes } else { @is_missing }
}

fn PinFile.snapshot(self) -> Snapshot {
  Snapshot { bytes: if @is_missing { none } else { copy @text.bytes } }
}

fn read(path: Path) -> PinFile {
  claim before io.read_text(from, _) { from == path }
  claim if succeeds {
    every io.read_text(_, _) returned file { not result.is_missing and file == result.text }
  }

  claim if succeeds {
    io.read_text returned _
      or (io.read_text failed io.Error { reason: :missing, .. }
        and result.is_missing
        and result.pins.names.size == 0)
  }

  text = io.read_text(path) catch io.Error { reason: :missing, .. } {
    return PinFile { is_missing: true, text: "", pins: Pins.new() }
  }

  saved = pin_file.read(text) catch mistake { fail stop_at(path, mistake) }
  PinFile { is_missing: false, text, pins: saved }
}

// This is normal on a first run, but the path may also be mistyped.
fn say_missing(path: Path) { say("{path} doesn't exist, so no names are pinned yet") }

pub fn load(path: Path) -> PinFile {
  claim before read(from) { from == path }
  claim if succeeds { last read returned found and identical(result, found) }

  found = read(path)
  if found.is_missing { say_missing(path) }
  found
}

// Returns the file as it is now, without saying a second time that it's missing. A pipe has nothing
// more to give, so for that it returns `earlier`.
pub fn reload(path: Path, take earlier: PinFile) -> PinFile {
  claim before read(from) { from == path }
  claim if succeeds {
    if is_stream(path) returned true {
      identical(result, earlier)
    } else {
      last read returned found and identical(result, found)
    }
  }

  if is_stream(path) { return earlier }

  found = read(path)
  if found.is_missing and not earlier.is_missing { say_missing(path) }
  found
}

// Fails with :changed if the file is no longer as found.
pub fn check_unchanged(path: Path, found: PinFile) {
  if file_changes.snapshot(path).bytes != found.snapshot().bytes { fail io.error(path, :changed) }
}

// Adds the draft's pins. The file is read again, since it may have changed during the edit.
pub fn save_draft(path: Path, text: Str, plugs: [Device], conflicts: [Device]) {
  claim if succeeds { io.update returned _ }
  claim before io.update(updated, _, _, _) { updated == path and io.update never called }
  claim never uses files except [io.update]
  claim if draft.repeats_a_device(text) or draft.has_stray_line(text, plugs) { fails }

  io.update(path, contents => {
    claim if succeeds and contents is some(before) { result.starts_with(before) }
    claim if succeeds { not draft.pins_a_device_twice(draft.read(text, plugs)) }
    claim if draft.repeats_a_device(text) or draft.has_stray_line(text, plugs) { fails }
    claim if succeeds { draft.is_merged(contents else [], text, result) }

    file = (contents else []).utf8() else fail io.error(path, :not_utf8)
    draft.merge(file, text, plugs, conflicts).into_bytes()
  })
}

fn report_pin(target: Target, name: Name, new_name: Name?, is_sure: Bool) {
  doubt = if is_sure { "" } else { "may have " }
  match new_name {
    none => say("{doubt}removed the pin {target} = {name}")
    some(new) => say("{doubt}changed the pin {target} = {name} to {new}")
  }
}

// These messages are the user's only record of the pins that are lost.
fn report_lost(before: Pins, after: Pins, is_sure: Bool) {
  claim every target, name in before.names {
    after.names.get(target) == name or report_pin(target, name) called
  }

  for target, name in before.names {
    new_name = after.names.get(target)
    if new_name != name { report_pin(target, name, new_name, is_sure) }
  }
}

// Returns the new pins. Fails with :changed, and saves nothing, if the file is no longer as found.
pub fn save_rename(path: Path, found: PinFile, history: Replay, text: Str) -> Pins {
  // The file is replaced at most once, with all of the rename, and only if that changes it.
  claim before Snapshot.replace_if_unchanged(seen, replaced, contents, _) {
    replaced == path
      and found.matches(seen)
      and Snapshot.replace_if_unchanged never called
      and contents != found.text.bytes
      and rename.apply(found.text, found.pins, history, text) returns renamed
      and contents == renamed.bytes
  }

  claim if succeeds {
    rename.apply(found.text, found.pins, history, text) returns renamed
      and identical(result, pin_file.read(renamed))
      and (renamed == found.text or Snapshot.replace_if_unchanged returned _)
  }

  // Once a write has been tried, its lost pins are reported, unless it was refused as :changed.
  claim after Snapshot.replace_if_unchanged(_, _, _, _) returned _ { report_lost called }
  claim after Snapshot.replace_if_unchanged(_, _, _, _) failed error {
    error.reason == :changed or report_lost called
  }

  claim before report_lost(from, to, _) {
    identical(from, found.pins)
      and rename.apply(found.text, found.pins, history, text) returns renamed
      and identical(to, pin_file.read(renamed))
  }

  claim never uses files except [Snapshot.replace_if_unchanged, io.sync, io.sync_parent]

  renamed = rename.apply(found.text, found.pins, history, text)
  saved = pin_file.read(renamed) catch _ { panic("a rename leaves a valid pin file") }
  if renamed != found.text {
    found.snapshot().replace_if_unchanged(path, renamed) catch error {
      // The error may have come after the file was replaced, as when its folder is synced.
      if error.reason != :changed { report_lost(found.pins, saved, is_sure: false) }
      fail error
    }

    report_lost(found.pins, saved, is_sure: true)
  } else if not found.is_missing {
    // This may be a second try, after a run that replaced the file but couldn't sync it.
    io.sync(path)
    io.sync_parent(path)
  }

  saved
}
