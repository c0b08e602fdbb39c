// The messages that scenarios expect. They're written out here, and never taken from the code.

pub fn garbled(line_number: Int, port: Str) -> Text {
  "stable-names: log:{line_number}: the serial at {port} is garbled, so it counts as having none\n"
}

pub fn bad_ending(file: Str, line_number: Int) -> Text {
  "stable-names: {file}:{line_number}: there's a carriage return inside this line, "
    + "but lines must end with LF or CR LF\n"
}

pub fn unpinned(device: Str) -> Text {
  "stable-names: {device} shares its serial and has no pin, so it's named from its port\n"
}

pub fn unused(pin: Str) -> Text {
  "stable-names: the pin {pin} isn't used, though a board with that serial has a generated name\n"
}

pub fn used_whole(serial: Str) -> Text {
  "stable-names: the serial {serial} is used whole, since it ends like another that's attached with it\n"
}

pub fn stray(line_number: Int) -> Text {
  "stable-names: pins.draft:{line_number}: no board in the log has just this port and serial: "
    + "the name goes after the =, or the line may be deleted\n"
}

pub const kept_message = "stable-names: nothing was pinned; your draft is kept in pins.draft, and the next run opens it again\n"

pub fn removed(pin: Str) -> Text { "stable-names: removed the pin {pin}\n" }

pub fn changed(pin: Str, name: Str) -> Text { "stable-names: changed the pin {pin} to {name}\n" }

pub const not_renamed = "stable-names: nothing was renamed\n"

pub const rename_kept = "stable-names: nothing was renamed; your draft is kept in pins.rename, and the next --rename opens it again\n"

pub const pins_changed =
  "stable-names: pins changed while the editor was open, so check your lines against it\n"

pub const left_unchanged =
  "stable-names: nothing was renamed, since you left the text as it opened; "
    + "change it (a comment will do), or delete pins.rename\n"
