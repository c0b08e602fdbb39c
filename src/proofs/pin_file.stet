part of pin_file

// Two pins have the same port and serial just when they have the same target.
pub proof fn rows_tell_targets_apart(a: Target, a_name: [u8], b: Target, b_name: [u8]) {
  about row_for(a, a_name), row_for(b, b_name)

  claim (a == b)
    == (row_for(a, a_name).port == row_for(b, b_name).port
      and row_for(a, a_name).serial == row_for(b, b_name).serial)
}

spec fn left_side(row: Row) -> [u8] {
  if row.serial.size > 0 { row.port + " " + row.serial } else { row.port }
}

spec fn spelled(row: Row) -> [u8] { left_side(row) + " = " + row.name }

// All that a round trip needs of the fields. So a port or a serial may have = or # in it.
spec fn is_writable(row: Row) -> Bool {
  row.port.size > 0
    and row.port[0] != '#'
    and not row.port.starts_with("\u{feff}")
    and (every byte in row.port { byte > ' ' })
    and (every byte in row.serial { byte >= ' ' })
    and (row.serial.size == 0 or (row.serial[0] > ' ' and row.serial[row.serial.size - 1] > ' '))
    and every byte in row.name { byte > ' ' and byte != '=' }
}

proof fn entries_are_writable(entry: Entry) {
  claim is_writable(row_of(entry))

  match entry.target {
    :any_port(serial) => devices.serial_is_on_one_line(serial)
    :at_port(device) => {
      devices.port_is_one_word(device.port)
      if device.serial is some(serial) { devices.serial_is_on_one_line(serial) }
    }
  }
}

proof fn left_side_reads_back(row: Row) {
  require is_writable(row)

  spec left = left_side(row)
  claim (left + " ").trim() == left
  claim devices.first_word(left) == row.port and devices.after_first_word(left) == row.serial
}

proof fn fields_read_back(row: Row) {
  require is_writable(row)

  claim row_in(spelled(row).trim()) == row
  claim lines.is_entry(spelled(row).trim())

  spec left = left_side(row) + " "
  spec right: [u8] = if row.name.size > 0 { " " + row.name } else { [] }
  spec text = left + "=" + right
  prove spelled(row).trim() == text
  prove text.find_last('=') == left.size
  left_side_reads_back(row)
  if row.name.size > 0 { lines.trims_to(right, 1, right.size) }
}

proof fn line_reads_back(row: Row) {
  require is_writable(row)

  claim rows(spelled(row) + "\n") == [row]
  claim not (spelled(row) + "\n").starts_with("\u{feff}") and spelled(row).size >= 3

  lines.one_line(spelled(row))
  fields_read_back(row)
}

// The text is at least as long as a byte order mark, so the next line can't complete one.
proof fn lines_read_back(entries: [Entry], written: [[u8]]) {
  require written.size == entries.size
  require every at in 0..entries.size { written[at] == spelled(row_of(entries[at])) + "\n" }
  decreases entries.size

  spec text = written.join("")
  claim rows(text) == entries.map(entry => row_of(entry))
  claim text.size == 0
    or (text.size >= 3 and text.ends_with("\n") and not text.starts_with("\u{feff}"))

  if entries.size > 0 {
    spec last = entries.size - 1
    lines_read_back(entries[..last], written[..last])
    entries_are_writable(entries[last])
    line_reads_back(row_of(entries[last]))
    prove text == written[..last].join("") + written[last]
    lines.entries_join(written[..last].join(""), written[last])
    prove rows(text) == rows(written[..last].join("")) + rows(written[last])
  }
}

pub proof fn pins_are_valid(target: Target, name: Name) {
  claim is_valid(row_for(target, name)) and name.size > 0

  entries_are_valid(Entry { target, name })
}

proof fn entries_are_valid(entry: Entry) { claim is_valid(row_of(entry)) }
