part of pin_file

// Two pins have the same port and serial just when they have the same target.
pub proof fn rows_tell_targets_apart(a: Target, a_name: [u8], b: Target, b_name: [u8]) {
  about row_for(a, a_name), row_for(b, b_name)

  claim (a == b)
    == (row_for(a, a_name).port == row_for(b, b_name).port
      and row_for(a, a_name).serial == row_for(b, b_name).serial)
}

pub proof fn hidden_line_is_invalid(file: [u8]) {
  claim if lines.has_hidden_line(file) {
    any row in rows(file) { not is_valid(row) }
  }

  spec all = lines.without_byte_order_mark(file).line_list()
  if all.find_where(line => line.trim().has('\r')) is some(at) {
    spec text = all[at].trim()
    prove all.map(line => line.trim())[at] == text
    prove lines.entry_texts(file).has(text)
    prove rows(file).has(row_in(text))
    prove not is_valid(row_in(text))
  }
}

spec fn left_side(row: Row) -> [u8] {
  if row.serial.size > 0 { row.port + " " + row.serial } else { row.port }
}

spec fn spelled(row: Row) -> [u8] { left_side(row) + " = " + row.name }

// All that a round trip needs of the fields. So a port or a serial may have = or # in it.
spec fn is_writable(row: Row) -> Bool {
  row.port.size > 0
    and row.port[0] != '#'
    and not row.port.starts_with("\u{feff}")
    and (every byte in row.port { byte > ' ' })
    and (every byte in row.serial { byte >= ' ' })
    and (row.serial.size == 0 or (row.serial[0] > ' ' and row.serial[row.serial.size - 1] > ' '))
    and every byte in row.name { byte > ' ' and byte != '=' }
}

proof fn entries_are_writable(entry: Entry) {
  claim is_writable(row_of(entry))

  match entry.target {
    :any_port(serial) => devices.serial_is_on_one_line(serial)
    :at_port(device) => {
      devices.port_is_one_word(device.port)
      if device.serial is some(serial) { devices.serial_is_on_one_line(serial) }
    }
  }
}

proof fn left_side_reads_back(row: Row) {
  require is_writable(row)

  spec left = left_side(row)
  claim (left + " ").trim() == left
  claim devices.first_word(left) == row.port and devices.after_first_word(left) == row.serial
}

proof fn fields_read_back(row: Row) {
  require is_writable(row)

  claim row_in(spelled(row).trim()) == row
  claim lines.is_entry(spelled(row).trim())

  spec left = left_side(row) + " "
  spec right: [u8] = if row.name.size > 0 { " " + row.name } else { [] }
  spec text = left + "=" + right
  prove spelled(row).trim() == text
  prove text.find_last('=') == left.size
  left_side_reads_back(row)
  if row.name.size > 0 { lines.trims_to(right, 1, right.size) }
}

proof fn line_reads_back(row: Row) {
  require is_writable(row)

  claim rows(spelled(row) + "\n") == [row]
  claim not (spelled(row) + "\n").starts_with("\u{feff}") and spelled(row).size >= 3

  lines.one_line(spelled(row))
  fields_read_back(row)
}

// The text is at least as long as a byte order mark, so the next line can't complete one.
proof fn lines_read_back(entries: [Entry], written: [[u8]]) {
  require written.size == entries.size
  require every at in 0..entries.size { written[at] == spelled(row_of(entries[at])) + "\n" }
  decreases entries.size

  spec text = written.join("")
  claim rows(text) == entries.map(entry => row_of(entry))
  claim text.size == 0
    or (text.size >= 3 and text.ends_with("\n") and not text.starts_with("\u{feff}"))

  if entries.size > 0 {
    spec last = entries.size - 1
    lines_read_back(entries[..last], written[..last])
    entries_are_writable(entries[last])
    line_reads_back(row_of(entries[last]))
    prove text == written[..last].join("") + written[last]
    lines.entries_join(written[..last].join(""), written[last])
    prove rows(text) == rows(written[..last].join("")) + rows(written[last])
  }
}

pub proof fn pins_are_valid(target: Target, name: Name) {
  claim is_valid(row_for(target, name)) and name.size > 0

  entries_are_valid(Entry { target, name })
}

proof fn entries_are_valid(entry: Entry) { claim is_valid(row_of(entry)) }

proof fn name_is_replaced(line: [u8], end: Int, old_name: Name, name: Name) {
  require row_in(line.trim()).name == old_name, lines.is_entry(line.trim()), lines.is_one_line(line)
  require 0 <= end <= line.size, end == 0 or not line[end - 1].is_space()
  require every i in end..line.size { line[i].is_space() }

  spec start = end - old_name.size
  claim start > 0 and line[start..end] == old_name
  spec new = line[..start] + name.bytes + line[end..]
  claim row_in(new.trim()) == Row { ..row_in(line.trim()), name: name.bytes }
  claim lines.is_entry(new.trim()) and lines.is_one_line(new)
  claim new.ends_with("\n") == line.ends_with("\n")

  spec text = line.trim()
  spec first = spaces_from(line, 0)
  prove text == line[first..end] by { lines.trims_to(line, first, end) }
  spec at = text.find_last('=') else 0
  prove text.find_last('=') == at
  spec right = text[at + 1..]
  spec gap = spaces_from(right, 0)
  prove right.trim() == right[gap..] by { lines.trims_to(right, gap, right.size) }
  prove start == first + at + 1 + gap
  prove name.size > 0 and every byte in name.bytes { byte > ' ' and byte != '=' }
  spec new_right = right[..gap] + name.bytes
  spec new_text = text[..at + 1] + new_right
  prove new[first..start + name.size] == new_text
  prove new.trim() == new_text by { lines.trims_to(new, first, start + name.size) }
  prove new_text.find_last('=') == at
  prove new_text[..at] == text[..at] and new_text[at + 1..] == new_right
  prove new_right.trim() == name by { lines.trims_to(new_right, gap, new_right.size) }
}

spec fn rows_among(all: [[u8]]) -> [Row] { lines.entries_among(all).map(text => row_in(text)) }

proof fn each_wanted_pin_has_one_row(before: [Row], saved: Pins, wanted: Pins, added: [Entry]) {
  require are_pins(before), lists(before, saved), added.all_distinct(entry => entry.target)
  require every entry in added { not saved.names.has(entry.target) }
  require every target, _ in wanted.names {
    saved.names.has(target) or any entry in added { entry.target == target }
  }

  spec all = before + added.map(entry => row_of(entry))
  claim all.all_distinct(row => (row.port, row.serial))
  claim every target, _ in wanted.names { mentions(all, target) }
}

proof fn no_byte_order_mark(line: [u8], new: [u8], wanted: Pins) {
  require is_rewritten(line, new, wanted)

  claim not new.starts_with("\u{feff}")
}

// `after` has the wanted pins whose targets are in `before`, and no others.
spec fn are_updated(before: [Row], after: [Row], wanted: Pins) -> Bool {
  are_pins(after) and every target: Target, name: Name {
    after.has(row_for(target, name))
      == (wanted.names.get(target) == name and mentions(before, target))
  }
}

proof fn one_more_pin(before: [Row], after: [Row], target: Target, old_name: Name, wanted: Pins) {
  require are_updated(before, after, wanted), not mentions(before, target)

  claim are_updated(
    before + [row_for(target, old_name)],
    if wanted.names.get(target) is some(name) { after + [row_for(target, name)] } else { after },
    wanted,
  )

  if wanted.names.get(target) is some(name) {
    prove every row in after {
      any other, other_name in wanted.names {
        other != target and row == row_for(other, other_name)
      }
    }
  }
}

proof fn one_more_line(before: [Row], after: [Row], line: [u8], new: [u8], wanted: Pins) {
  require are_updated(before, after, wanted), is_rewritten(line, new, wanted)
  require (before + rows_among([line])).all_distinct(row => (row.port, row.serial))

  claim are_updated(before + rows_among([line]), after + rows_among([new]), wanted)

  if lines.is_entry(line.trim()) {
    prove rows_among([line]) == [row_in(line.trim())]
    prove every target: Target, old_name: Name {
      if row_in(line.trim()) == row_for(target, old_name) {
        are_updated(before + rows_among([line]), after + rows_among([new]), wanted)
      }
    } by {
      prove (before + rows_among([line]))[before.size] == row_for(target, old_name)
      one_more_pin(before, after, target, old_name, wanted)
    }
  }
}

proof fn rewritten_lines_are_pins(before: [[u8]], after: [[u8]], wanted: Pins) {
  require before.size == after.size
  require every at in 0..before.size { is_rewritten(before[at], after[at], wanted) }
  require rows_among(before).all_distinct(row => (row.port, row.serial))
  decreases before.size

  claim are_updated(rows_among(before), rows_among(after), wanted)

  if before.size > 0 {
    spec last = before.size - 1
    prove rows_among(before) == rows_among(before[..last]) + rows_among([before[last]])
    prove rows_among(after) == rows_among(after[..last]) + rows_among([after[last]])
    rewritten_lines_are_pins(before[..last], after[..last], wanted)
    one_more_line(
      rows_among(before[..last]),
      rows_among(after[..last]),
      before[last],
      after[last],
      wanted,
    )
  }
}
