// The format of the pin file, whose lines are "PORT = NAME", "PORT SERIAL = NAME" and
// "* SERIAL = NAME". Drafts and renames have the same lines, and may leave a name blank.
part proofs/pin_file

import ./devices { Device }
import ./lines { Line }
import ./pins { Name, Pins, Target }

// The name is none if it was left blank.
pub data Entry { target: Target, name: Name? }

// The three fields of a line, whether or not they're valid. One that's left out is empty.
pub spec data Row { port: [u8], serial: [u8], name: [u8] }

// A line with a carriage return in it, or with no =, gives an empty row, which is never valid.
pub spec fn row_in(text: [u8]) -> Row {
  if text.has('\r') { return Row { port: [], serial: [], name: [] } }

  at = text.find_last('=') else return Row { port: [], serial: [], name: [] }
  left = text[..at].trim()
  Row {
    port: devices.first_word(left),
    serial: devices.after_first_word(left),
    name: text[at + 1..].trim(),
  }
}

pub spec fn rows(file: [u8]) -> [Row] { lines.entry_texts(file).map(text => row_in(text)) }

pub spec fn row_for(target: Target, name: [u8]) -> Row {
  match target {
    :any_port(serial) => Row { port: "*", serial: serial.bytes, name }
    :at_port(device) => Row {
      port: device.port.bytes,
      serial: devices.serial_or_blank(device),
      name,
    }
  }
}

// The row is a pin, or a device whose name was left blank.
pub spec fn is_valid(row: Row) -> Bool {
  any target: Target, name: Name? { row == row_for(target, name else "") }
}

// A serial can have an = in it, but a name can't.
fn sides(line: Line) -> ([u8], [u8]) {
  line.check(:pins)
  (left, some(right)) =
    line.text.cut_last('=') else fail line.mistake("expected PORT [SERIAL] = NAME")
  (left.trim(), right.trim())
}

// The line has an = with nothing after it, whatever is before it.
pub fn is_left_blank(line: Line) -> Bool {
  (_, right) = sides(line) catch _ { return false }
  right.is_empty()
}

// Reads just the part before the =.
pub fn parse_target(line: Line) -> Target {
  claim if succeeds { row_in(line.text) == row_for(result, row_in(line.text).name) }
  claim every target: Target {
    if row_in(line.text) == row_for(target, row_in(line.text).name) { succeeds }
  }

  (left, _) = sides(line)
  (first, rest) = devices.cut_word(left)
  {
    if first == "*" and not rest.is_empty() { return :any_port(devices.parse_serial(rest)) }
    Target.at_port(devices.parse(left))
  } catch problem {
    fail line.mistake(problem.message)
  }
}

fn name_in(text: [u8]) -> Name? { Name.of(try text.utf8()) }

pub fn parse_entry(line: Line) -> Entry {
  claim if succeeds {
    row_in(line.text) == row_for(result.target, result.name else "")
  }

  claim succeeds == is_valid(row_in(line.text))

  target = parse_target(line)
  (_, right) = sides(line)
  if right.is_empty() { return Entry { target, name: none } }

  name = name_in(right)
    else fail line.mistake("a name is a letter or a digit, and then letters, digits or - . _ ~ %")
  Entry { target, name }
}

pub spec fn mentions(all: [Row], target: Target) -> Bool {
  any row in all { row == row_for(target, row.name) }
}

// The boards that have no line in `kept`.
pub fn unmentioned(kept: Str, boards: [Device]) -> List<Device> {
  claim result == boards.filter(device => not mentions(rows(kept), :at_port(device)))

  var mentioned = Set<Target>()
  for at, line in lines.entries(kept, :pins) {
    invariant every target: Target { mentioned.has(target) == mentions(rows(kept)[..at], target) }

    prove rows(kept)[at] == row_in(line.text)

    // A line that's wrong is reported when the text is next read, if it hasn't been mended.
    mentioned.add(parse_target(line) catch _ { continue })
  }

  boards.filter(device => not mentioned.has(:at_port(device)))
}

// Each row has a name, and no two have the same device or the same name.
pub spec fn are_pins(all: [Row]) -> Bool {
  (every row in all { is_valid(row) and row.name.size > 0 })
    and all.all_distinct(row => (row.port, row.serial))
    and all.all_distinct(row => row.name)
}

// `found` has a pin for each row, and no others.
pub spec fn lists(all: [Row], found: Pins) -> Bool {
  every target: Target, name: Name {
    (found.names.get(target) == name) == all.has(row_for(target, name))
  }
}

pub fn read(file: Str) -> Pins {
  claim succeeds == are_pins(rows(file))
  claim if succeeds { lists(rows(file), result) }
  claim if lines.has_hidden_line(file) { fails }

  proof hidden_line_is_invalid(file)
  var found = Pins.new()
  for at, line in lines.entries(file, :pins) {
    invariant are_pins(rows(file)[..at])
    invariant every target, name in found.names {
      any earlier in 0..at { rows(file)[earlier] == row_for(target, name) }
    }

    invariant every earlier in 0..at {
      any target, name in found.names { rows(file)[earlier] == row_for(target, name) }
    }

    prove rows(file)[at] == row_in(line.text)
    entry = parse_entry(line)
    name = entry.name else fail line.mistake("expected a name after the =")
    found.add(entry.target, name) catch clash { fail line.mistake(clash.message()) }
  }

  found
}

fn line_for(entry: Entry) -> Text {
  claim result == spelled(row_of(entry)) + "\n"

  "{entry.target} = {entry.name else ""}\n"
}

pub spec fn row_of(entry: Entry) -> Row { row_for(entry.target, entry.name else "") }

// Returns `file` with a line at its end for each entry.
pub fn append(file: Str, entries: [Entry]) -> Text {
  claim result.starts_with(file)

  // The lines read back, whatever characters their ports and serials have.
  claim rows(result) == rows(file) + entries.map(entry => row_of(entry))

  written = entries.map(entry => line_for(entry))
  proof lines_read_back(entries, written)
  lines.append(file, written.join(""))
}

// `line` is a pin's, with its line ending. The old name is the last thing on it.
fn with_name(line: Str, old_name: Name, name: Name) -> Text {
  proved require row_in(line.trim()).name == old_name,
    lines.is_entry(line.trim()),
    lines.is_one_line(line)

  claim row_in(result.trim()) == Row { ..row_in(line.trim()), name: name.bytes }
  claim lines.is_entry(result.trim()) and lines.is_one_line(result)
  claim result.ends_with("\n") == line.ends_with("\n")
  claim if name == old_name { result == line }

  end = line.trim_end().size
  proof name_is_replaced(line, end, old_name, name)
  line[..end - old_name.size] + name + line[end..]
}

// What a line of a pin file has to become, for the file to have the `wanted` pins.
spec fn is_rewritten(line: [u8], new: [u8], wanted: Pins) -> Bool {
  if not lines.is_entry(line.trim()) { return new == line }

  any target: Target, old_name: Name {
    row_in(line.trim()) == row_for(target, old_name)
      and if wanted.names.get(target) is some(name) {
        lines.is_entry(new.trim())
          and row_in(new.trim()) == row_for(target, name)
          and (name != old_name or new == line)
      } else {
        new.size == 0
      }
  }
}

// `line` is from a file that has been read without a mistake.
fn rewrite_line(line: Str, wanted: Pins) -> Text {
  proved require lines.is_one_line(line)

  claim is_rewritten(line, result, wanted)
  claim lines.is_one_line(result)
    and (result.size == 0 or result.ends_with("\n") == line.ends_with("\n"))
  claim if line.size == 0 { result.size == 0 }

  text = line.trim()
  if lines.is_skipped(text, :pins) { return line }

  entry = parse_entry(Line { number: 0, text: text.bytes }) catch _ { panic("the line is a pin") }
  old_name = entry.name else panic("a pin has a name")
  name = wanted.names.get(entry.target) else return ""
  with_name(line, old_name, name)
}

// The pins for targets that `saved` doesn't have, in order.
fn new_entries(saved: Pins, wanted: Pins) -> List<Entry> {
  claim result.all_distinct(entry => entry.target)
  claim every entry in result { entry.name is not none and not saved.names.has(entry.target) }
  claim every target, _ in wanted.names {
    saved.names.has(target) or any entry in result { entry.target == target }
  }

  wanted.names.keys()
    .filter(target => not saved.names.has(target))
    .map(target => Entry { target, name: wanted.names[target] })
}

// Returns `file`, whose pins are `saved`, with `wanted` in their place. A pin that's in both keeps
// its line, and new ones go at the end, in order. All else stays byte for byte.
pub fn rewrite(file: Str, saved: Pins, wanted: Pins) -> Text {
  proved require are_pins(rows(file)), lists(rows(file), saved)

  claim are_pins(rows(result)) and lists(rows(result), wanted)

  added = new_entries(saved, wanted)
  whole = append(file, added)
  body = whole.strip_prefix("\u{feff}") else whole
  before = lines.with_endings(body)
  after = before.map(line => rewrite_line(line, wanted))

  proof each_wanted_pin_has_one_row(rows(file), saved, wanted, added)
  proof lines.whole_lines_join(before)
  prove rows_among(before) == rows(whole)
  proof lines.whole_lines_join(after)
  proof rewritten_lines_are_pins(before, after, wanted)
  prove every at in 0..after.size { not after[at].starts_with("\u{feff}") } by {
    no_byte_order_mark(before[at], after[at], wanted)
  }

  rewritten = whole[..whole.size - body.size] + after.join("")
  prove lines.without_byte_order_mark(rewritten) == after.join("")
  prove rows(rewritten) == rows_among(after)
  rewritten
}
