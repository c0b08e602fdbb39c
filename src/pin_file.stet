// The format of the pin file, whose lines are "PORT = NAME", "PORT SERIAL = NAME" and
// "* SERIAL = NAME".
import ./devices
import ./lines { Line }
import ./pins { Name, Pins, Target }

// The name is none if it was left blank.
pub data Entry { target: Target, name: Name? }

// A serial can have an = in it, but a name can't.
fn sides(line: Line) -> (Str, Str) {
  (left, some(right)) =
    line.text.cut_last('=') else fail line.mistake("expected PORT [SERIAL] = NAME")
  (left.trim(), right.trim())
}

// Reads just the part before the =.
pub fn parse_target(line: Line) -> Target {
  (left, _) = sides(line)
  (first, rest) = devices.cut_word(left)
  {
    if first == "*" and not rest.is_empty() { return :any_port(devices.parse_serial(rest)) }
    Target.at_port(devices.parse(left))
  } catch problem {
    fail line.mistake(problem.message)
  }
}

pub fn parse_entry(line: Line) -> Entry {
  target = parse_target(line)
  (_, right) = sides(line)
  if right.is_empty() { return Entry { target, name: none } }

  name = Name.of(right)
    else fail line.mistake("a name is a letter or a digit, and then letters, digits or - . _ ~ %")
  Entry { target, name }
}

pub fn read(file: Str) -> Pins {
  var found = Pins.new()
  for line in lines.entries(file) {
    entry = parse_entry(line)
    name = entry.name else fail line.mistake("expected a name after the =")
    found.add(entry.target, name) catch clash { fail line.mistake(clash.message()) }
  }

  found
}
