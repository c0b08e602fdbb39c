// The format of the pin file, whose lines are "PORT = NAME", "PORT SERIAL = NAME" and
// "* SERIAL = NAME".
import ./devices
import ./lines { Line }
import ./pins { Name, Pins, Target }

// The name is none if it was left blank.
pub data Entry { target: Target, name: Name? }

fn parse_target(text: Str) -> Target {
  (first, rest) = devices.cut_word(text)
  if first == "*" and not rest.is_empty() { return :any_port(devices.parse_serial(rest)) }
  :at_port(devices.parse(text))
}

pub fn parse_entry(line: Line) -> Entry {
  // A serial can have an = in it, but a name can't.
  (left, some(right)) =
    line.text.cut_last('=') else fail line.mistake("expected PORT [SERIAL] = NAME")
  target = parse_target(left.trim()) catch problem { fail line.mistake(problem.message) }
  if right.is_blank() { return Entry { target, name: none } }

  name = Name.of(right.trim())
    else fail line.mistake("a name is a letter or a digit, and then letters, digits or - . _ ~ %")
  Entry { target, name }
}

pub fn read(file: Str) -> Pins {
  var found = Pins.new()
  for line in lines.entries(file) {
    entry = parse_entry(line)
    name = entry.name else fail line.mistake("expected a name after the =")
    found.add(entry.target, name) catch clash { fail line.mistake(clash.message()) }
  }

  found
}
