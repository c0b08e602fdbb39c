// The text in which the user names boards that share a serial, and the rules for accepting it.
import ./devices { Device }
import ./lines { Mistake }
import ./pin_file
import ./pins { Name, Pins, Target }

const instructions = """
  # These boards report the same serial as another. Write a name after each = to pin it.
  # A board that's left blank is named from its port.
  #
  # PORT SERIAL = NAME

  """

// A line on which the user wrote a name.
pub data Choice { line_number: Int, target: Target, name: Name }

pub data Rejected { mistakes: List<Mistake> }

fn blank_lines(conflicts: [Device]) -> Text { conflicts.map(device => "{device} = \n").join("") }

pub fn new(conflicts: [Device]) -> Text { instructions + blank_lines(conflicts) }

// Returns a draft that was kept, with a line added for each conflict that it doesn't mention.
pub fn resume(kept: Str, conflicts: [Device]) -> Text {
  var mentioned = Set<Target>()
  for line in lines.entries(kept) {
    // A line that's wrong is reported when the draft is next read, if it hasn't been mended.
    mentioned.add(pin_file.parse_target(line) catch _ { continue })
  }

  lines.append(kept, blank_lines(conflicts.filter(device => not mentioned.has(:at_port(device)))))
}

pub fn read(text: Str) -> List<Choice> {
  var choices = List<Choice>(), mistakes = List<Mistake>()
  for line in lines.entries(text) {
    entry = pin_file.parse_entry(line) catch mistake {
      mistakes.push(mistake)
      continue
    }

    if entry.name is some(name) {
      choices.push(Choice { line_number: line.number, target: entry.target, name })
    }
  }

  if not mistakes.is_empty() { fail Rejected { mistakes } }
  choices
}

fn reject_repeats(choices: [Choice]) {
  var first_lines = Map<Target, Int>(), mistakes = List<Mistake>()
  for choice in choices {
    if first_lines.get(choice.target) is some(first) {
      message = "this line and line {first} both pin {choice.target}"
      mistakes.push(Mistake { line_number: choice.line_number, message })
    } else {
      first_lines[choice.target] = choice.line_number
    }
  }

  if not mistakes.is_empty() { fail Rejected { mistakes } }
}

// Returns the choices that have to be added to `saved`. One bad line rejects them all.
pub fn accept(choices: [Choice], conflicts: [Device], saved: Pins) -> List<Choice> {
  reject_repeats(choices)

  offered = Set.of(conflicts)
  var all = copy saved, added = List<Choice>(), mistakes = List<Mistake>()
  for choice in choices {
    // Another run may have saved the same pin.
    if saved.names.get(choice.target) == choice.name { continue }

    // A mistyped port or serial would otherwise make a pin that never applies.
    if not (choice.target is :at_port(device) and offered.has(device)) {
      message = "{choice.target} isn't one of the boards that need a name"
      mistakes.push(Mistake { line_number: choice.line_number, message })
      continue
    }

    all.add(choice.target, choice.name) catch clash {
      mistakes.push(Mistake { line_number: choice.line_number, message: clash.message() })
      continue
    }

    added.push(choice)
  }

  if not mistakes.is_empty() { fail Rejected { mistakes } }
  added
}

// Returns the pin file with the draft's pins at its end, so that its comments and order are kept.
// Fails with a Mistake if the fault is in the pin file, and with Rejected if it's in the draft.
pub fn merge(file: Str, text: Str, conflicts: [Device]) -> Text {
  added = accept(read(text), conflicts, pin_file.read(file))
  lines.append(file, added.map(choice => "{choice.target} = {choice.name}\n").join(""))
}
