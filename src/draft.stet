// A draft is the text in which the user names twins. This has its lines, and the rules for
// accepting it.
part proofs/draft

import ./devices { Device }
import ./lines { Line, Mistake, Rejected }
import ./pin_file { Entry, Row, mentions, row_for, rows }
import ./pins { Name, Pins, Target }

const instructions = """
  # These boards report the same serial as another. Write a name after each = to pin it.
  # A board that's left blank is named from its port.
  #
  # PORT SERIAL = NAME

  """

// A line on which the user wrote a name.
pub data Choice { line_number: Int, target: Target, name: Name }

spec fn blank_rows(conflicts: [Device]) -> [Row] {
  conflicts.map(device => row_for(:at_port(device), ""))
}

fn add_blank_lines(text: Str, conflicts: [Device]) -> Text {
  claim result.starts_with(text) and rows(result) == rows(text) + blank_rows(conflicts)

  pin_file.append(text, conflicts.map(device => Entry { target: :at_port(device), name: none }))
}

pub fn new(conflicts: [Device]) -> Text {
  claim rows(result) == blank_rows(conflicts)
  claim lists_all(result, conflicts)

  add_blank_lines(instructions, conflicts)
}

// Returns a draft that was kept, with a line added for each conflict that it doesn't mention.
pub fn resume(kept: Str, conflicts: [Device]) -> Text {
  claim result.starts_with(kept) and lists_all(result, conflicts)
  claim rows(result)
    == rows(kept)
      + blank_rows(conflicts.filter(device => not mentions(rows(kept), :at_port(device))))

  add_blank_lines(kept, pin_file.unmentioned(kept, conflicts))
}

// Each conflict has a line, with or without a name.
pub spec fn lists_all(text: [u8], conflicts: [Device]) -> Bool {
  every device in conflicts { mentions(rows(text), :at_port(device)) }
}

pub spec fn named_rows(text: [u8]) -> [Row] { rows(text).filter(row => row.name.size > 0) }

spec fn rows_for(choices: [Choice]) -> [Row] {
  choices.map(choice => row_for(choice.target, choice.name))
}

// The row has no name, and isn't for a board in the log. So a name may be hidden in its port or its
// serial, as in "1-1 A left =".
spec fn is_stray(row: Row, plugs: [Device]) -> Bool {
  row.name.size == 0 and not any device in plugs { row == row_for(:at_port(device), "") }
}

pub spec fn has_stray_line(text: [u8], plugs: [Device]) -> Bool {
  any row in rows(text) { is_stray(row, plugs) }
}

fn stray_mistake(line: Line) -> Mistake {
  line.mistake(
    "no board in the log has just this port and serial: "
      + "the name goes after the =, or the line may be deleted"
  )
}

pub fn read(text: Str, plugs: [Device]) -> List<Choice> {
  claim succeeds == every row in rows(text) { pin_file.is_valid(row) and not is_stray(row, plugs) }
  claim if lines.has_hidden_line(text) { fails }

  // Every line that has a name is returned, in order, and nothing else is.
  claim if succeeds { rows_for(result) == named_rows(text) }

  proof pin_file.hidden_line_is_invalid(text)
  boards = Set.of(plugs)
  var choices = List<Choice>(), mistakes = List<Mistake>()
  for at, line in lines.entries(text, :pins) {
    invariant mistakes.is_empty()
      == every row in rows(text)[..at] { pin_file.is_valid(row) and not is_stray(row, plugs) }

    invariant if mistakes.is_empty() {
      rows_for(choices) == rows(text)[..at].filter(row => row.name.size > 0)
    }

    prove rows(text)[at] == pin_file.row_in(line.text)
    entry = pin_file.parse_entry(line) catch mistake {
      // A misplaced name can also spoil the serial, if there's a tab before it.
      mistakes.push(if pin_file.is_left_blank(line) { stray_mistake(line) } else { mistake })
      continue
    }

    if entry.name is some(name) {
      choices.push(Choice { line_number: line.number, target: entry.target, name })
    } else if not (entry.target is :at_port(device) and boards.has(device)) {
      mistakes.push(stray_mistake(line))
    }
  }

  if not mistakes.is_empty() { fail Rejected { mistakes } }
  choices
}

// The same as pins_a_device_twice, but said of the text that the user wrote.
pub spec fn repeats_a_device(text: [u8]) -> Bool {
  not named_rows(text).all_distinct(row => (row.port, row.serial))
}

pub spec fn pins_a_device_twice(choices: [Choice]) -> Bool {
  any later in 0..choices.size {
    any earlier in 0..later { choices[earlier].target == choices[later].target }
  }
}

fn reject_repeats(choices: [Choice]) {
  claim fails == pins_a_device_twice(choices)

  var first_lines = Map<Target, Int>(), mistakes = List<Mistake>()
  for at, choice in choices {
    invariant every target, _ in first_lines {
      any earlier in 0..at { choices[earlier].target == target }
    }

    invariant every earlier in 0..at { first_lines.has(choices[earlier].target) }
    invariant mistakes.is_empty() == every later in 0..at {
      every earlier in 0..later { choices[earlier].target != choices[later].target }
    }

    if first_lines.get(choice.target) is some(first) {
      message = "this line and line {first} both pin {choice.target}"
      mistakes.push(Mistake { line_number: choice.line_number, message })
    } else {
      first_lines[choice.target] = choice.line_number
    }
  }

  if not mistakes.is_empty() { fail Rejected { mistakes } }
}

spec fn is_saved(choice: Choice, saved: Pins) -> Bool {
  saved.names.get(choice.target) == choice.name
}

// The choice is for a board in conflict, and no saved pin has that board or that name.
spec fn is_free(choice: Choice, conflicts: [Device], saved: Pins) -> Bool {
  choice.target is :at_port(device)
    and conflicts.has(device)
    and not saved.names.has(choice.target)
    and not saved.owners.has(choice.name)
}

spec fn is_acceptable(choices: [Choice], conflicts: [Device], saved: Pins) -> Bool {
  not pins_a_device_twice(choices)
    and choices.all_distinct(choice => choice.name)
    and every choice in choices { is_saved(choice, saved) or is_free(choice, conflicts, saved) }
}

// Returns the choices that have to be added to `saved`. One bad line rejects them all.
pub fn accept(choices: [Choice], conflicts: [Device], saved: Pins) -> List<Choice> {
  // A draft is accepted just when nothing is wrong in it, and its new pins are kept in order.
  claim succeeds == is_acceptable(choices, conflicts, saved)
  claim if succeeds {
    result == choices.filter(choice => not is_saved(choice, saved))
  }

  reject_repeats(choices)

  offered = Set.of(conflicts)
  var all = copy saved, added = List<Choice>(), mistakes = List<Mistake>()
  for at, choice in choices {
    invariant every target, name in saved.names { all.names.get(target) == name }

    invariant every target, name in all.names {
      saved.names.get(target) == name or any earlier in 0..at {
        choices[earlier].target == target and choices[earlier].name == name
      }
    }

    invariant if mistakes.is_empty() {
      every earlier in 0..at {
        all.names.get(choices[earlier].target) == choices[earlier].name
      }
    }

    invariant if mistakes.is_empty() {
      every earlier in 0..at {
        is_saved(choices[earlier], saved) or is_free(choices[earlier], conflicts, saved)
      }
    }

    invariant if mistakes.is_empty() {
      added == choices[..at].filter(done => not is_saved(done, saved))
    }

    invariant if is_acceptable(choices, conflicts, saved) { mistakes.is_empty() }

    // Another run may have saved the same pin.
    if saved.names.get(choice.target) == choice.name { continue }

    // A mistyped port or serial would otherwise make a pin that never applies.
    if not (choice.target is :at_port(device) and offered.has(device)) {
      message = "{choice.target} isn't one of the boards that need a name"
      mistakes.push(Mistake { line_number: choice.line_number, message })
      continue
    }

    all.add(choice.target, choice.name) catch clash {
      mistakes.push(Mistake { line_number: choice.line_number, message: clash.message() })
      continue
    }

    added.push(choice)
  }

  if not mistakes.is_empty() { fail Rejected { mistakes } }
  added
}

// The draft's pins that the pin file doesn't have yet.
pub spec fn new_rows(file: [u8], text: [u8]) -> [Row] {
  named_rows(text).filter(row => not rows(file).has(row))
}

// `merged` is a valid pin file, which has the old pins and then the draft's, and no others.
pub spec fn is_merged(file: [u8], text: [u8], merged: [u8]) -> Bool {
  rows(merged) == rows(file) + new_rows(file, text) and pin_file.are_pins(rows(merged))
}

// Returns the pin file with the draft's pins at its end, so that its comments and order are kept.
// Fails with a Mistake if the fault is in the pin file, and with Rejected if it's in the draft.
pub fn merge(file: Str, text: Str, plugs: [Device], conflicts: [Device]) -> Text {
  claim if succeeds {
    result.starts_with(file) and not pins_a_device_twice(read(text, plugs))
  }

  claim if repeats_a_device(text) or has_stray_line(text, plugs) { fails }
  claim if succeeds { is_merged(file, text, result) }

  // A draft is accepted if its lines can be read, and its pins can be added.
  claim succeeds
    == (read(text, plugs) returns choices
      and pin_file.read(file) returns saved
      and is_acceptable(choices, conflicts, saved))

  choices = read(text, plugs)
  saved = pin_file.read(file)
  added = accept(choices, conflicts, saved)
  entries = added.map(choice => Entry { target: choice.target, name: choice.name })

  proof unsaved_choices_are_new_rows(rows(file), saved, choices)
  proof accepted_rows_are_pins(rows(file), saved, choices, conflicts)
  pin_file.append(file, entries)
}

// A merged file is read as just the pins that it had, and those that the user wrote.
pub proof fn merged_pins_read_back(file: Str, text: Str, plugs: [Device], conflicts: [Device]) {
  claim if merge(file, text, plugs, conflicts) returns merged {
    every target: Target, name: Name {
      (pin_file.read(merged).names.get(target) == name)
        == (pin_file.read(file).names.get(target) == name
          or named_rows(text).has(row_for(target, name)))
    }
  }
}
