part of draft

proof fn repeats_show_in_the_text(text: Str, choices: [Choice]) {
  require rows_for(choices) == named_rows(text)

  claim repeats_a_device(text) == pins_a_device_twice(choices)

  prove named_rows(text).size == choices.size
  prove every i in 0..choices.size {
    named_rows(text)[i] == row_for(choices[i].target, choices[i].name)
  }

  prove every later in 0..choices.size {
    every earlier in 0..later {
      (choices[earlier].target == choices[later].target)
        == (named_rows(text)[earlier].port == named_rows(text)[later].port
          and named_rows(text)[earlier].serial == named_rows(text)[later].serial)
    }
  }
}

spec fn unsaved(choices: [Choice], saved: Pins) -> [Choice] {
  choices.filter(choice => not is_saved(choice, saved))
}

proof fn unsaved_choices_are_new_rows(before: [Row], saved: Pins, choices: [Choice]) {
  require pin_file.lists(before, saved)
  decreases choices.size

  claim rows_for(unsaved(choices, saved)) == rows_for(choices).filter(row => not before.has(row))

  if choices.last() is some(last) {
    unsaved_choices_are_new_rows(before, saved, choices[..choices.size - 1])
    prove is_saved(last, saved) == before.has(row_for(last.target, last.name))
  }
}

proof fn accepted_rows_are_pins(
  before: [Row],
  saved: Pins,
  choices: [Choice],
  conflicts: [Device],
) {
  require pin_file.are_pins(before), pin_file.lists(before, saved)
  require is_acceptable(choices, conflicts, saved)

  spec added = unsaved(choices, saved)
  claim pin_file.are_pins(before + rows_for(added))

  prove added.all_distinct(choice => choice.name)
  prove added.all_distinct(choice => choice.target)
  prove every choice in added { is_free(choice, conflicts, saved) }
  prove every choice in added { pin_file.is_valid(row_for(choice.target, choice.name)) } by {
    pin_file.pins_are_valid(choice.target, choice.name)
  }

  prove pin_file.are_pins(rows_for(added))
  prove every row in before {
    any target, name in saved.names { row == row_for(target, name) }
  }

  prove every row in before {
    every other in rows_for(added) {
      row.name != other.name and (row.port != other.port or row.serial != other.serial)
    }
  }
}
