part of draft

spec fn unsaved(choices: [Choice], saved: Pins) -> [Choice] {
  choices.filter(choice => not is_saved(choice, saved))
}

proof fn unsaved_choices_are_new_rows(before: [Row], saved: Pins, choices: [Choice]) {
  require pin_file.lists(before, saved)
  decreases choices.size

  claim rows_for(unsaved(choices, saved)) == rows_for(choices).filter(row => not before.has(row))

  if choices.last() is some(last) {
    unsaved_choices_are_new_rows(before, saved, choices[..choices.size - 1])
  }
}

proof fn accepted_rows_are_pins(
  before: [Row],
  saved: Pins,
  choices: [Choice],
  conflicts: [Device],
) {
  require pin_file.are_pins(before), pin_file.lists(before, saved)
  require is_acceptable(choices, conflicts, saved)

  spec added = unsaved(choices, saved)
  claim pin_file.are_pins(before + rows_for(added))

  prove added.all_distinct(choice => choice.name)
  prove added.all_distinct(choice => choice.target)
  prove every choice in added { is_free(choice, conflicts, saved) }
  prove every choice in added { pin_file.is_valid(row_for(choice.target, choice.name)) } by {
    pin_file.pins_are_valid(choice.target, choice.name)
  }

  prove every row in before {
    any target, name in saved.names { row == row_for(target, name) }
  }
}
