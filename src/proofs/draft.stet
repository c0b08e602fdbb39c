part of draft

proof fn repeats_show_in_the_text(text: Str, choices: [Choice]) {
  require rows_for(choices) == named_rows(text)

  claim repeats_a_device(text) == pins_a_device_twice(choices)

  prove named_rows(text).size == choices.size
  prove every i in 0..choices.size {
    named_rows(text)[i] == row_for(choices[i].target, choices[i].name)
  }

  prove every later in 0..choices.size {
    every earlier in 0..later {
      (choices[earlier].target == choices[later].target)
        == (named_rows(text)[earlier].port == named_rows(text)[later].port
          and named_rows(text)[earlier].serial == named_rows(text)[later].serial)
    }
  }
}
