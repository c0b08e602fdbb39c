part of pin_file

// Two pins have the same port and serial just when they have the same target.
pub proof fn rows_tell_targets_apart(a: Target, a_name: [u8], b: Target, b_name: [u8]) {
  about row_for(a, a_name), row_for(b, b_name)

  claim (a == b)
    == (row_for(a, a_name).port == row_for(b, b_name).port
      and row_for(a, a_name).serial == row_for(b, b_name).serial)
}
