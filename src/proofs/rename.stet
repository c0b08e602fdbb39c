part of rename

// The row at `at` has the board or the name of an earlier one.
spec fn repeats(all: [Row], at: Int) -> Bool {
  0 <= at < all.size and any earlier in 0..at {
    (all[earlier].port == all[at].port and all[earlier].serial == all[at].serial)
      or (all[at].name.size > 0 and all[earlier].name == all[at].name)
  }
}

proof fn one_more_row(all: [Row], at: Int, boards: [Device]) {
  require 0 <= at < all.size

  claim is_well_formed(all[..at + 1], boards)
    == (is_well_formed(all[..at], boards)
      and is_for_one_of(all[at], boards)
      and not repeats(all, at))
}

proof fn attached_boards_differ(history: Replay, saved: Pins, a: Device, b: Device) {
  require history.attached_boards().has(a), history.attached_boards().has(b), a != b

  spec naming = Naming.new(history, saved)
  claim a.port != b.port
  claim if a.serial is some(serial) and b.serial == serial { history.duplicated.has(serial) }
  claim naming.own_pin(a) is none or naming.own_pin(a) != naming.own_pin(b)
  claim named_pin(a, naming) != named_pin(b, naming)

  names.own_pins_differ(naming, a, b)
  new_pin_is_new(history, saved, a)
  new_pin_is_new(history, saved, b)
}

proof fn new_pin_is_new(history: Replay, saved: Pins, board: Device) {
  require history.attached_boards().has(board)

  spec naming = Naming.new(history, saved)
  claim history.plugs.has(board)
  claim saved.names.has(named_pin(board, naming)) == (naming.own_pin(board) is not none)
}

proof fn attached_boards_have_room(history: Replay, saved: Pins, wishes: [Wish]) {
  require are_distinct(wishes), every wish in wishes { history.attached_boards().has(wish.board) }

  spec naming = Naming.new(history, saved)
  claim have_room(naming, wishes)

  prove every wish in wishes {
    naming.own_pin(wish.board) is not none or not saved.names.has(named_pin(wish.board, naming))
  } by {
    new_pin_is_new(history, saved, wish.board)
  }

  prove every later in 0..wishes.size {
    every earlier in 0..later {
      named_pin(wishes[later].board, naming) != named_pin(wishes[earlier].board, naming)
    }
  } by {
    attached_boards_differ(history, saved, wishes[later].board, wishes[earlier].board)
  }
}

proof fn kept_names_are_found(history: Replay, saved: Pins, wishes: [Wish]) {
  require every wish in wishes { history.attached_boards().has(wish.board) }

  spec naming = Naming.new(history, saved)
  spec boards = history.attached_boards()
  spec all = wishes.map(wish => row_of(wish))
  claim takes_a_kept_name(all, naming, boards)
    == any wish in wishes { is_kept(wish.name, naming, boards, wishes) }

  prove every board in boards {
    draft.mentions(all, :at_port(board)) == any wish in wishes { wish.board == board }
  }

  prove every a in boards {
    every b in boards {
      if a != b {
        naming.own_pin(a) is none or naming.own_pin(a) != naming.own_pin(b)
      }
    }
  } by {
    if a != b { attached_boards_differ(history, saved, a, b) }
  }
}
