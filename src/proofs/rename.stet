part of rename

// The row at `at` has the board or the name of an earlier one.
spec fn repeats(all: [Row], at: Int) -> Bool {
  0 <= at < all.size and any earlier in 0..at {
    (all[earlier].port == all[at].port and all[earlier].serial == all[at].serial)
      or (all[at].name.size > 0 and all[earlier].name == all[at].name)
  }
}

proof fn one_more_row(all: [Row], at: Int, boards: [Device]) {
  require 0 <= at < all.size

  claim is_well_formed(all[..at + 1], boards)
    == (is_well_formed(all[..at], boards)
      and is_for_one_of(all[at], boards)
      and not repeats(all, at))
}

proof fn attached_boards_differ(history: Replay, saved: Pins, a: Device, b: Device) {
  require history.attached_boards().has(a), history.attached_boards().has(b), a != b

  spec naming = Naming.new(history, saved)
  claim a.port != b.port
  claim if a.serial is some(serial) and b.serial == serial { history.duplicated.has(serial) }
  claim naming.own_pin(a) is none or naming.own_pin(a) != naming.own_pin(b)
  claim named_pin(a, naming) != named_pin(b, naming)

  names.own_pins_differ(naming, a, b)  // A shared serial is duplicated, so their ports decide.
}

proof fn new_pin_is_new(history: Replay, saved: Pins, board: Device) {
  require history.attached_boards().has(board)

  spec naming = Naming.new(history, saved)
  claim history.plugs.has(board)
  claim saved.names.has(named_pin(board, naming)) == (naming.own_pin(board) is not none)
}

proof fn attached_boards_have_room(history: Replay, saved: Pins, wishes: [Wish]) {
  require are_distinct(wishes), every wish in wishes { history.attached_boards().has(wish.board) }

  spec naming = Naming.new(history, saved)
  claim have_room(naming, wishes)

  prove every wish in wishes {
    naming.own_pin(wish.board) is not none or not saved.names.has(named_pin(wish.board, naming))
  }

  prove every later in 0..wishes.size {
    every earlier in 0..later {
      named_pin(wishes[later].board, naming) != named_pin(wishes[earlier].board, naming)
    }
  } by {
    attached_boards_differ(history, saved, wishes[later].board, wishes[earlier].board)
  }
}

proof fn kept_names_are_found(history: Replay, saved: Pins, wishes: [Wish]) {
  require every wish in wishes { history.attached_boards().has(wish.board) }

  spec naming = Naming.new(history, saved)
  spec boards = history.attached_boards()
  spec all = wishes.map(wish => row_of(wish))
  claim takes_a_kept_name(all, naming, boards)
    == any wish in wishes { is_kept(wish.name, naming, boards, wishes) }

  prove every board in boards {
    mentions(all, :at_port(board)) == any wish in wishes { wish.board == board }
  }

  prove every a in boards {
    every b in boards {
      if a != b {
        naming.own_pin(a) is none or naming.own_pin(a) != naming.own_pin(b)
      }
    }
  } by {
    if a != b { attached_boards_differ(history, saved, a, b) }
  }
}

// No other attached board has a unique serial, so no other wish can add a pin that would win.
proof fn named_pin_applies(
  history: Replay,
  saved: Pins,
  wishes: [Wish],
  after: Pins,
  board: Device,
) {
  spec naming = Naming.new(history, saved)
  spec boards = history.attached_boards()
  spec target = named_pin(board, naming)

  require boards.has(board), every wish in wishes { boards.has(wish.board) }
  require is_granted(after, naming, boards, wishes), after.names.has(target)

  claim Naming.new(history, after).name_of(board) == after.names[target]

  new_pin_is_new(history, saved, board)
  if target == :at_port(board) {
    names.port_pin_wins(history, after, board)  // Whatever else the rename does.
  } else {
    prove board.serial is some(serial) and not naming.duplicated.has(serial)
    prove every wish in wishes {
      wish.board == board or named_pin(wish.board, naming).serial() != board.serial
    } by {
      if wish.board != board { attached_boards_differ(history, saved, wish.board, board) }
    }

    prove every other, _ in after.names {
      other.serial() != board.serial or other == target or saved.names.has(other)
    }

    if naming.own_pin(board) is some(own) {
      names.own_pin_stays(history, saved, after, board, own)
    } else if board.serial is some(serial) {
      names.serial_pin_wins(history, after, board, serial)
    }
  }
}

proof fn unlisted_pin_stays(
  history: Replay,
  saved: Pins,
  wishes: [Wish],
  after: Pins,
  board: Device,
) {
  spec naming = Naming.new(history, saved)
  spec boards = history.attached_boards()

  require boards.has(board), every wish in wishes { boards.has(wish.board) and wish.board != board }
  require is_granted(after, naming, boards, wishes), naming.own_pin(board) is not none

  claim after.names.get(named_pin(board, naming)) == saved.names.get(named_pin(board, naming))
  claim after.names.get(named_pin(board, naming)) is some(name) and name == naming.name_of(board)

  prove every wish in wishes { naming.own_pin(wish.board) != naming.own_pin(board) } by {
    attached_boards_differ(history, saved, wish.board, board)
  }

  spec own = named_pin(board, naming)
  prove is_in_use(own, naming, boards) and not is_touched(own, naming, boards, wishes)
  prove after.names.get(own) == saved.names[own]
}

proof fn unchanged_pin_stays(
  naming: Naming,
  boards: [Device],
  wishes: [Wish],
  after: Pins,
  target: Target,
  name: Name,
) {
  require is_granted(after, naming, boards, wishes), naming.pins.names.get(target) == name
  require every wish in wishes {
    if naming.own_pin(wish.board) == target { wish.name == name }
  }

  require is_in_use(target, naming, boards) or every wish in wishes { wish.name != name }

  claim after.names.get(target) == name
}
