// The lines in which the user renames the attached boards, and what they do to the pins.
part proofs/rename

import ./devices { Device, Serial }
import ./lines { Line, Mistake, Rejected }
import ./names { Naming }
import ./pin_file { Entry, Row, mentions, row_for, rows }
import ./pins { Name, Pins, Target }
import ./replay { Replay }

const instructions = """
  # These boards are attached. Write a name after each = to pin it, or to change its pin.
  # A blank removes the board's pin. A board whose line is deleted keeps its pin.
  #
  # PORT [SERIAL] = NAME

  """

const spare_heading = """
  # These pins name no attached board. If you write one's name below, that pin is removed.

  """

// The board with the name that it has now, or a blank if that's generated.
spec fn current_row(naming: Naming, board: Device) -> Row {
  row_for(
    :at_port(board),
    if naming.own_pin(board) is some(own) { naming.pins.names.get(own) else "" } else { "" },
  )
}

fn current_names(naming: Naming, boards: [Device]) -> List<Entry> {
  claim result.map(entry => pin_file.row_of(entry))
    == boards.map(board => current_row(naming, board))

  boards.map(board => Entry {
    target: :at_port(board),
    name: naming.own_pin(board).map(own => naming.pins.names[own]),
  })
}

pub spec fn is_in_use(target: Target, naming: Naming, boards: [Device]) -> Bool {
  any board in boards { naming.own_pin(board) == target }
}

fn own_pins(naming: Naming, boards: [Device]) -> Set<Target> {
  claim every target: Target { result.has(target) == is_in_use(target, naming, boards) }

  Set.of(boards.filter_map(board => naming.own_pin(board)))
}

fn heading(naming: Naming, boards: [Device]) -> Text {
  in_use = own_pins(naming, boards)
  var spare = ""
  for target, name in naming.pins.names {
    if not in_use.has(target) { spare.add("# {target} = {name}\n") }
  }

  if spare.is_empty() { instructions } else { "{spare_heading}{spare}#\n{instructions}" }
}

// The text that the editor opens with. `boards` are the attached ones.
pub fn new(naming: Naming, boards: [Device]) -> Text {
  claim rows(result)
    == rows(heading(naming, boards)) + boards.map(board => current_row(naming, board))

  pin_file.append(heading(naming, boards), current_names(naming, boards))
}

// Returns a rename that was kept, with a line added for each board that it doesn't mention.
pub fn resume(kept: Str, naming: Naming, boards: [Device]) -> Text {
  claim result.starts_with(kept)
  claim rows(result)
    == rows(kept) + boards
      .filter(board => not mentions(rows(kept), :at_port(board)))
      .map(board => current_row(naming, board))

  pin_file.append(kept, current_names(naming, pin_file.unmentioned(kept, boards)))
}

// A line of a rename. The name is none if it was left blank.
data Wish { line_number: Int, board: Device, name: Name? }

spec fn row_of(wish: Wish) -> Row { row_for(:at_port(wish.board), wish.name else "") }

spec fn is_for_one_of(row: Row, boards: [Device]) -> Bool {
  pin_file.is_valid(row) and any board in boards { row == row_for(:at_port(board), row.name) }
}

// Each line is for a different one of the boards, and has a different name or none.
pub spec fn is_well_formed(all: [Row], boards: [Device]) -> Bool {
  (every row in all { is_for_one_of(row, boards) })
    and all.all_distinct(row => (row.port, row.serial))
    and every later in 0..all.size {
      every earlier in 0..later {
        all[later].name.size == 0 or all[later].name != all[earlier].name
      }
    }
}

spec fn are_distinct(wishes: [Wish]) -> Bool {
  every later in 0..wishes.size {
    every earlier in 0..later {
      wishes[later].board != wishes[earlier].board
        and (wishes[later].name is none or wishes[later].name != wishes[earlier].name)
    }
  }
}

fn parse_wish(line: Line, attached: Set<Device>) -> Wish {
  claim if succeeds {
    pin_file.row_in(line.text) == row_of(result) and attached.has(result.board)
  }

  spec row = pin_file.row_in(line.text)
  claim succeeds
    == (pin_file.is_valid(row)
      and any board in attached { row == row_for(:at_port(board), row.name) })

  entry = pin_file.parse_entry(line)
  if entry.target is :at_port(board) and attached.has(board) {
    return Wish { line_number: line.number, board, name: entry.name }
  }

  hint = if entry.name is none {
    ": the name goes after the =, or the line may be deleted"
  } else {
    ""
  }

  fail line.mistake("no attached board has just this port and serial{hint}")
}

fn read(text: Str, boards: [Device]) -> List<Wish> {
  claim succeeds == is_well_formed(rows(text), boards)
  claim if lines.has_hidden_line(text) { fails }
  claim if succeeds {
    result.map(wish => row_of(wish)) == rows(text)
      and are_distinct(result)
      and every wish in result { boards.has(wish.board) }
  }

  proof pin_file.hidden_line_is_invalid(text)
  attached = Set.of(boards)
  var wishes = List<Wish>(), mistakes = List<Mistake>()
  var board_lines = Map<Device, Int>(), name_lines = Map<Name, Int>()
  for at, line in lines.entries(text, :pins) {
    invariant mistakes.is_empty() == is_well_formed(rows(text)[..at], boards)
    invariant if mistakes.is_empty() {
      wishes.size == at and every done in 0..at { row_of(wishes[done]) == rows(text)[done] }
    }

    invariant are_distinct(wishes) and every wish in wishes { boards.has(wish.board) }
    invariant every board: Device {
      board_lines.has(board) == any wish in wishes { wish.board == board }
    }

    invariant every name: Name {
      name_lines.has(name) == any wish in wishes { wish.name == name }
    }

    prove rows(text)[at] == pin_file.row_in(line.text)
    proof one_more_row(rows(text), at, boards)
    wish = parse_wish(line, attached) catch mistake {
      mistakes.push(mistake)
      continue
    }

    prove if mistakes.is_empty() {
      repeats(rows(text), at)
        == (board_lines.has(wish.board) or (wish.name is some(name) and name_lines.has(name)))
    }

    if board_lines.get(wish.board) is some(first) {
      mistakes.push(line.mistake("this line and line {first} are both for {wish.board}"))
    } else if wish.name is some(name) and name_lines.get(name) is some(first) {
      mistakes.push(line.mistake("this line and line {first} both have the name {name}"))
    } else {
      board_lines[wish.board] = line.number
      if wish.name is some(name) { name_lines[name] = line.number }
      wishes.push(wish)
    }
  }

  if not mistakes.is_empty() { fail Rejected { mistakes } }
  wishes
}

// The pin is the own pin of a board that has a line, or it's spare and its name is given away.
spec fn is_touched(target: Target, naming: Naming, boards: [Device], wishes: [Wish]) -> Bool {
  any wish in wishes {
    naming.own_pin(wish.board) == target
      or (wish.name is some(name)
        and naming.pins.names.get(target) == name
        and not is_in_use(target, naming, boards))
  }
}

fn untouched(naming: Naming, boards: [Device], wishes: [Wish]) -> Pins {
  claim every target: Target {
    result.names.get(target)
      == if is_touched(target, naming, boards, wishes) {
        none
      } else {
        naming.pins.names.get(target)
      }
  }

  in_use = own_pins(naming, boards)
  var kept = copy naming.pins
  for at, wish in wishes {
    invariant every target: Target {
      kept.names.get(target)
        == if is_touched(target, naming, boards, wishes[..at]) {
          none
        } else {
          naming.pins.names.get(target)
        }
    }

    if naming.own_pin(wish.board) is some(own) { kept.remove(own) }
    if wish.name is some(name)
        and naming.pins.owners.get(name) is some(owner)
        and not in_use.has(owner) {
      kept.remove(owner)
    }
  }

  kept
}

pub spec fn has_serial(pins: Pins, serial: Serial) -> Bool {
  any target, _ in pins.names { target.serial() == serial }
}

fn pinned_serials(pins: Pins) -> Set<Serial> {
  claim every serial: Serial { result.has(serial) == has_serial(pins, serial) }

  var serials = Set<Serial>()
  for target, _ in pins.names {
    if target.serial() is some(serial) { serials.add(serial) }
  }

  serials
}

// The pin that takes a board's new name.
pub spec fn named_pin(board: Device, naming: Naming) -> Target {
  naming.own_pin(board) else match board.serial {
    some(serial) if not (naming.duplicated.has(serial) or has_serial(naming.pins, serial)) =>
      Target.any_port(serial)
    else => Target.at_port(board)
  }
}

fn pin_for(board: Device, naming: Naming, pinned: Set<Serial>) -> Target {
  proved require every serial: Serial { pinned.has(serial) == has_serial(naming.pins, serial) }

  claim result == named_pin(board, naming)

  if naming.own_pin(board) is some(own) { return own }

  if board.serial is some(serial) and not naming.duplicated.has(serial) and not pinned.has(serial) {
    :any_port(serial)
  } else {
    :at_port(board)
  }
}

// `after` has the pins that aren't touched, a pin for each name that's written, and no others.
spec fn is_granted(after: Pins, naming: Naming, boards: [Device], wishes: [Wish]) -> Bool {
  every target: Target, name: Name {
    (after.names.get(target) == name)
      == ((naming.pins.names.get(target) == name and not is_touched(target, naming, boards, wishes))
        or any wish in wishes {
          wish.name == name and named_pin(wish.board, naming) == target
        })
  }
}

// The name is in a pin that stays.
spec fn is_kept(name: Name?, naming: Naming, boards: [Device], wishes: [Wish]) -> Bool {
  name is some(written)
    and naming.pins.owners.get(written) is some(owner)
    and not is_touched(owner, naming, boards, wishes)
}

// Each wish is for a pin of its own, which isn't one that stays.
spec fn have_room(naming: Naming, wishes: [Wish]) -> Bool {
  wishes.all_distinct(wish => named_pin(wish.board, naming)) and every wish in wishes {
    naming.own_pin(wish.board) is not none
      or not naming.pins.names.has(named_pin(wish.board, naming))
  }
}

// Returns the pins after a rename. The old names are all given up before any new one is taken, so
// that names can be swapped.
fn grant(naming: Naming, boards: [Device], wishes: [Wish]) -> Pins {
  proved require are_distinct(wishes), have_room(naming, wishes)

  claim fails == any wish in wishes { is_kept(wish.name, naming, boards, wishes) }
  claim if succeeds { is_granted(result, naming, boards, wishes) }

  pinned = pinned_serials(naming.pins)
  var after = untouched(naming, boards, wishes), mistakes = List<Mistake>()
  for at, wish in wishes {
    invariant mistakes.is_empty()
      == every done in 0..at { not is_kept(wishes[done].name, naming, boards, wishes) }
    invariant if mistakes.is_empty() {
      every target: Target, name: Name {
        (after.names.get(target) == name)
          == ((naming.pins.names.get(target) == name
              and not is_touched(target, naming, boards, wishes))
            or any done in 0..at {
              wishes[done].name == name and named_pin(wishes[done].board, naming) == target
            })
      }
    }

    name = wish.name else continue
    after.add(pin_for(wish.board, naming, pinned), name) catch clash {
      message = "{clash.message()}, which names an attached board that has no line"
      mistakes.push(Mistake { line_number: wish.line_number, message })
    }
  }

  if not mistakes.is_empty() { fail Rejected { mistakes } }
  after
}

// A line has the name of an attached board that has no line, and so keeps its pin.
pub spec fn takes_a_kept_name(all: [Row], naming: Naming, boards: [Device]) -> Bool {
  any board in boards {
    not mentions(all, :at_port(board))
      and naming.own_pin(board) is some(own)
      and naming.pins.names.get(own) is some(name)
      and any row in all { row.name == name }
  }
}

// Returns the pin file after the rename in `text`. One bad line rejects them all.
pub fn apply(file: Str, saved: Pins, history: Replay, text: Str) -> Text {
  proved require pin_file.are_pins(rows(file)), pin_file.lists(rows(file), saved)

  claim succeeds
    == (is_well_formed(rows(text), history.attached_boards())
      and not takes_a_kept_name(rows(text), Naming.new(history, saved), history.attached_boards()))
  claim if succeeds { pin_file.are_pins(rows(result)) }
  claim if succeeds {
    read(text, history.attached_boards()) returns wishes
      and is_granted(
        pin_file.read(result),
        Naming.new(history, saved),
        history.attached_boards(),
        wishes,
      )
  }

  boards = history.attached_boards()
  naming = Naming.new(history, saved)
  wishes = read(text, boards)
  proof attached_boards_have_room(history, saved, wishes)
  proof kept_names_are_found(history, saved, wishes)
  wanted = grant(naming, boards, wishes)
  pin_file.rewrite(file, saved, wanted)
}

// After a rename, each board has the name that's written on its line.
pub proof fn boards_get_their_names(
  file: Str,
  saved: Pins,
  history: Replay,
  text: Str,
  board: Device,
  name: Name,
) {
  require pin_file.are_pins(rows(file)), pin_file.lists(rows(file), saved)
  require rows(text).has(row_for(:at_port(board), name))

  claim if apply(file, saved, history, text) returns renamed {
    Naming.new(history, pin_file.read(renamed)).name_of(board) == name
  }

  if apply(file, saved, history, text) returns renamed
      and read(text, history.attached_boards()) returns wishes {
    spec after = pin_file.read(renamed)
    prove any wish in wishes { wish.board == board and wish.name == name }
    prove after.names.get(named_pin(board, Naming.new(history, saved))) == name
    named_pin_applies(history, saved, wishes, after, board)
  }
}

// A board with no line keeps a pinned name.
pub proof fn boards_with_no_line_keep_their_names(
  file: Str,
  saved: Pins,
  history: Replay,
  text: Str,
  board: Device,
) {
  spec name = Naming.new(history, saved).name_of(board)

  require pin_file.are_pins(rows(file)), pin_file.lists(rows(file), saved)
  require history.attached_boards().has(board), saved.owners.has(name)
  require not mentions(rows(text), :at_port(board))

  claim if apply(file, saved, history, text) returns renamed {
    Naming.new(history, pin_file.read(renamed)).name_of(board) == name
  }

  if apply(file, saved, history, text) returns renamed
      and read(text, history.attached_boards()) returns wishes {
    spec after = pin_file.read(renamed)
    unlisted_pin_stays(history, saved, wishes, after, board)
    named_pin_applies(history, saved, wishes, after, board)
  }
}

// A pin is changed or removed only if the board that had its name has a line with another name or
// none, or if no attached board had its name and a line has it.
pub proof fn other_pins_stay(
  file: Str,
  saved: Pins,
  history: Replay,
  text: Str,
  target: Target,
  name: Name,
) {
  spec naming = Naming.new(history, saved)
  spec boards = history.attached_boards()

  require pin_file.are_pins(rows(file)), pin_file.lists(rows(file), saved)
  require saved.names.get(target) == name
  require every board in boards {
    every row in rows(text) {
      if naming.name_of(board) == name and row == row_for(:at_port(board), row.name) {
        row.name == name
      }
    }
  }

  require (any board in boards { naming.name_of(board) == name })
    or every row in rows(text) { row.name != name }

  claim if apply(file, saved, history, text) returns renamed {
    pin_file.read(renamed).names.get(target) == name
  }

  if apply(file, saved, history, text) returns renamed and read(text, boards) returns wishes {
    prove every wish in wishes { rows(text).has(row_of(wish)) }
    unchanged_pin_stays(naming, boards, wishes, pin_file.read(renamed), target, name)
  }
}
