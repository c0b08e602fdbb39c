// The lines in which the user renames the attached boards, and what they do to the pins.
import ./devices { Device, Serial }
import ./draft { Rejected }
import ./lines { Line, Mistake }
import ./names { Naming }
import ./pin_file { Entry, rows }
import ./pins { Name, Pins, Target }
import ./replay { Replay }

const instructions = """
  # These boards are attached. Write a name after each = to pin it, or to change its pin.
  # A blank removes the board's pin. A board whose line is deleted keeps its pin.
  #
  # PORT [SERIAL] = NAME

  """

const spare_heading = """
  # These pins name no attached board. If you write one's name below, that pin is removed.

  """

// Each board with the name in its own pin, or a blank if its name is generated.
fn current_names(naming: Naming, boards: [Device]) -> List<Entry> {
  boards.map(board => Entry {
    target: :at_port(board),
    name: naming.own_pin(board).map(own => naming.pins.names[own]),
  })
}

fn own_pins(naming: Naming, boards: [Device]) -> Set<Target> {
  Set.of(boards.filter_map(board => naming.own_pin(board)))
}

fn heading(naming: Naming, boards: [Device]) -> Text {
  in_use = own_pins(naming, boards)
  var spare = ""
  for target, name in naming.pins.names {
    if not in_use.has(target) { spare.add("# {target} = {name}\n") }
  }

  if spare.is_empty() { instructions } else { "{spare_heading}{spare}#\n{instructions}" }
}

// The text that the editor opens with. `boards` are the attached ones.
pub fn new(naming: Naming, boards: [Device]) -> Text {
  pin_file.append(heading(naming, boards), current_names(naming, boards))
}

// Returns a rename that was kept, with a line added for each board that it doesn't mention.
pub fn resume(kept: Str, naming: Naming, boards: [Device]) -> Text {
  pin_file.append(kept, current_names(naming, draft.unmentioned(kept, boards)))
}

// A line of a rename. The name is none if it was left blank.
data Wish { line_number: Int, board: Device, name: Name? }

fn parse_wish(line: Line, attached: Set<Device>) -> Wish {
  entry = pin_file.parse_entry(line)
  if entry.target is :at_port(board) and attached.has(board) {
    return Wish { line_number: line.number, board, name: entry.name }
  }

  hint = if entry.name is none {
    ": the name goes after the =, or the line may be deleted"
  } else {
    ""
  }

  fail line.mistake("no attached board has just this port and serial{hint}")
}

// Each line has to be for a different attached board, and have a different name or none.
fn read(text: Str, boards: [Device]) -> List<Wish> {
  attached = Set.of(boards)
  var wishes = List<Wish>(), mistakes = List<Mistake>()
  var board_lines = Map<Device, Int>(), name_lines = Map<Name, Int>()
  for line in lines.entries(text) {
    wish = parse_wish(line, attached) catch mistake {
      mistakes.push(mistake)
      continue
    }

    if board_lines.get(wish.board) is some(first) {
      mistakes.push(line.mistake("this line and line {first} are both for {wish.board}"))
    } else if wish.name is some(name) and name_lines.get(name) is some(first) {
      mistakes.push(line.mistake("this line and line {first} both have the name {name}"))
    } else {
      board_lines[wish.board] = line.number
      if wish.name is some(name) { name_lines[name] = line.number }
      wishes.push(wish)
    }
  }

  if not mistakes.is_empty() { fail Rejected { mistakes } }
  wishes
}

// The pins that the wishes leave alone.
fn untouched(naming: Naming, boards: [Device], wishes: [Wish]) -> Pins {
  in_use = own_pins(naming, boards)
  var kept = copy naming.pins
  for wish in wishes {
    if naming.own_pin(wish.board) is some(own) { kept.remove(own) }
    if wish.name is some(name)
        and naming.pins.owners.get(name) is some(owner)
        and not in_use.has(owner) {
      kept.remove(owner)
    }
  }

  kept
}

fn pinned_serials(pins: Pins) -> Set<Serial> {
  var serials = Set<Serial>()
  for target, _ in pins.names {
    if target.serial() is some(serial) { serials.add(serial) }
  }

  serials
}

// The pin that takes a board's new name.
fn pin_for(board: Device, naming: Naming, pinned: Set<Serial>) -> Target {
  if naming.own_pin(board) is some(own) { return own }

  if board.serial is some(serial) and not naming.duplicated.has(serial) and not pinned.has(serial) {
    :any_port(serial)
  } else {
    :at_port(board)
  }
}

// Returns the pins after a rename. The old names are all given up before any new one is taken, so
// that names can be swapped.
fn grant(naming: Naming, boards: [Device], wishes: [Wish]) -> Pins {
  pinned = pinned_serials(naming.pins)
  var after = untouched(naming, boards, wishes), mistakes = List<Mistake>()
  for wish in wishes {
    name = wish.name else continue
    after.add(pin_for(wish.board, naming, pinned), name) catch clash {
      message = "{clash.message()}, which names an attached board that has no line"
      mistakes.push(Mistake { line_number: wish.line_number, message })
    }
  }

  if not mistakes.is_empty() { fail Rejected { mistakes } }
  after
}

// Returns the pin file after the rename in `text`. One bad line rejects them all.
pub fn apply(file: Str, saved: Pins, history: Replay, text: Str) -> Text {
  proved require pin_file.are_pins(rows(file)), pin_file.lists(rows(file), saved)

  boards = history.attached_boards()
  wanted = grant(Naming.new(history, saved), boards, read(text, boards))
  pin_file.rewrite(file, saved, wanted)
}
