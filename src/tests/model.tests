// A plain model of the command, written from its rules. It calls none of the program's code.
import server/scenarios { CommandResult }
import ./expected { changed, removed, unpinned, unused, used_whole }

// The model's world is small, so that ports, serials and names often meet. Serial 0 means none, and
// port 0 in a pin means any port.
pub type Small = Int where 0 <= it <= 3

pub type Step = toggle(port: Small, serial: Small) | reboot

pub data DrawnPin { port: Small, serial: Small, name: Small }

pub data Board { port: Int, serial: Int }

pub data ModelPin { port: Int, serial: Int, name: Text }

// `moments` has what was attached after each event.
pub data ModelLog { text: Text, plugs: List<Board>, moments: List<List<Board>> }

// All of these have the same last character, and the first two have the same last two.
const serials: List<Text> = ["", "S1", "SS1", "T1"]

pub const pinned_names: List<Text> = ["left", "right", "port-1", "serial-S1"]

pub fn spelled(port: Int, serial: Int) -> Text {
  (if port == 0 { "*" } else { "{port}" }) + (if serial == 0 { "" } else { " {serials[serial]}" })
}

pub fn pin_text(pinned: [ModelPin]) -> Text {
  pinned.map(pin => "{spelled(pin.port, pin.serial)} = {pin.name}\n").join("")
}

pub fn ModelPin.board(self) -> Board { Board { port: @port, serial: @serial } }

pub fn ModelLog.attached(self) -> List<Board> { @moments.last() else [] }

pub fn model_log(steps: [Step]) -> ModelLog {
  var text = "", attached = List<Board>(), plugs = List<Board>(), moments = List<List<Board>>()
  for step in steps {
    match step {
      :reboot => {
        text.add("reboot\n")
        attached.clear()
      }
      :toggle(index, _) if attached.any(board => board.port == index + 1) => {
        text.add("unplug {index + 1}\n")
        attached.retain(board => board.port != index + 1)
      }
      :toggle(index, serial) => {
        text.add("plug {spelled(index + 1, serial)}\n")
        attached.push(Board { port: index + 1, serial })
        plugs.push(Board { port: index + 1, serial })
      }
    }

    moments.push(attached)
  }

  ModelLog { text, plugs, moments }
}

fn model_pin(pinned: [ModelPin], port: Int, serial: Int) -> Text? {
  pin = try pinned.first_where(pin => pin.port == port and pin.serial == serial)
  pin.name
}

fn is_taken(pinned: [ModelPin], pin: ModelPin) -> Bool {
  model_pin(pinned, pin.port, pin.serial) is not none or pinned.any(other => other.name == pin.name)
}

// The drawn pins that fit together in one pin file.
pub fn model_pins(drawn_pins: [DrawnPin]) -> List<ModelPin> {
  var pinned = List<ModelPin>()
  for drawn in drawn_pins {
    pin = ModelPin { port: drawn.port, serial: drawn.serial, name: pinned_names[drawn.name] }
    if is_taken(pinned, pin) or (drawn.port == 0 and drawn.serial == 0) { continue }
    pinned.push(pin)
  }

  pinned
}

// The names that a serial is pinned as, at the ports where the log has it.
fn pins_seen(serial: Int, log: ModelLog, pinned: [ModelPin]) -> List<Text> {
  var seen = List<Text>()
  for board in log.plugs.filter(board => board.serial == serial) {
    if model_pin(pinned, board.port, serial) is some(name) { seen.push_unique(name) }
  }

  seen
}

fn is_unique(serial: Int, log: ModelLog, pinned: [ModelPin]) -> Bool {
  serial != 0
    and pins_seen(serial, log, pinned).size < 2
    and log.moments.all(moment => moment.count(board => board.serial == serial) < 2)
}

fn model_name(board: Board, log: ModelLog, pinned: [ModelPin]) -> Text {
  if model_pin(pinned, board.port, board.serial) is some(name) { return name }

  is_alone = is_unique(board.serial, log, pinned)
  if is_alone and pins_seen(board.serial, log, pinned).first() is some(name) { return name }
  if is_alone and model_pin(pinned, 0, board.serial) is some(name) { return name }

  name = if is_alone { "serial-{serials[board.serial]}" } else { "port-{board.port}" }
  giving_way(name, pinned)
}

fn giving_way(name: Str, pinned: [ModelPin]) -> Text {
  if pinned.any(pin => pin.name == name) { "_{name}" } else { name }
}

// The name in the pin that names the board, or "" if it has no such pin.
pub fn own_name(board: Board, log: ModelLog, pinned: [ModelPin]) -> Text {
  name = model_name(board, log, pinned)
  if pinned.any(pin => pin.name == name) { name } else { "" }
}

// The board's name from the end of its serial, or none if --short doesn't apply to it.
fn cut_name(board: Board, log: ModelLog, pinned: [ModelPin], short: Small) -> Text? {
  if short == 0 or not is_unique(board.serial, log, pinned) or own_name(board, log, pinned) != "" {
    return none
  }

  giving_way("serial-{serials[board.serial].last_bytes(short)}", pinned)
}

// At some moment, the serial's board and another would have the same short name.
fn model_clashes(serial: Int, log: ModelLog, pinned: [ModelPin], short: Small) -> Bool {
  log.moments.any(moment => {
    moment.first_where(board => board.serial == serial) is some(board)
      and cut_name(board, log, pinned, short) is some(name)
      and moment.count(other => cut_name(other, log, pinned, short) == name) > 1
  })
}

pub fn printed_name(board: Board, log: ModelLog, pinned: [ModelPin], short: Small) -> Text {
  if cut_name(board, log, pinned, short) is some(name)
      and not model_clashes(board.serial, log, pinned, short) {
    return name
  }

  model_name(board, log, pinned)
}

// The boards that need a name, in order of serial and port.
pub fn model_twins(log: ModelLog, pinned: [ModelPin]) -> List<Board> {
  var found = List<Board>()
  for serial in 1..=3 {
    for port in 1..=4 {
      if log.plugs.has(Board { port, serial })
          and not is_unique(serial, log, pinned)
          and model_pin(pinned, port, serial) is none {
        found.push(Board { port, serial })
      }
    }
  }

  found
}

// The pins whose names aren't printed, though their serial is printed with a generated name.
fn model_unused(log: ModelLog, pinned: [ModelPin]) -> List<ModelPin> {
  printed = log.plugs.map(board => model_name(board, log, pinned))
  generated =
    log.plugs.filter(board => pinned.all(pin => pin.name != model_name(board, log, pinned)))
  pinned.filter(pin => {
    pin.serial != 0
      and generated.any(board => board.serial == pin.serial)
      and not printed.has(pin.name)
  })
}

// What a run prints if it ends with these pins.
pub fn model_result(
  log: ModelLog,
  pinned: [ModelPin],
  only_now: Bool = false,
  short: Small = 0,
) -> CommandResult {
  for moment in log.moments {
    expect Set.of(moment.map(board => printed_name(board, log, pinned, short))).size == moment.size
  }

  shown = if only_now { log.attached() } else { log.plugs }
  named = shown.map(
    board => "{spelled(board.port, board.serial)} = {printed_name(board, log, pinned, short)}\n"
  )
  warnings = model_twins(log, pinned)
      .filter(board => shown.has(board))
      .map(board => unpinned(spelled(board.port, board.serial)))
    + model_unused(log, pinned).map(pin => unused(pin_text([pin]).trim()))
    + [1, 2, 3][..]
      .filter(serial => model_clashes(serial, log, pinned, short))
      .map(serial => used_whole(serials[serial]))
  CommandResult { stdout: named.join(""), stderr: warnings.join("") }
}

// The pins after a draft, or none if it has to be rejected.
pub fn model_merge(log: ModelLog, pinned: [ModelPin], draft: [ModelPin]) -> List<ModelPin>? {
  for line in draft.filter(line => line.name == "") {
    if not log.plugs.has(Board { port: line.port, serial: line.serial }) { return none }
  }

  listed = model_twins(log, pinned)
  named = draft.filter(line => line.name != "")
  var merged = copy pinned
  for line in named {
    if named.count(other => other.port == line.port and other.serial == line.serial) > 1 {
      return none
    }

    if pinned.has(line) { continue }
    if is_taken(merged, line) or not listed.has(Board { port: line.port, serial: line.serial }) {
      return none
    }

    merged.push(line)
  }

  merged
}

// The pins after a rename, or none if it has to be rejected.
pub fn model_rename(log: ModelLog, pinned: [ModelPin], lines: [ModelPin]) -> List<ModelPin>? {
  named = lines.filter(line => line.name != "")
  unlisted = log.attached().filter(board => lines.all(line => line.board() != board))
  if lines.any(line => not log.attached().has(line.board()))
      or lines.any(line => lines.count(other => other.board() == line.board()) > 1)
      or named.any(line => named.count(other => other.name == line.name) > 1)
      or named.any(line => unlisted.any(board => own_name(board, log, pinned) == line.name)) {
    return none
  }

  var after = List<ModelPin>()
  for pin in pinned {
    match lines.first_where(line => own_name(line.board(), log, pinned) == pin.name) {
      some(line) if line.name == "" => {}
      some(line) => after.push(ModelPin { ..pin, name: line.name })
      none if named.any(line => line.name == pin.name) => {}
      none => after.push(pin)
    }
  }

  for line in named.filter(line => own_name(line.board(), log, pinned) == "") {
    is_anywhere =
      is_unique(line.serial, log, pinned) and pinned.all(pin => pin.serial != line.serial)
    after.push(ModelPin { ..line, port: if is_anywhere { 0 } else { line.port } })
  }

  after
}

// What a rename has to say about each pin that isn't as it was.
pub fn model_reports(before: [ModelPin], after: [ModelPin]) -> Text {
  before
    .filter(pin => not after.has(pin))
    .map(pin => match model_pin(after, pin.port, pin.serial) {
      some(name) => changed(pin_text([pin]).trim(), name)
      none => removed(pin_text([pin]).trim())
    })
    .join("")
}
