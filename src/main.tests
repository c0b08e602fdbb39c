// These tests run the real main on a simulated machine.
import server/scenarios { CommandResult, run_command }

fn with_files(log: Str, pinned: Str, scene: fn()) {
  scenarios.run(main, autostart: false, files: [("log", log.bytes), ("pins", pinned.bytes)], scene)
}

test "each plug is printed with its name" with scenarios {
  with_files("plug 1-1 A\nplug 1-2\nunplug 1-1\n", "", () => {
    expect run_command("log pins") == CommandResult { stdout: "1-1 A = serial-A\n1-2 = port-1-2\n" }
  })
}

test "a mistake in the log is reported with its line" with scenarios {
  with_files("plug 1-1 A\nunplug 1-2\n", "", () => {
    stderr = "stable-names: log:2: nothing is attached at 1-2: is a plug missing?\n"
    expect run_command("log pins") == CommandResult { exit_code: 1, stderr }
  })
}

test "a missing log is reported" with scenarios {
  with_files("", "", () => {
    expect run_command("other pins")
      == CommandResult { exit_code: 2, stderr: "stable-names: other: no such file or folder\n" }
  })
}

test "a pinned name is printed" with scenarios {
  with_files("plug 1-1 A\n", "* A = dut\n", () => {
    expect run_command("log pins") == CommandResult { stdout: "1-1 A = dut\n" }
  })
}

test "a missing pin file has no pins" with scenarios {
  with_files("plug 1-1 A\n", "", () => {
    stderr = "stable-names: new doesn't exist, so no names are pinned yet\n"
    expect run_command("log new") == CommandResult { stdout: "1-1 A = serial-A\n", stderr }
  })
}

test "a mistake in the pin file is reported with its line" with scenarios {
  with_files("plug 1-1 A\n", "* A = dut\n* B = dut\n", () => {
    stderr = "stable-names: pins:2: the name dut is already pinned to * A\n"
    expect run_command("log pins") == CommandResult { exit_code: 1, stderr }
  })
}

// The model's world is small, so that ports, serials and names often meet. Serial 0 means none, and
// port 0 in a pin means any port.
type Small = Int where 0 <= it <= 3
type Step = toggle(port: Small, serial: Small) | reboot
data Board { port: Int, serial: Int }
data ModelPin { port: Small, serial: Small, name: Small }

const pinned_names: List<Text> = ["left", "right", "port-1", "serial-S1"]

fn spelled(port: Int, serial: Int) -> Text {
  (if port == 0 { "*" } else { "{port}" }) + (if serial == 0 { "" } else { " S{serial}" })
}

fn model_pin(pinned: [ModelPin], port: Int, serial: Int) -> Text? {
  pin = try pinned.first_where(pin => pin.port == port and pin.serial == serial)
  pinned_names[pin.name]
}

// `moments` has what was attached after each event.
fn model_name(board: Board, moments: [List<Board>], pinned: [ModelPin]) -> Text {
  if model_pin(pinned, board.port, board.serial) is some(name) { return name }

  var pins_seen = List<Text>()
  for seen in moments.flat_map(moment => moment.filter(other => other.serial == board.serial)) {
    if model_pin(pinned, seen.port, seen.serial) is some(name) { pins_seen.push_unique(name) }
  }

  is_unique = board.serial != 0
    and pins_seen.size < 2
    and moments.all(moment => moment.count(other => other.serial == board.serial) < 2)
  if is_unique and pins_seen.first() is some(name) { return name }
  if is_unique and model_pin(pinned, 0, board.serial) is some(name) { return name }

  name = if is_unique { "serial-S{board.serial}" } else { "port-{board.port}" }
  if pinned.any(pin => pinned_names[pin.name] == name) { "_{name}" } else { name }
}

test "the output matches a plain model" (steps: List<Step>, wishes: List<ModelPin>) with scenarios {
  var pinned = List<ModelPin>(), pin_text = ""
  for wish in wishes {
    is_taken = model_pin(pinned, wish.port, wish.serial) is not none
      or pinned.any(pin => pin.name == wish.name)
    if is_taken or (wish.port == 0 and wish.serial == 0) { continue }
    pinned.push(wish)
    pin_text.add("{spelled(wish.port, wish.serial)} = {pinned_names[wish.name]}\n")
  }

  var log = "", attached = List<Board>(), plugs = List<Board>(), moments = List<List<Board>>()
  for step in steps {
    match step {
      :reboot => {
        log.add("reboot\n")
        attached.clear()
      }
      :toggle(index, _) if attached.any(board => board.port == index + 1) => {
        log.add("unplug {index + 1}\n")
        attached.retain(board => board.port != index + 1)
      }
      :toggle(index, serial) => {
        log.add("plug {spelled(index + 1, serial)}\n")
        attached.push(Board { port: index + 1, serial })
        plugs.push(Board { port: index + 1, serial })
      }
    }

    moments.push(attached)
  }

  for moment in moments {
    expect Set.of(moment.map(board => model_name(board, moments, pinned))).size == moment.size
  }

  expected = plugs.map(board => {
    "{spelled(board.port, board.serial)} = {model_name(board, moments, pinned)}\n"
  })

  with_files(log, pin_text, () => {
    result = run_command("log pins")
    expect result.exit_code == 0 and result.stdout == expected.join("")
  })
}
