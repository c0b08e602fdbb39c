// These tests run the real main on a simulated machine.
import exec { Script }
import tasks
import server/scenarios {
  CommandResult, HostProcess, main_host, read_file, run_command, set_disk_fault, start_command,
  write_file,
}

with scenarios

fn with_files(log: Str, pinned: Str, scene: fn()) {
  scenarios.run(main, autostart: false, files: [("log", log.bytes), ("pins", pinned.bytes)], scene)
}

test "each plug is printed with its name" {
  with_files("plug 1-1 A\nplug 1-2\nunplug 1-1\n", "", () => {
    expect run_command("log pins") == CommandResult { stdout: "1-1 A = serial-A\n1-2 = port-1-2\n" }
  })
}

test "a mistake in the log is reported with its line" {
  with_files("plug 1-1 A\nunplug 1-2\n", "", () => {
    stderr = "stable-names: log:2: nothing is attached at 1-2: is a plug missing?\n"
    expect run_command("log pins") == CommandResult { exit_code: 1, stderr }
  })
}

test "a missing log is reported" {
  with_files("", "", () => {
    expect run_command("other pins")
      == CommandResult { exit_code: 2, stderr: "stable-names: other: no such file or folder\n" }
  })
}

test "a pinned name is printed" {
  with_files("plug 1-1 A\n", "* A = dut\n", () => {
    expect run_command("log pins") == CommandResult { stdout: "1-1 A = dut\n" }
  })
}

test "a missing pin file has no pins" {
  with_files("plug 1-1 A\n", "", () => {
    stderr = "stable-names: new doesn't exist, so no names are pinned yet\n"
    expect run_command("log new") == CommandResult { stdout: "1-1 A = serial-A\n", stderr }
  })
}

test "a mistake in the pin file is reported with its line" {
  with_files("plug 1-1 A\n", "* A = dut\n* B = dut\n", () => {
    stderr = "stable-names: pins:2: the name dut is already pinned to * A\n"
    expect run_command("log pins") == CommandResult { exit_code: 1, stderr }
  })
}

const twins = "plug 1 A\nplug 2 A\n"

// Starts the command, and returns it with the file that its editor has open. The editor exits with
// `code` after `wait`.
fn start_editing(code: Int = 0, wait: Duration = 1m) -> (HostProcess, Text) {
  Exec.register("sh", Script { steps: [:sleep(wait)], code })
  process = start_command("EDITOR=vi log pins")
  _ = tasks.sleep(1s)
  path = main_host().edit_disk(
    disk => disk.files.keys().last_where(name => name.ends_with(".pins")).map(name => copy name)
  )
  (process, path else panic("the editor has no file"))
}

fn finish(process: HostProcess) -> CommandResult {
  exit_code = process.wait_for_exit(2m) else panic("the command didn't end")
  CommandResult { exit_code, stdout: process.stdout(), stderr: process.stderr() }
}

fn run_editing(text: Str, code: Int = 0) -> CommandResult {
  (process, path) = start_editing(code)
  write_file(path, text)
  finish(process)
}

test "names from the editor are pinned, and used at once" {
  with_files(twins, "# bench\n", () => {
    named = CommandResult { stdout: "1 A = left\n2 A = right\n" }
    expect run_editing("1 A = left\n2 A = right\n") == named
    expect read_file("pins") == "# bench\n1 A = left\n2 A = right\n"
    expect read_file("pins.draft") is none

    // With nothing left to ask, the editor isn't opened again.
    expect run_command("EDITOR=vi log pins") == named
    expect Exec.calls.size == 1
  })
}

fn unpinned(device: Str) -> Text {
  "stable-names: {device} shares its serial and has no pin, so it's named from its port\n"
}

test "the editor draws on the terminal when the names go to a pipe" {
  with_files(twins, "", () => {
    Exec.register("sh", Script { steps: [:stdout("the editor's screen")] })
    process = start_command("EDITOR=vi log pins", has_piped_output: true, has_terminal: true)
    expect finish(process).stdout == "1 A = port-1\n2 A = port-2\n"
    expect process.terminal_output().contains("the editor's screen")
  })
}

test "a board that's left blank is named from its port, and asked about next time" {
  with_files(twins, "", () => {
    expect run_editing("1 A = left\n2 A =\n")
      == CommandResult { stdout: "1 A = left\n2 A = port-2\n", stderr: unpinned("2 A") }
    (process, path) = start_editing()
    expect read_file(path) is some(text) and text.ends_with("NAME\n2 A = \n")
    expect finish(process).exit_code == 0
  })
}

test "without an editor, twins are named from their ports" {
  with_files(twins, "", () => {
    stdout = "1 A = port-1\n2 A = port-2\n"
    stderr = unpinned("1 A") + unpinned("2 A")
    expect run_command("EDITOR=vi log pins --no-edit") == CommandResult { stdout, stderr }

    hint = "stable-names: set VISUAL or EDITOR to pin boards that share a serial\n"
    expect run_command("log pins") == CommandResult { stdout, stderr: hint + stderr }
  })
}

test "an editor that fails pins nothing, and what it saved is left" {
  with_files(twins, "", () => {
    message = "stable-names: the editor failed, so nothing was pinned"
    expect finish(start_editing(1).0) == CommandResult { exit_code: 1, stderr: "{message}\n" }

    (process, path) = start_editing(1)
    write_file(path, "1 A = left\n")
    result = finish(process)
    expect result.exit_code == 1 and result.stderr.starts_with("{message}; what you saved is in ")
    expect read_file(path) == "1 A = left\n" and read_file("pins") == ""
  })
}

test "two runs whose editors close together both keep their pins" {
  with_files(twins, "", () => {
    (first, first_path) = start_editing(wait: 1m + 1s)
    (second, second_path) = start_editing()
    write_file(first_path, "1 A = left\n")
    write_file(second_path, "2 A = right\n")
    expect finish(first).exit_code == 0 and finish(second).exit_code == 0
    expect run_command("log pins") == CommandResult { stdout: "1 A = left\n2 A = right\n" }
  })
}

const kept_message = "stable-names: nothing was pinned; your draft is kept in pins.draft, and the next run opens it again\n"

test "two lines that pin one device are rejected, and the draft is kept for the next run" {
  with_files(twins, "3 = probe\n", () => {
    text = "1 A = left\n2 A = right\n1 A = other\n"
    stderr = "stable-names: pins.draft:3: this line and line 1 both pin 1 A\n" + kept_message
    expect run_editing(text) == CommandResult { exit_code: 1, stderr }
    expect read_file("pins") == "3 = probe\n" and read_file("pins.draft") == text

    // It outlasts a run with no editor, and an editor that fails.
    expect run_command("log pins").exit_code == 0
    expect finish(start_editing(1).0).exit_code == 1

    (process, path) = start_editing()
    expect read_file(path) == text
    write_file(path, "1 A = left\n2 A = right\n")
    expect finish(process) == CommandResult { stdout: "1 A = left\n2 A = right\n" }
    expect read_file("pins.draft") is none
  })
}

test "a pin file that was damaged during the edit is left alone, and the draft is kept" {
  with_files(twins, "", () => {
    (process, path) = start_editing()
    write_file(path, "1 A = left\n")
    write_file("pins", "oops\n")
    stderr = "stable-names: pins:1: expected PORT [SERIAL] = NAME\n" + kept_message
    expect finish(process) == CommandResult { exit_code: 1, stderr }
    expect read_file("pins") == "oops\n" and read_file("pins.draft") == "1 A = left\n"
  })
}

test "one run doesn't lose a draft that another has kept" {
  rejected = "2 A = x\n2 A = y\n"
  (text, exit_code) = each(("1 A = left\n", 0), ("1 A = a\n1 A = b\n", 1))
  with_files(twins, "", () => {
    (slow, path) = start_editing(wait: 2m)
    write_file(path, text)
    expect run_editing(rejected).exit_code == 1
    expect finish(slow).exit_code == exit_code
    expect read_file("pins.draft") == text + rejected
  })
}

test "a draft that can't be saved is printed" {
  with_files(twins, "", () => {
    (process, path) = start_editing()
    write_file(path, "1 A = left\n")
    set_disk_fault(:full)
    result = finish(process)
    expect result.exit_code == 2 and result.stderr.contains("so here it is:\n1 A = left\n")
    set_disk_fault(:ok)
  })
}

test "after a crash or a disk failure, the old pins are whole and the new ones aren't lost" {
  with_files(twins, "3 = probe\n", () => {
    text = "1 A = left\n2 A = right\n"
    write_file("pins.draft", text)
    Exec.register("sh", Script {})  // This editor leaves the draft as it is.
    result = simulate(() => run_command("EDITOR=vi log pins"))

    is_saved = read_file("pins") == "3 = probe\n" + text
    expect is_saved or (read_file("pins") == "3 = probe\n" and read_file("pins.draft") == text)
    expect is_saved or result.exit_code != 0
    expect run_command("EDITOR=vi log pins") == CommandResult { stdout: text }
  })
}

// The model's world is small, so that ports, serials and names often meet. Serial 0 means none, and
// port 0 in a pin means any port.
type Small = Int where 0 <= it <= 3
type Step = toggle(port: Small, serial: Small) | reboot
data Board { port: Int, serial: Int }
data ModelPin { port: Small, serial: Small, name: Small }

const pinned_names: List<Text> = ["left", "right", "port-1", "serial-S1"]

fn spelled(port: Int, serial: Int) -> Text {
  (if port == 0 { "*" } else { "{port}" }) + (if serial == 0 { "" } else { " S{serial}" })
}

fn model_pin(pinned: [ModelPin], port: Int, serial: Int) -> Text? {
  pin = try pinned.first_where(pin => pin.port == port and pin.serial == serial)
  pinned_names[pin.name]
}

// `moments` has what was attached after each event.
fn model_name(board: Board, moments: [List<Board>], pinned: [ModelPin]) -> Text {
  if model_pin(pinned, board.port, board.serial) is some(name) { return name }

  var pins_seen = List<Text>()
  for seen in moments.flat_map(moment => moment.filter(other => other.serial == board.serial)) {
    if model_pin(pinned, seen.port, seen.serial) is some(name) { pins_seen.push_unique(name) }
  }

  is_unique = board.serial != 0
    and pins_seen.size < 2
    and moments.all(moment => moment.count(other => other.serial == board.serial) < 2)
  if is_unique and pins_seen.first() is some(name) { return name }
  if is_unique and model_pin(pinned, 0, board.serial) is some(name) { return name }

  name = if is_unique { "serial-S{board.serial}" } else { "port-{board.port}" }
  if pinned.any(pin => pinned_names[pin.name] == name) { "_{name}" } else { name }
}

test "the output matches a plain model" (steps: List<Step>, wishes: List<ModelPin>) {
  var pinned = List<ModelPin>(), pin_text = ""
  for wish in wishes {
    is_taken = model_pin(pinned, wish.port, wish.serial) is not none
      or pinned.any(pin => pin.name == wish.name)
    if is_taken or (wish.port == 0 and wish.serial == 0) { continue }
    pinned.push(wish)
    pin_text.add("{spelled(wish.port, wish.serial)} = {pinned_names[wish.name]}\n")
  }

  var log = "", attached = List<Board>(), plugs = List<Board>(), moments = List<List<Board>>()
  for step in steps {
    match step {
      :reboot => {
        log.add("reboot\n")
        attached.clear()
      }
      :toggle(index, _) if attached.any(board => board.port == index + 1) => {
        log.add("unplug {index + 1}\n")
        attached.retain(board => board.port != index + 1)
      }
      :toggle(index, serial) => {
        log.add("plug {spelled(index + 1, serial)}\n")
        attached.push(Board { port: index + 1, serial })
        plugs.push(Board { port: index + 1, serial })
      }
    }

    moments.push(attached)
  }

  for moment in moments {
    expect Set.of(moment.map(board => model_name(board, moments, pinned))).size == moment.size
  }

  expected = plugs.map(board => {
    "{spelled(board.port, board.serial)} = {model_name(board, moments, pinned)}\n"
  })

  with_files(log, pin_text, () => {
    result = run_command("log pins --no-edit")
    expect result.exit_code == 0 and result.stdout == expected.join("")
  })
}
