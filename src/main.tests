// These tests run the real main on a simulated machine.
import exec { Script }
import sim
import tasks
import server/scenarios {
  CommandResult, check_all_or_nothing, check_concurrent, read_file, read_file_bytes, remove_file,
  run_command, set_disk_fault, write_file,
}
import ./pins { Name }
import ./tests/expected {
  changed, garbled, left_unchanged, not_renamed, pins_changed, removed, rename_kept, unpinned,
}
import ./tests/harness {
  blank_eeprom, editor_file, editor_text, finish, left_and_right, rename_from, run_editing,
  run_renaming, start_editing, start_renaming, twins,
}

with scenarios

pub fn with_files(log: [u8], pinned: Str, scene: fn()) {
  scenarios.run(main, autostart: false, files: [("log", log), ("pins", pinned.bytes)], () => {
    Exec.standard_input = Script {}  // The command closes this before it opens an editor.
    scene()
  })
}

test "a wrong command line is refused" {
  arguments = each(
    "log",
    "log pins other",
    "log pins --edit",
    "log pins --rename --no-edit",
    "log pins --rename --rename-from pins",
    "log pins --rename-from",
  )
  with_files("plug 1-1 A\n", "", () => {
    result = run_command(arguments)
    expect result.exit_code == 2 and result.stdout == ""
  })
}

test "the message for --rename with --no-edit names both options" {
  with_files("plug 1-1 A\n", "", () => {
    result = run_command("log pins --rename --no-edit")
    expect result.exit_code == 2 and result.stdout == ""
    expect result.stderr.contains("--rename can't go with --no-edit")
  })
}

// Returns the exit codes of two runs whose editors save these texts, and close at the same moment.
fn close_together(texts: [Text], options: Str = "") -> [Int; 2] {
  (first, first_path) = start_editing(wait: 1m + 1s, options: options)
  (second, second_path) = start_editing(options: options)
  write_file(first_path, texts[0])
  write_file(second_path, texts[1])
  [finish(first).exit_code, finish(second).exit_code]
}

test "two runs whose editors close together both keep their pins" {
  with_files(twins, "", () => {
    expect close_together(["1 A = left\n", "2 A = right\n"]) == [0, 0]
    expect run_command("log pins") == CommandResult { stdout: "1 A = left\n2 A = right\n" }
  })
}

test "of two runs that can't both be saved, one wins and the other's text is kept" {
  (options, kept_file, other) = each(
    ("", "pins.draft", "1 A = right\n"),           // The drafts are for one board.
    ("", "pins.draft", "2 A = left\n"),            // They have one name.
    ("--rename", "pins.rename", "2 A = right\n"),  // Any change to the pin file rejects a rename.
  )
  texts: List<Text> = ["1 A = left\n", other]
  with_files(twins, "", () => {
    codes = simulate(only: [], () => {
      sim.set_max_delay(0s)  // So the editors open on time, and close at the same moment.
      close_together(texts, options)
    })

    expect codes.sorted() == [0, 1]
    (won, lost) = if codes[0] == 0 { (texts[0], texts[1]) } else { (texts[1], texts[0]) }
    expect read_file("pins") == won
    expect read_file(kept_file) is some(kept) and kept.contains(lost)
  })
}

test "one run doesn't lose a text that another has kept" {
  (options, kept_file, wrong, rejected) = each(
    ("", "pins.draft", "1 A = a\n1 A = b\n", "2 A = x\n2 A = y\n"),
    ("--rename", "pins.rename", "1 A left\n", "oops\n"),
  )
  (text, exit_code) = each(("1 A = left\n", 0), (wrong, 1))
  with_files(twins, "", () => {
    (slow, path) = start_editing(wait: 2m, options: options)
    write_file(path, text)
    expect run_editing(rejected, options: options).exit_code == 1
    expect finish(slow).exit_code == exit_code
    expect read_file(kept_file) == text + rejected
  })
}

test "a draft that can't be saved is printed" {
  with_files(twins, "", () => {
    (process, path) = start_editing(options: each("", "--rename"))
    write_file(path, "1 A = left\n")
    set_disk_fault(:full)
    result = finish(process)
    expect result.exit_code == 2 and result.stderr.contains("so here it is:\n1 A = left\n")
    set_disk_fault(:ok)
  })
}

test "after a crash or a disk failure, the old pins are whole and the new ones aren't lost" {
  with_files(twins, "3 = probe\n", () => {
    text = "1 A = left\n2 A = right\n"
    write_file("pins.draft", text)
    Exec.register("sh", Script {})  // This editor leaves the draft as it is.
    result = simulate(() => run_command("EDITOR=vi log pins"))

    is_saved = read_file("pins") == "3 = probe\n" + text
    expect is_saved or (read_file("pins") == "3 = probe\n" and read_file("pins.draft") == text)
    expect is_saved or result.exit_code != 0
    expect run_command("EDITOR=vi log pins") == CommandResult { stdout: text }
  })
}

test "after a crash or a disk failure, a rejected draft is whole and nothing is pinned" {
  with_files(twins, "3 = probe\n", () => {
    text = "1 A = left\n1 A = other\n"
    write_file("pins.draft", text)
    Exec.register("sh", Script {})
    result = simulate(() => run_command("EDITOR=vi log pins"))

    expect result.exit_code != 0 and result.stdout == "" and read_file("pins") == "3 = probe\n"
    expect read_file("pins.draft") == text or read_file("pins.draft") == text + "2 A = \n"
  })
}

test "twins get their names back after their hub is moved" {
  log = "plug 1-1 A\nplug 1-2 A\nunplug 1-1\nunplug 1-2\nplug 3-1 A\nplug 3-2 A\n"
  with_files(log, "# bench\n1-1 A = left\n1-2 A = right\n", () => {
    stdout = "3-1 A = left\n3-2 A = right\n"
    expect rename_from("3-2 A = right\n3-1 A = left\n", each("", "--now", "--no-edit"))
      == CommandResult { stdout, stderr: removed("1-1 A = left") + removed("1-2 A = right") }
    expect read_file("pins") == "# bench\n3-2 A = right\n3-1 A = left\n"
    expect run_command("log pins --no-edit").stdout
      == "1-1 A = port-1-1\n1-2 A = port-1-2\n" + stdout
  })
}

test "one rename swaps, removes, moves and changes names, and they last into another log" {
  log = "plug 1-1 A\nplug 1-2 A\nplug 1-3\nplug 1-4 B\nplug 1-5 NEW\nplug 1-6 C\nplug 1-7\n"
  pinned = "1-1 A = left\n1-2 A = right\n1-3 = probe\n* B = scope\n* OLD = dut\n* C = meter\n"
  with_files(log, pinned, () => {
    text = "1-1 A = right\n1-2 A = left\n1-3 =\n1-5 NEW = dut\n1-6 C = dmm\n1-7 = probe\n"
    stdout = "1-1 A = right\n1-2 A = left\n1-3 = port-1-3\n1-4 B = scope\n1-5 NEW = dut\n"
      + "1-6 C = dmm\n1-7 = probe\n"
    stderr = changed("1-1 A = left", "right")
      + changed("1-2 A = right", "left")
      + removed("1-3 = probe")
      + removed("* OLD = dut")
      + changed("* C = meter", "dmm")
    expect rename_from(text) == CommandResult { stdout, stderr }
    expect read_file("pins")
      == "1-1 A = right\n1-2 A = left\n* B = scope\n* C = dmm\n* NEW = dut\n1-7 = probe\n"

    write_file(
      "later",
      "plug 2-1 NEW\nplug 2-2 OLD\nplug 2-3 C\nplug 1-1 A\nplug 1-7\nplug 2-4 B\n",
    )
    expect run_command("later pins --now --no-edit") == CommandResult {
      stdout: "2-1 NEW = dut\n2-2 OLD = serial-OLD\n2-3 C = dmm\n1-1 A = right\n1-7 = probe\n"
        + "2-4 B = scope\n",
    }
  })
}

test "one mistake rejects the whole rename, and no draft is kept for a file" {
  pinned = "1-1 A = left\n1-2 A = right\n"
  (text, message) = each(
    (
      "1-3 B = dut\n1-1 A = right\n",
      "new:2: the name right is already pinned to 1-2 A, which names an attached board that has no line",
    ),
    (
      "# C has been unplugged\n1-1 A = top\n1-4 C = spare\n",
      "new:3: no attached board has just this port and serial",
    ),
  )
  with_files("plug 1-1 A\nplug 1-2 A\nplug 1-3 B\nplug 1-4 C\nunplug 1-4\n", pinned, () => {
    expect rename_from(text)
      == CommandResult { exit_code: 1, stderr: "stable-names: {message}\n" + not_renamed }
    expect read_file("pins") == pinned
    expect read_file("pins.rename") is none and read_file("pins.draft") is none
    expect run_command("log pins --now --no-edit")
      == CommandResult { stdout: pinned + "1-3 B = serial-B\n" }
  })
}

test "a rename stops if its file or the pin file can't be read" {
  with_files(twins, "oops\n", () => {
    expect run_command("log pins --rename-from new")
      == CommandResult { exit_code: 2, stderr: "stable-names: new: no such file or folder\n" }
    expect rename_from(blank_eeprom)
      == CommandResult { exit_code: 2, stderr: "stable-names: new: it isn't UTF-8 text\n" }
    expect rename_from("1 A = left") == CommandResult {
      exit_code: 1,
      stderr: "stable-names: pins:1: expected PORT [SERIAL] = NAME\n",
    }

    write_file("pins", blank_eeprom)
    expect rename_from("1 A = left")
      == CommandResult { exit_code: 2, stderr: "stable-names: pins: it isn't UTF-8 text\n" }
  })
}

test "a rename that changes nothing writes nothing" {
  with_files("plug 1 A\nplug 2\n", "* A=dut", () => {
    write_file("new", "1 A = dut\n2 =\n")
    set_disk_fault(:full, optional: true)  // Any write would fail.
    expect run_command("log pins --rename-from new")
      == CommandResult { stdout: "1 A = dut\n2 = port-2\n" }
    set_disk_fault(:ok)
  })
}

test "a missing pin file is created only by a rename that adds a pin" {
  with_files("plug 1 A\n", "", () => {
    remove_file("pins")
    stderr = "stable-names: pins doesn't exist, so no names are pinned yet\n"
    expect rename_from("1 A =") == CommandResult { stdout: "1 A = serial-A\n", stderr }
    expect read_file("pins") is none
    expect rename_from("1 A = dut") == CommandResult { stdout: "1 A = dut\n", stderr }
    expect read_file("pins") == "* A = dut\n"
  })
}

test "serials with =, # or spaces are pinned by a rename, and found again in another log" {
  with_files("plug 1-1 Rev B #7\nplug 1-2 QQ==\nplug 1-3\n", "", () => {
    remove_file("pins")
    text = "1-1 Rev B #7 = dut\n1-2 QQ== = scope\n1-3 = probe\n"
    stderr = "stable-names: pins doesn't exist, so no names are pinned yet\n"
    expect rename_from(text) == CommandResult { stdout: text, stderr }
    pinned = "* Rev B #7 = dut\n* QQ== = scope\n1-3 = probe\n"
    expect read_file("pins") == pinned

    write_file("later", "plug 2-1 QQ==\nplug 2-2 Rev B #7\nplug 2-3\nplug 1-3 Rev B #8\n")
    stdout = "2-1 QQ== = scope\n2-2 Rev B #7 = dut\n2-3 = port-2-3\n"
      + "1-3 Rev B #8 = serial-Rev%20B%20%238\n"
    expect run_command("later pins") == CommandResult { stdout }

    repeated = "stable-names: new:3: this line and line 1 are both for 1-3\n"
    expect rename_from("1-3 = meter\n1-2 QQ== = logic\n1-3 =\n")
      == CommandResult { exit_code: 1, stderr: repeated + not_renamed }
    expect read_file("pins") == pinned
  })
}

test "a rename is saved whole or not at all, whatever fails" {
  with_files(twins + "plug 3\n", "1 A = left\n# note\n2 A = right\n9 = probe\n", () => {
    write_file("new", "1 A = right\n2 A = left\n3 = probe\n")
    check_all_or_nothing("log pins --rename-from new")
  })
}

test "two renames at once act as if they took turns" {
  other = each("2 A = second\n", "2 A = first\n", "1 A =\n", "1 A = left\n")
  with_files(twins, "1 A = left\n", () => {
    write_file("new", "1 A = first\n")
    write_file("other", other)
    check_concurrent("log pins --rename-from new", "log pins --rename-from other")
  })
}

test "a pin that's gone is reported, even if the folder's sync then fails" {
  with_files("plug 1 A\nplug 2 B\n", "* OLD = dut\n* B = b\n* C = c\n", () => {
    write_file("new", "1 A = dut\n2 B = scope\n")
    set_disk_fault(:error_after(1))  // The new file is synced first.
    result = run_command("log pins --rename-from new")
    set_disk_fault(:ok)
    expect read_file("pins") == "* B = scope\n* C = c\n* A = dut\n"
    expect result == CommandResult {
      exit_code: 2,
      stderr: "stable-names: may have removed the pin * OLD = dut\n"
        + "stable-names: may have changed the pin * B = b to scope\n"
        + "stable-names: pins: the system reported an error\n",
    }
  })
}

test "--rename shows each attached board with its pinned name, and the spare pins as comments" {
  log = "plug 4 B\nplug 5 C\nunplug 5\nplug 3\nplug 1 A\n"
  with_files(log, "* C = spare\n* B = dut\n9 A = left\n", () => {
    (process, path) = start_editing(options: each("--rename", "--rename --now"))
    expect editor_text(path)
      == """
        # These pins name no attached board. If you write one's name below, that pin is removed.
        # * C = spare
        # 9 A = left
        #
        # These boards are attached. Write a name after each = to pin it, or to change its pin.
        # A blank removes the board's pin. A board whose line is deleted keeps its pin.
        #
        # PORT [SERIAL] = NAME

        """
        + "4 B = dut\n3 = \n1 A = \n"

    write_file(path, "4 B = scope\n3 =\n1 A = left\n")
    expect finish(process) == CommandResult {
      stdout: "4 B = scope\n3 = port-3\n1 A = left\n",
      stderr: changed("* B = dut", "scope") + removed("9 A = left"),
    }

    expect read_file("pins") == "* C = spare\n* B = scope\n1 A = left\n"
    expect read_file("pins.rename") is none
  })
}

test "--rename opens the editor once, with twins left blank or with no board at all" {
  log = each("", twins)
  with_files(log, "", () => {
    expect finish(start_renaming().0) == run_command("log pins --now --no-edit")
    expect Exec.calls.size == 1
  })
}

test "--rename stops if there's no editor, or if the editor fails" {
  with_files(twins, "1 A = left\n", () => {
    write_file("pins.rename", "1 A = top\n")
    stderr = "stable-names: set VISUAL or EDITOR to rename boards, or use --rename-from\n"
    expect run_command("log pins --rename") == CommandResult { exit_code: 1, stderr }
    expect run_editing("1 A = other\n", code: 1, options: "--rename")
      is CommandResult { exit_code: 1, stdout: "", .. }
    expect read_file("pins") == "1 A = left\n" and read_file("pins.rename") == "1 A = top\n"
  })
}

test "a rejected rename is kept, and reopened with the names of the boards that it leaves out" {
  with_files(twins + "plug 3\n", "1 A = left\n2 A = right\n", () => {
    text = "# mine\n1 A = top\n1 A ="
    stderr = "stable-names: pins.rename:3: this line and line 2 are both for 1 A\n" + rename_kept
    expect run_renaming(text) == CommandResult { exit_code: 1, stderr }
    expect read_file("pins") == "1 A = left\n2 A = right\n" and read_file("pins.rename") == text

    (process, path) = start_renaming()
    expect editor_text(path) == text + "\n2 A = right\n3 = \n"
    write_file(path, "1 A = top\n2 A = right\n3 = \n")
    stdout = "1 A = top\n2 A = right\n3 = port-3\n"
    expect finish(process) == CommandResult { stdout, stderr: changed("1 A = left", "top") }
    expect read_file("pins.rename") is none
  })
}

test "a rename is rejected if the pin file changed while the editor was open" {
  text = each("1 A = top\n", "1 A = left\n", "oops\n")
  later = each(none, some(copy "1 A = left\n#".bytes), some(blank_eeprom))
  with_files(twins, "1 A = left\n", () => {
    (process, path) = start_renaming()
    write_file(path, text)
    if later is some(bytes) { write_file("pins", bytes) } else { remove_file("pins") }
    expect finish(process) == CommandResult { exit_code: 1, stderr: pins_changed + rename_kept }
    expect read_file_bytes("pins") == later and read_file("pins.rename") == text
  })
}

// The same as run_renaming, for a run that may be held up, or never get as far as its editor.
fn try_renaming(text: Str) -> CommandResult {
  Exec.register("sh", Script { steps: [:sleep(1m)] })
  (result, _) = tasks.all(
    () => run_command("EDITOR=vi log pins --rename"),
    () => {
      _ = tasks.sleep(30s)
      if editor_file() is some(path) { write_file(path, text) }
    },
  )

  result
}

test "after a crash or a disk failure, a rename is either saved whole or still kept" {
  before = "1 A = left\n9 A = right\n"
  text = "1 A = right\n2 A = left\n"
  with_files(twins, before, () => {
    write_file("pins.rename", text)
    checked = text + "# checked\n"
    result = simulate(() => try_renaming(checked))

    is_saved = read_file("pins") == text
    is_kept = read_file("pins.rename") == text or read_file("pins.rename") == checked
    expect is_saved or (read_file("pins") == before and is_kept)
    expect is_saved or result.exit_code != 0
    expect run_renaming(checked + "# again\n").stdout == text
  })
}

test "whatever fails, a rename that isn't killed reports each pin that it removed or changed" {
  in_editor = each(true, false)
  before = "1 A = left\n2 A = right\n* OLD = dut\n9 = probe\n"
  text = "1 A = dut\n2 A =\n"
  with_files(twins, before, () => {
    write_file("new", text)
    result = simulate(() => {
      if in_editor { try_renaming(text) } else { run_command("log pins --rename-from new") }
    })

    after = read_file("pins") else panic("the pin file is gone")
    for pin in before.lines() {
      expect after.lines().has(pin) or result.stderr.contains(pin) or result.exit_code == 137
    }

    expect not result.stderr.contains("probe")
  })
}

test "a name that's typed anywhere on a rename's line is given, or else the text is kept" (
  name: Name,
  place: u8,
  gap: u8,
) {
  board = each("usb-1", "usb-1 Rev B")
  line = "{board} = "
  at = place % (line.size + 1)
  text = line[..at] + ["", " ", "\t"][gap % 3] + name + line[at..] + "\n"
  with_files("plug {board} {name}\nunplug usb-1\nplug {board}\n", "{board} = old\n", () => {
    result = run_renaming(text)
    if at >= line.size - 1 {
      stderr = if name == "old" { "" } else { changed("{board} = old", name) }
      expect result == CommandResult { stdout: "{line}{name}\n", stderr }
    } else {
      expect result.exit_code == 1 and result.stdout == ""
      expect read_file("pins") == "{board} = old\n" and read_file("pins.rename") == text
    }
  })
}

test "quitting the editor doesn't carry out a kept rename" {
  kept = each("1 A = old\n2 B =\n", "1 A = old")
  with_files("plug 1 A\nplug 2 B\n", "* A = new\n* B = b\n", () => {
    write_file("pins.rename", kept)
    expect finish(start_renaming().0) == CommandResult { exit_code: 1, stderr: left_unchanged }
    expect read_file("pins") == "* A = new\n* B = b\n" and read_file("pins.rename") == kept
  })
}

test "a comment is enough to carry out a kept rename, which reports the name that it replaces" {
  with_files("plug 1 A\nplug 2 B\n", "* A = new\n* B = b\n", () => {
    write_file("pins.rename", "1 A = old\n2 B =\n")
    expect run_renaming("1 A = old\n2 B =\n# checked\n") == CommandResult {
      stdout: "1 A = old\n2 B = serial-B\n",
      stderr: changed("* A = new", "old") + removed("* B = b"),
    }

    expect read_file("pins") == "* A = old\n" and read_file("pins.rename") is none
  })
}

test "a new rename that's left as it opened prints the names from the files as they are by then" {
  with_files("plug 1 A\n", "* A = old\n", () => {
    (process, _) = start_renaming()
    write_file("log", "plug 1 A\nunplug 1\nplug 2 A\n")
    write_file("pins", "* A = new\n")
    expect finish(process) == CommandResult { stdout: "2 A = new\n" }
    expect read_file("pins") == "* A = new\n" and read_file("pins.rename") is none
  })
}

test "a new rename that's left as it opened isn't kept, even if a file has gone bad" {
  (file, message) = each(
    ("log", "expected plug PORT [SERIAL], unplug PORT [SERIAL] or reboot"),
    ("pins", "expected PORT [SERIAL] = NAME"),
  )
  with_files(twins, "", () => {
    (process, _) = start_renaming()
    write_file(file, "oops\n")
    expect finish(process)
      == CommandResult { exit_code: 1, stderr: "stable-names: {file}:1: {message}\n" }
    expect read_file("pins.rename") is none
  })
}

test "a rename that's left as it opened says just once that the pin file is missing" {
  with_files("plug 1 A\n", "", () => {
    if each(true, false) { remove_file("pins") }
    (process, _) = start_renaming()
    if read_file("pins") is not none { remove_file("pins") }
    expect finish(process) == run_command("log pins --now --no-edit")
    expect read_file("pins") is none
  })
}

// The user saves `text`, and by the time that the editor closes, the log is `log` or is gone.
fn run_with_later_log(log: Str?, text: Str, options: Str) -> CommandResult {
  (process, path) = start_editing(options: options)
  write_file(path, text)
  if log is some(later) { write_file("log", later) } else { remove_file("log") }
  finish(process)
}

test "a rename is rejected and kept if its board has left the port meanwhile" {
  with_files(twins, left_and_right, () => {
    text = "1 A = left\n2 A = dut\n"
    stderr = "stable-names: pins.rename:2: no attached board has just this port and serial\n"
    expect run_with_later_log(twins + "unplug 2\nplug 3 A\n", text, "--rename")
      == CommandResult { exit_code: 1, stderr: stderr + rename_kept }
    expect read_file("pins") == left_and_right and read_file("pins.rename") == text
  })
}

test "a board may be pulled and put back during a rename" {
  with_files(twins, "", () => {
    expect run_with_later_log(twins + "unplug 1\nplug 1 A\n", left_and_right, "--rename")
      == CommandResult { stdout: "2 A = right\n1 A = left\n" }
  })
}

test "a twin that's moved during the edit is printed at its new port, and isn't asked about" {
  with_files(twins, "", () => {
    expect run_with_later_log(twins + "unplug 2\nplug 3 A\n", left_and_right, "--now")
      == CommandResult { stdout: "1 A = left\n3 A = port-3\n", stderr: unpinned("3 A") }
    expect read_file("pins") == left_and_right and Exec.calls.size == 1
  })
}

test "if the log is refused or unreadable when the editor closes, the text is just kept" {
  (options, kept) = each(("", "pins.draft"), ("--rename", "pins.rename"))
  (log, exit_code, message) = each(
    (some("unplug 3\n"), 1, "log:1: nothing is attached at 3: is a plug missing?"),
    (none, 2, "log: no such file or folder"),
  )
  with_files(twins, "", () => {
    result = run_with_later_log(log, left_and_right, options)
    expect result.exit_code == exit_code and result.stdout == ""
    expect result.stderr.contains(message) and result.stderr.contains("draft is kept in {kept}")
    expect read_file("pins") == "" and read_file(kept) == left_and_right and Exec.calls.size == 1
  })
}

test "a port whose serial is garbled gets one warning, before the edit or after it" {
  log = twins + "plug 3 \u{1}\n"
  later = log + "unplug 3\nplug 3 \u{2}\nplug 4 \u{1}\n"
  with_files(log, "", () => {
    expect run_with_later_log(later, left_and_right, each("--now", "--rename")) == CommandResult {
      stdout: left_and_right + "3 = port-3\n4 = port-4\n",
      stderr: garbled(3, "3") + garbled(6, "4"),
    }
  })
}

test "--short takes only a whole number from 1 to 99" {
  number = each("0", "100", "-1", "1.5", "1e1", "0x10", "six", "99999999999999999999", "")
  with_files("plug 1-1 A17\n", "", () => {
    result = run_command("log pins --short {number}")
    expect result.exit_code == 2 and result.stdout == ""
  })
}
