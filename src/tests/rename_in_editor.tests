// What --rename shows, when it keeps the text, and what a text that's left as it opened does.
import server/scenarios {
  CommandResult, read_file, read_file_bytes, remove_file, run_command, write_file,
}
import ../pins { Name }
import ../main { with_files }
import ./expected { changed, left_unchanged, pins_changed, removed, rename_kept }
import ./harness {
  blank_eeprom, editor_text, finish, run_editing, run_renaming, start_editing, start_renaming,
  twins,
}

with scenarios

test "--rename shows each attached board with its pinned name, and the spare pins as comments" {
  log = "plug 4 B\nplug 5 C\nunplug 5\nplug 3\nplug 1 A\n"
  with_files(log, "* C = spare\n* B = dut\n9 A = left\n", () => {
    (process, path) = start_editing(options: each("--rename", "--rename --now"))
    expect editor_text(path)
      == """
        # These pins name no attached board. If you write one's name below, that pin is removed.
        # * C = spare
        # 9 A = left
        #
        # These boards are attached. Write a name after each = to pin it, or to change its pin.
        # A blank removes the board's pin. A board whose line is deleted keeps its pin.
        #
        # PORT [SERIAL] = NAME

        """
        + "4 B = dut\n3 = \n1 A = \n"

    write_file(path, "4 B = scope\n3 =\n1 A = left\n")
    expect finish(process) == CommandResult {
      stdout: "4 B = scope\n3 = port-3\n1 A = left\n",
      stderr: changed("* B = dut", "scope") + removed("9 A = left"),
    }

    expect read_file("pins") == "* C = spare\n* B = scope\n1 A = left\n"
    expect read_file("pins.rename") is none
  })
}

test "--rename opens the editor once, with twins left blank or with no board at all" {
  log = each("", twins)
  with_files(log, "", () => {
    expect finish(start_renaming().0) == run_command("log pins --now --no-edit")
    expect Exec.calls.size == 1
  })
}

test "--rename stops if there's no editor, or if the editor fails" {
  with_files(twins, "1 A = left\n", () => {
    write_file("pins.rename", "1 A = top\n")
    stderr = "stable-names: set VISUAL or EDITOR to rename boards, or use --rename-from\n"
    expect run_command("log pins --rename") == CommandResult { exit_code: 1, stderr }
    expect run_editing("1 A = other\n", code: 1, options: "--rename")
      is CommandResult { exit_code: 1, stdout: "", .. }
    expect read_file("pins") == "1 A = left\n" and read_file("pins.rename") == "1 A = top\n"
  })
}

test "a rejected rename is kept, and reopened with the names of the boards that it leaves out" {
  with_files(twins + "plug 3\n", "1 A = left\n2 A = right\n", () => {
    text = "# mine\n1 A = top\n1 A ="
    stderr = "stable-names: pins.rename:3: this line and line 2 are both for 1 A\n" + rename_kept
    expect run_renaming(text) == CommandResult { exit_code: 1, stderr }
    expect read_file("pins") == "1 A = left\n2 A = right\n" and read_file("pins.rename") == text

    (process, path) = start_renaming()
    expect editor_text(path) == text + "\n2 A = right\n3 = \n"
    write_file(path, "1 A = top\n2 A = right\n3 = \n")
    stdout = "1 A = top\n2 A = right\n3 = port-3\n"
    expect finish(process) == CommandResult { stdout, stderr: changed("1 A = left", "top") }
    expect read_file("pins.rename") is none
  })
}

test "a rename is rejected if the pin file changed while the editor was open" {
  text = each("1 A = top\n", "1 A = left\n", "oops\n")
  later = each(none, some(copy "1 A = left\n#".bytes), some(blank_eeprom))
  with_files(twins, "1 A = left\n", () => {
    (process, path) = start_renaming()
    write_file(path, text)
    if later is some(bytes) { write_file("pins", bytes) } else { remove_file("pins") }
    expect finish(process) == CommandResult { exit_code: 1, stderr: pins_changed + rename_kept }
    expect read_file_bytes("pins") == later and read_file("pins.rename") == text
  })
}

test "a name that's typed anywhere on a rename's line is given, or else the text is kept" (
  name: Name,
  place: u8,
  gap: u8,
) {
  board = each("usb-1", "usb-1 Rev B")
  line = "{board} = "
  at = place % (line.size + 1)
  text = line[..at] + ["", " ", "\t"][gap % 3] + name + line[at..] + "\n"
  with_files("plug {board} {name}\nunplug usb-1\nplug {board}\n", "{board} = old\n", () => {
    result = run_renaming(text)
    if at >= line.size - 1 {
      stderr = if name == "old" { "" } else { changed("{board} = old", name) }
      expect result == CommandResult { stdout: "{line}{name}\n", stderr }
    } else {
      expect result.exit_code == 1 and result.stdout == ""
      expect read_file("pins") == "{board} = old\n" and read_file("pins.rename") == text
    }
  })
}

test "quitting the editor doesn't carry out a kept rename" {
  kept = each("1 A = old\n2 B =\n", "1 A = old")
  with_files("plug 1 A\nplug 2 B\n", "* A = new\n* B = b\n", () => {
    write_file("pins.rename", kept)
    expect finish(start_renaming().0) == CommandResult { exit_code: 1, stderr: left_unchanged }
    expect read_file("pins") == "* A = new\n* B = b\n" and read_file("pins.rename") == kept
  })
}

test "a comment is enough to carry out a kept rename, which reports the name that it replaces" {
  with_files("plug 1 A\nplug 2 B\n", "* A = new\n* B = b\n", () => {
    write_file("pins.rename", "1 A = old\n2 B =\n")
    expect run_renaming("1 A = old\n2 B =\n# checked\n") == CommandResult {
      stdout: "1 A = old\n2 B = serial-B\n",
      stderr: changed("* A = new", "old") + removed("* B = b"),
    }

    expect read_file("pins") == "* A = old\n" and read_file("pins.rename") is none
  })
}

test "a new rename that's left as it opened prints the names from the files as they are by then" {
  with_files("plug 1 A\n", "* A = old\n", () => {
    (process, _) = start_renaming()
    write_file("log", "plug 1 A\nunplug 1\nplug 2 A\n")
    write_file("pins", "* A = new\n")
    expect finish(process) == CommandResult { stdout: "2 A = new\n" }
    expect read_file("pins") == "* A = new\n" and read_file("pins.rename") is none
  })
}

test "a new rename that's left as it opened isn't kept, even if a file has gone bad" {
  (file, message) = each(
    ("log", "expected plug PORT [SERIAL], unplug PORT [SERIAL] or reboot"),
    ("pins", "expected PORT [SERIAL] = NAME"),
  )
  with_files(twins, "", () => {
    (process, _) = start_renaming()
    write_file(file, "oops\n")
    expect finish(process)
      == CommandResult { exit_code: 1, stderr: "stable-names: {file}:1: {message}\n" }
    expect read_file("pins.rename") is none
  })
}

test "a rename that's left as it opened says just once that the pin file is missing" {
  with_files("plug 1 A\n", "", () => {
    if each(true, false) { remove_file("pins") }
    (process, _) = start_renaming()
    if read_file("pins") is not none { remove_file("pins") }
    expect finish(process) == run_command("log pins --now --no-edit")
    expect read_file("pins") is none
  })
}
