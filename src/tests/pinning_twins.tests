// Naming twins in the editor, and which drafts are rejected.
import exec { Script }
import server/scenarios {
  CommandResult, read_file, read_file_bytes, run_command, start_command, write_file,
}
import ../pins { Name }
import ../main { with_files }
import ./expected { kept_message, stray, unpinned }
import ./harness { editor_rows, editor_text, finish, run_editing, start_editing, twins }

with scenarios

test "names from the editor are pinned, and used at once" {
  with_files(twins, "# bench\n", () => {
    named = CommandResult { stdout: "1 A = left\n2 A = right\n" }
    expect run_editing("1 A = left\n2 A = right\n") == named
    expect read_file("pins") == "# bench\n1 A = left\n2 A = right\n"
    expect read_file("pins.draft") is none

    // With nothing left to ask, the editor isn't opened again.
    expect run_command("EDITOR=vi log pins") == named
    expect Exec.calls.size == 1
  })
}

test "ports and serials with =, # or spaces are pinned, and found again by the next run" {
  (port, serial) = each(("a=b", "QQ=="), ("=", "= x"), ("usb#1", "#7 # 8"), ("**", "* Rev  B"))
  with_files("plug {port} {serial}\nplug 2 {serial}\n", "# no line ending", () => {
    (process, path) = start_editing()
    write_file(path, editor_text(path).replace("\n{port} {serial} = ", "\n{port} {serial} = left"))
    result = finish(process)
    expect result.stdout == "{port} {serial} = left\n2 {serial} = port-2\n"
    expect read_file("pins") == "# no line ending\n{port} {serial} = left\n"
    expect run_command("log pins --no-edit") == result
  })
}

test "a board that's left blank is named from its port, and asked about next time" {
  with_files(twins, "", () => {
    expect run_editing("1 A = left\n2 A =\n")
      == CommandResult { stdout: "1 A = left\n2 A = port-2\n", stderr: unpinned("2 A") }
    (process, path) = start_editing()
    expect editor_text(path).ends_with("NAME\n2 A = \n")
    expect finish(process).exit_code == 0
  })
}

test "with --now, the editor lists only attached twins, but a draft may pin one that's gone" {
  kept = each(none, some("# mine\n"))
  with_files(twins + "plug 3 A\nunplug 1\nunplug 3\n", "", () => {
    if kept is some(text) { write_file("pins.draft", text) }
    (process, path) = start_editing(options: "--now")
    expect editor_rows(path) == "2 A = \n"

    write_file(path, "1 A = left\n2 A = right\n3 A =\n")
    expect finish(process) == CommandResult { stdout: "2 A = right\n" }
    expect read_file("pins") == "1 A = left\n2 A = right\n"
  })
}

test "without an editor, twins are named from their ports" {
  with_files(twins, "", () => {
    stdout = "1 A = port-1\n2 A = port-2\n"
    stderr = unpinned("1 A") + unpinned("2 A")
    expect run_command("EDITOR=vi log pins --no-edit") == CommandResult { stdout, stderr }

    hint = "stable-names: set VISUAL or EDITOR to pin boards that share a serial\n"
    expect run_command("log pins") == CommandResult { stdout, stderr: hint + stderr }
  })
}

test "an editor that fails pins nothing, and what it saved is left" {
  with_files(twins, "", () => {
    message = "stable-names: the editor failed, so nothing was pinned"
    expect finish(start_editing(1).0) == CommandResult { exit_code: 1, stderr: "{message}\n" }

    (process, path) = start_editing(1)
    write_file(path, "1 A = left\n")
    result = finish(process)
    expect result.exit_code == 1 and result.stderr.starts_with("{message}; what you saved is in ")
    expect editor_text(path) == "1 A = left\n" and read_file("pins") == ""
  })
}

test "the editor draws on the terminal when the names go to a pipe" {
  with_files(twins, "", () => {
    Exec.register("sh", Script { steps: [:stdout("the editor's screen")] })
    process = start_command("EDITOR=vi log pins", has_piped_output: true, has_terminal: true)
    expect finish(process).stdout == "1 A = port-1\n2 A = port-2\n"
    expect process.terminal_output().contains("the editor's screen")
  })
}

test "two lines that pin one device are rejected, and the draft is kept for the next run" {
  with_files(twins, "3 = probe\n", () => {
    text = "1 A = left\n2 A = right\n1 A = other\n"
    stderr = "stable-names: pins.draft:3: this line and line 1 both pin 1 A\n" + kept_message
    expect run_editing(text) == CommandResult { exit_code: 1, stderr }
    expect read_file("pins") == "3 = probe\n" and read_file("pins.draft") == text

    // It outlasts a run with no editor, and an editor that fails.
    expect run_command("log pins").exit_code == 0
    expect finish(start_editing(1).0).exit_code == 1

    (process, path) = start_editing()
    expect editor_text(path) == text
    write_file(path, "1 A = left\n2 A = right\n")
    expect finish(process) == CommandResult { stdout: "1 A = left\n2 A = right\n" }
    expect read_file("pins.draft") is none
  })
}

test "names on the wrong side of the = are rejected, and the draft is kept until they're moved" {
  with_files("plug 1-1 A\nplug 1-2 A\n", "", () => {
    text = "1-1 A left =\n1-2 A right =\n"
    rejected = CommandResult { exit_code: 1, stderr: stray(1) + stray(2) + kept_message }
    expect run_editing(text) == rejected
    expect read_file("pins") == "" and read_file("pins.draft") == text

    // Saving it again unchanged doesn't get it through.
    added = "1-1 A = \n1-2 A = \n"
    expect finish(start_editing().0) == rejected
    expect read_file("pins") == "" and read_file("pins.draft") == text + added

    moved = "1-1 A = left\n1-2 A = right\n"
    expect run_editing(moved + added) == CommandResult { stdout: moved }
    expect read_file("pins") == moved and read_file("pins.draft") is none
  })
}

test "a name that's typed anywhere on a board's line is pinned, or else the draft is kept" (
  name: Name,
  place: u8,
  gap: u8,
  is_spaced: Bool,
) {
  serial = each("A", "Rev B", "Q= =")
  line = "usb-1 {serial} = "
  at = place % (line.size + 1)
  typed = ["", " ", "\t"][gap % 3] + name + if is_spaced { " " } else { "" }
  text = line[..at] + typed + line[at..] + "\n"
  with_files("plug usb-1 {serial}\nplug usb-2 {serial}\n", "", () => {
    result = run_editing(text)
    if at > (line.find_last('=') else panic("the line has no =")) {
      expect result.exit_code == 0 and read_file("pins") == "{line}{name}\n"
    } else {
      expect result == CommandResult { exit_code: 1, stderr: stray(1) + kept_message }
      expect read_file("pins") == "" and read_file("pins.draft") == text
    }
  })
}

test "a blank line that's left over in a kept draft is rejected if its board isn't in the log" {
  with_files(twins, "", () => {
    kept = "1 A = left\n2 A = right\n3 A =\n"
    write_file("pins.draft", kept)
    expect finish(start_editing().0)
      == CommandResult { exit_code: 1, stderr: stray(3) + kept_message }
    expect read_file("pins") == "" and read_file("pins.draft") == kept
  })
}

test "a blank line passes for any board in the log, even one that's pinned or unplugged" {
  with_files(twins + "plug 3 Rev B\nplug 4\nunplug 4\n", "1 A = left\n", () => {
    write_file("pins.draft", "1 A =\n2 A = right\n3  Rev B=\n4 =\n")
    stdout = "1 A = left\n2 A = right\n3 Rev B = serial-Rev%20B\n4 = port-4\n"
    expect finish(start_editing().0) == CommandResult { stdout }
    expect read_file("pins.draft") is none
  })
}

test "a pin file that was damaged during the edit is left alone, and the draft is kept" {
  with_files(twins, "", () => {
    (process, path) = start_editing()
    write_file(path, "1 A = left\n")
    write_file("pins", "oops\n")
    stderr = "stable-names: pins:1: expected PORT [SERIAL] = NAME\n" + kept_message
    expect finish(process) == CommandResult { exit_code: 1, stderr }
    expect read_file("pins") == "oops\n" and read_file("pins.draft") == "1 A = left\n"
  })
}

test "a pin file that's no longer UTF-8 is left alone, and the draft is kept" {
  with_files(twins, "", () => {
    (process, path) = start_editing()
    write_file(path, "1 A = left\n")
    damaged: List<u8> = ['#', 0xe9, '\n']
    write_file("pins", damaged)
    result = finish(process)
    expect result.exit_code == 2 and result.stdout == ""
    expect result.stderr.starts_with("stable-names: your draft is kept in pins.draft\n")
    expect read_file_bytes("pins") == damaged and read_file("pins.draft") == "1 A = left\n"
  })
}
