// What --rename-from does to the pins, and what it reports.
import server/scenarios {
  CommandResult, read_file, remove_file, run_command, set_disk_fault, write_file,
}
import ../main { with_files }
import ./expected { changed, not_renamed, removed }
import ./harness { blank_eeprom, rename_from, twins }

with scenarios

test "twins get their names back after their hub is moved" {
  log = "plug 1-1 A\nplug 1-2 A\nunplug 1-1\nunplug 1-2\nplug 3-1 A\nplug 3-2 A\n"
  with_files(log, "# bench\n1-1 A = left\n1-2 A = right\n", () => {
    stdout = "3-1 A = left\n3-2 A = right\n"
    expect rename_from("3-2 A = right\n3-1 A = left\n", each("", "--now", "--no-edit"))
      == CommandResult { stdout, stderr: removed("1-1 A = left") + removed("1-2 A = right") }
    expect read_file("pins") == "# bench\n3-2 A = right\n3-1 A = left\n"
    expect run_command("log pins --no-edit").stdout
      == "1-1 A = port-1-1\n1-2 A = port-1-2\n" + stdout
  })
}

test "one rename swaps, removes, moves and changes names, and they last into another log" {
  log = "plug 1-1 A\nplug 1-2 A\nplug 1-3\nplug 1-4 B\nplug 1-5 NEW\nplug 1-6 C\nplug 1-7\n"
  pinned = "1-1 A = left\n1-2 A = right\n1-3 = probe\n* B = scope\n* OLD = dut\n* C = meter\n"
  with_files(log, pinned, () => {
    text = "1-1 A = right\n1-2 A = left\n1-3 =\n1-5 NEW = dut\n1-6 C = dmm\n1-7 = probe\n"
    stdout = "1-1 A = right\n1-2 A = left\n1-3 = port-1-3\n1-4 B = scope\n1-5 NEW = dut\n"
      + "1-6 C = dmm\n1-7 = probe\n"
    stderr = changed("1-1 A = left", "right")
      + changed("1-2 A = right", "left")
      + removed("1-3 = probe")
      + removed("* OLD = dut")
      + changed("* C = meter", "dmm")
    expect rename_from(text) == CommandResult { stdout, stderr }
    expect read_file("pins")
      == "1-1 A = right\n1-2 A = left\n* B = scope\n* C = dmm\n* NEW = dut\n1-7 = probe\n"

    write_file(
      "later",
      "plug 2-1 NEW\nplug 2-2 OLD\nplug 2-3 C\nplug 1-1 A\nplug 1-7\nplug 2-4 B\n",
    )
    expect run_command("later pins --now --no-edit") == CommandResult {
      stdout: "2-1 NEW = dut\n2-2 OLD = serial-OLD\n2-3 C = dmm\n1-1 A = right\n1-7 = probe\n"
        + "2-4 B = scope\n",
    }
  })
}

test "serials with =, # or spaces are pinned by a rename, and found again in another log" {
  with_files("plug 1-1 Rev B #7\nplug 1-2 QQ==\nplug 1-3\n", "", () => {
    remove_file("pins")
    text = "1-1 Rev B #7 = dut\n1-2 QQ== = scope\n1-3 = probe\n"
    stderr = "stable-names: pins doesn't exist, so no names are pinned yet\n"
    expect rename_from(text) == CommandResult { stdout: text, stderr }
    pinned = "* Rev B #7 = dut\n* QQ== = scope\n1-3 = probe\n"
    expect read_file("pins") == pinned

    write_file("later", "plug 2-1 QQ==\nplug 2-2 Rev B #7\nplug 2-3\nplug 1-3 Rev B #8\n")
    stdout = "2-1 QQ== = scope\n2-2 Rev B #7 = dut\n2-3 = port-2-3\n"
      + "1-3 Rev B #8 = serial-Rev%20B%20%238\n"
    expect run_command("later pins") == CommandResult { stdout }

    repeated = "stable-names: new:3: this line and line 1 are both for 1-3\n"
    expect rename_from("1-3 = meter\n1-2 QQ== = logic\n1-3 =\n")
      == CommandResult { exit_code: 1, stderr: repeated + not_renamed }
    expect read_file("pins") == pinned
  })
}

test "one mistake rejects the whole rename, and no text is kept for a file" {
  pinned = "1-1 A = left\n1-2 A = right\n"
  (text, message) = each(
    (
      "1-3 B = dut\n1-1 A = right\n",
      "new:2: the name right is already pinned to 1-2 A, which names an attached board that has no line",
    ),
    (
      "# C has been unplugged\n1-1 A = top\n1-4 C = spare\n",
      "new:3: no attached board has just this port and serial",
    ),
  )
  with_files("plug 1-1 A\nplug 1-2 A\nplug 1-3 B\nplug 1-4 C\nunplug 1-4\n", pinned, () => {
    expect rename_from(text)
      == CommandResult { exit_code: 1, stderr: "stable-names: {message}\n" + not_renamed }
    expect read_file("pins") == pinned
    expect read_file("pins.rename") is none and read_file("pins.draft") is none
    expect run_command("log pins --now --no-edit")
      == CommandResult { stdout: pinned + "1-3 B = serial-B\n" }
  })
}

test "a rename stops if its file or the pin file can't be read" {
  with_files(twins, "oops\n", () => {
    expect run_command("log pins --rename-from new")
      == CommandResult { exit_code: 2, stderr: "stable-names: new: no such file or folder\n" }
    expect rename_from(blank_eeprom)
      == CommandResult { exit_code: 2, stderr: "stable-names: new: it isn't UTF-8 text\n" }
    expect rename_from("1 A = left") == CommandResult {
      exit_code: 1,
      stderr: "stable-names: pins:1: expected PORT [SERIAL] = NAME\n",
    }

    write_file("pins", blank_eeprom)
    expect rename_from("1 A = left")
      == CommandResult { exit_code: 2, stderr: "stable-names: pins: it isn't UTF-8 text\n" }
  })
}

test "a rename that changes nothing writes nothing" {
  with_files("plug 1 A\nplug 2\n", "* A=dut", () => {
    write_file("new", "1 A = dut\n2 =\n")
    set_disk_fault(:full, optional: true)  // Any write would fail.
    expect run_command("log pins --rename-from new")
      == CommandResult { stdout: "1 A = dut\n2 = port-2\n" }
    set_disk_fault(:ok)
  })
}

test "a missing pin file is created only by a rename that adds a pin" {
  with_files("plug 1 A\n", "", () => {
    remove_file("pins")
    stderr = "stable-names: pins doesn't exist, so no names are pinned yet\n"
    expect rename_from("1 A =") == CommandResult { stdout: "1 A = serial-A\n", stderr }
    expect read_file("pins") is none
    expect rename_from("1 A = dut") == CommandResult { stdout: "1 A = dut\n", stderr }
    expect read_file("pins") == "* A = dut\n"
  })
}
