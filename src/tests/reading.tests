// Reading the log and the pin file: missing files, mistakes and garbled serials.
import server/scenarios { CommandResult, run_command, write_file }
import ../main { with_files }
import ./expected { garbled }
import ./harness { blank_eeprom }

with scenarios

test "a missing log is reported" {
  with_files("", "", () => {
    expect run_command("other pins")
      == CommandResult { exit_code: 2, stderr: "stable-names: other: no such file or folder\n" }
  })
}

test "a mistake in the log is reported with its line" {
  with_files("plug 1-1 A\nunplug 1-2\n", "", () => {
    stderr = "stable-names: log:2: nothing is attached at 1-2: is a plug missing?\n"
    expect run_command("log pins") == CommandResult { exit_code: 1, stderr }
  })
}

test "comments and blank lines count toward a mistake's line number" {
  with_files("# bench\nplug 1-1 A\n\nplug 1-1 B\n", "", () => {
    stderr = "stable-names: log:4: 1-1 A is still attached: is an unplug or a reboot missing?\n"
    expect run_command("log pins") == CommandResult { exit_code: 1, stderr }
  })
}

test "an unplug's serial affects no name, if the board that it removes had none" {
  log = "plug 1-1 A17\nplug 1-2\nunplug 1-2 A17\nplug 1-3\n"
  with_files(log, "* A17 = dut\n1-2 = probe\n", () => {
    expect run_command("log pins --now")
      == CommandResult { stdout: "1-1 A17 = dut\n1-3 = port-1-3\n" }
  })
}

test "an unplug is still refused if its serial and the board's are readable, and differ" {
  with_files("plug 1-2 A1\u{1}\nunplug 1-2 A17\nplug 1-2 A17\nunplug 1-2 A18\n", "", () => {
    stderr = "stable-names: log:4: the serial doesn't match the attached device, 1-2 A17\n"
    expect run_command("log pins") == CommandResult { exit_code: 1, stderr }
  })
}

test "a missing pin file has no pins" {
  with_files("plug 1-1 A\n", "", () => {
    stderr = "stable-names: new doesn't exist, so no names are pinned yet\n"
    expect run_command("log new") == CommandResult { stdout: "1-1 A = serial-A\n", stderr }
  })
}

test "a mistake in the pin file is reported with its line" {
  with_files("plug 1-1 A\n", "* A = dut\n* B = dut\n", () => {
    stderr = "stable-names: pins:2: the name dut is already pinned to * A\n"
    expect run_command("log pins") == CommandResult { exit_code: 1, stderr }
  })
}

test "a board with a garbled serial is named from its port, and the others keep their names" {
  serial = each(blank_eeprom, copy "B\u{1}C".bytes)
  with_files(concat(["plug 1-1 A17\nplug 1-2 ", serial, "\n"]), "", () => {
    stdout = "1-1 A17 = serial-A17\n1-2 = port-1-2\n"
    expect run_command("log pins --no-edit") == CommandResult { stdout, stderr: garbled(2, "1-2") }
  })
}

test "a garbled serial takes its port's pin, and in an unplug it matches any board" {
  log = "plug 1-2 \u{1}\u{2}\nunplug 1-2 \u{1}\u{3}\nplug 1-3 \u{1}\u{2}\n"
    + "plug 1-2 B\nunplug 1-2 B\u{1}\n"
  with_files(log, "1-2 = probe\n", () => {
    stdout = "1-2 = probe\n1-3 = port-1-3\n1-2 B = serial-B\n"
    stderr = garbled(1, "1-2") + garbled(3, "1-3")
    expect run_command("log pins --no-edit") == CommandResult { stdout, stderr }
  })
}

test "an unplug with any serial removes a board whose serial was garbled" {
  with_files("plug 1-1 B\nplug 1-2 A1\u{1}\nunplug 1-2 A17\nplug 1-2 A17\n", "", () => {
    stdout = "1-1 B = serial-B\n1-2 = port-1-2\n1-2 A17 = serial-A17\n"
    expect run_command("log pins") == CommandResult { stdout, stderr: garbled(2, "1-2") }
  })
}

test "boards with garbled serials are never twins" {
  with_files("plug 1-1 A17\nplug 1-2 A17\u{7f}\nplug 1-3 A17\u{7f}\n", "* A17 = dut\n", () => {
    stdout = "1-1 A17 = dut\n1-2 = port-1-2\n1-3 = port-1-3\n"
    stderr = garbled(2, "1-2") + garbled(3, "1-3")
    expect run_command("log pins") == CommandResult { stdout, stderr }
  })
}

test "a serial that's only unusual isn't garbled" {
  with_files("\u{feff}plug 1 \t\u{e9}\u{fffd}\t\u{c}\r\n", "", () => {
    stdout = "1 \u{e9}\u{fffd} = serial-%C3%A9%EF%BF%BD\n"
    expect run_command("log pins") == CommandResult { stdout }
  })
}

test "bad bytes outside a serial are a mistake, which is reported with its line" {
  bad = each(blank_eeprom, copy "\u{1}".bytes)
  no_port = "expected a port path, such as 1-1.4"
  no_event = "expected plug PORT [SERIAL], unplug PORT [SERIAL] or reboot"
  (before, after, message) = each(
    ("plug 1", "-2 B", no_port),
    ("unplug 1-1", "", no_port),
    ("plug", " 1-2 B", no_event),
    ("reboot ", "", no_event),
    ("", "# note", no_event),
  )
  with_files(concat(["plug 1-1 A17\n", before, bad, after, "\n"]), "", () => {
    expect run_command("log pins --no-edit")
      == CommandResult { exit_code: 1, stderr: "stable-names: log:2: {message}\n" }
  })
}

test "the pin file can't have a garbled serial, or any bytes that aren't UTF-8" {
  with_files("plug 1-2 B\u{1}C\n", "1-2 B\u{1}C = probe\n", () => {
    stderr = garbled(1, "1-2") + "stable-names: pins:1: a serial can't have control characters\n"
    expect run_command("log pins --no-edit") == CommandResult { exit_code: 1, stderr }

    write_file("pins", concat([each("1-2 ", "# "), blank_eeprom, " = probe\n"]))
    expect run_command("log pins --no-edit") == CommandResult {
      exit_code: 2,
      stderr: garbled(1, "1-2") + "stable-names: pins: it isn't UTF-8 text\n",
    }
  })
}
