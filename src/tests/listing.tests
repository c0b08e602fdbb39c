// Which boards are printed, with and without --now, and the warnings for pins that aren't used.
import server/scenarios { CommandResult, run_command }
import ../main { with_files }
import ./expected { garbled, unpinned, unused }
import ./harness { run_editing, twins }

with scenarios

test "each plug is printed with its name" {
  with_files("plug 1-1 A\nplug 1-2\nunplug 1-1\n", "", () => {
    expect run_command("log pins") == CommandResult { stdout: "1-1 A = serial-A\n1-2 = port-1-2\n" }
  })
}

test "a pinned name is printed" {
  with_files("plug 1-1 A\n", "* A = dut\n", () => {
    expect run_command("log pins") == CommandResult { stdout: "1-1 A = dut\n" }
  })
}

test "a port's pin wins over a * pin, and any pin wins over a generated name" {
  log = "plug 1-3 A\nunplug 1-3 A\nplug 1-1 A\nplug 1-2\nplug 1-4 B\n"
  with_files(log, "* A = dut\n1-1 A = left\n* B = port-1-2\n", () => {
    stdout = "1-3 A = left\n1-1 A = left\n1-2 = _port-1-2\n1-4 B = port-1-2\n"
    expect run_command("log pins") == CommandResult { stdout }
  })
}

test "pinned twins that take turns keep their names, and one at a third port gets the warning" {
  pinned = "1-1 A = left\n1-2 A = right\n"
  with_files("plug 1-1 A\nunplug 1-1\nplug 1-2 A\nreboot\nplug 1-3 A\n", pinned, () => {
    expect run_command("log pins --no-edit")
      == CommandResult { stdout: pinned + "1-3 A = port-1-3\n", stderr: unpinned("1-3 A") }
  })
}

test "pins at other ports are reported when their serial gets a generated name" {
  with_files("plug 1-3 A\n", "1-1 A = left\n1-2 A = right\n", () => {
    stderr = unused("1-1 A = left") + unused("1-2 A = right")
    expect run_command("log pins --no-edit")
      == CommandResult { stdout: "1-3 A = serial-A\n", stderr }
  })
}

test "a * pin is reported when twins are named from their ports" {
  with_files("plug 1-1 A\nplug 1-2 A\n", "* A = dut\n", () => {
    stderr = unpinned("1-1 A") + unpinned("1-2 A") + unused("* A = dut")
    expect run_command("log pins --no-edit")
      == CommandResult { stdout: "1-1 A = port-1-1\n1-2 A = port-1-2\n", stderr }
  })
}

test "a pin that's used, or that's for another serial or for none, isn't reported" {
  pinned = "1-1 A = left\n1-2 A = right\n* C = spare\n" + each("", "2-1 = probe\n")
  with_files("plug 1-1 A\nplug 1-3 A\nplug 2-1 B\n", pinned, () => {
    stdout = "1-1 A = left\n1-3 A = port-1-3\n2-1 B = serial-B\n"
    stderr = unpinned("1-3 A") + unused("1-2 A = right")
    expect run_command("log pins --no-edit") == CommandResult { stdout, stderr }
  })
}

test "an unused pin is reported only if a board still has a generated name after the edit" {
  with_files(twins, "* A = dut\n", () => {
    stderr = unpinned("2 A") + unused("* A = dut")
    expect run_editing("1 A = left\n")
      == CommandResult { stdout: "1 A = left\n2 A = port-2\n", stderr }
    expect run_editing("2 A = right\n") == CommandResult { stdout: "1 A = left\n2 A = right\n" }
  })
}

test "--now prints the boards that are still attached, in the order of their last plugs" {
  log = "plug 2-1 C\nplug 1-1 A\nplug 1-2 A\nreboot\nplug 1-4 B\nplug 1-2 A\nplug 1-3\nplug 1-5 D\n"
    + "unplug 1-4\nunplug 1-5\nplug 1-1 B\n"
  with_files(log, "* B = dut\n", () => {
    stdout = "1-2 A = port-1-2\n1-3 = port-1-3\n1-1 B = dut\n"
    expect run_command("log pins --now --no-edit")
      == CommandResult { stdout, stderr: unpinned("1-2 A") }
  })
}

test "with --now, twins that are gone don't open the editor, but the other warnings stay" {
  with_files(twins + "plug 3 \u{1}\nreboot\n", "* A = dut\n", () => {
    stderr = garbled(3, "3") + unused("* A = dut")
    expect run_command("EDITOR=vi log pins --now") == CommandResult { stderr }
    expect Exec.calls.is_empty()
  })
}
