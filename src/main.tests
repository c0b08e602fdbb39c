// These tests run the real main on a simulated machine.
import server/scenarios { CommandResult, run_command }

fn with_files(log: Str, pinned: Str, scene: fn()) {
  scenarios.run(main, autostart: false, files: [("log", log.bytes), ("pins", pinned.bytes)], scene)
}

test "each plug is printed with its name" with scenarios {
  with_files("plug 1-1 A\nplug 1-2\nunplug 1-1\n", "", () => {
    expect run_command("log pins") == CommandResult { stdout: "1-1 A = serial-A\n1-2 = port-1-2\n" }
  })
}

test "a mistake in the log is reported with its line" with scenarios {
  with_files("plug 1-1 A\nunplug 1-2\n", "", () => {
    stderr = "stable-names: log:2: nothing is attached at 1-2: is a plug missing?\n"
    expect run_command("log pins") == CommandResult { exit_code: 1, stderr }
  })
}

test "a missing log is reported" with scenarios {
  with_files("", "", () => {
    expect run_command("other pins")
      == CommandResult { exit_code: 2, stderr: "stable-names: other: no such file or folder\n" }
  })
}

test "a pinned name is printed" with scenarios {
  with_files("plug 1-1 A\n", "* A = dut\n", () => {
    expect run_command("log pins") == CommandResult { stdout: "1-1 A = dut\n" }
  })
}

test "a missing pin file has no pins" with scenarios {
  with_files("plug 1-1 A\n", "", () => {
    stderr = "stable-names: new doesn't exist, so no names are pinned yet\n"
    expect run_command("log new") == CommandResult { stdout: "1-1 A = serial-A\n", stderr }
  })
}

test "a mistake in the pin file is reported with its line" with scenarios {
  with_files("plug 1-1 A\n", "* A = dut\n* B = dut\n", () => {
    stderr = "stable-names: pins:2: the name dut is already pinned to * A\n"
    expect run_command("log pins") == CommandResult { exit_code: 1, stderr }
  })
}
