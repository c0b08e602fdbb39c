// These tests run the real main on a simulated machine.
import server/scenarios { CommandResult, run_command }

fn with_log(log: Str, scene: fn()) {
  scenarios.run(main, autostart: false, files: [("log", log.bytes)], scene)
}

test "each plug is printed with its name" with scenarios {
  with_log("plug 1-1 A\nplug 1-2\nunplug 1-1\n", () => {
    expect run_command("log") == CommandResult { stdout: "1-1 A = serial-A\n1-2 = port-1-2\n" }
  })
}

test "a mistake in the log is reported with its line" with scenarios {
  with_log("plug 1-1 A\nunplug 1-2\n", () => {
    stderr = "stable-names: log:2: nothing is attached at 1-2: is a plug missing?\n"
    expect run_command("log") == CommandResult { exit_code: 1, stderr }
  })
}

test "a missing log is reported" with scenarios {
  with_log("", () => {
    expect run_command("other")
      == CommandResult { exit_code: 2, stderr: "stable-names: other: no such file or folder\n" }
  })
}
