// These tests, and those in tests/, run the real main on a simulated machine. The ones here are
// about the command line.
import exec { Script }
import server/scenarios { run_command }

with scenarios

test "a wrong command line is refused" {
  arguments = each(
    "log",
    "log pins other",
    "log pins --edit",
    "log pins --rename --no-edit",
    "log pins --rename --rename-from pins",
    "log pins --rename-from",
  )
  with_files("plug 1-1 A\n", "", () => {
    result = run_command(arguments)
    expect result.exit_code == 2 and result.stdout == ""
  })
}

test "the message for --rename with --no-edit names both options" {
  with_files("plug 1-1 A\n", "", () => {
    result = run_command("log pins --rename --no-edit")
    expect result.exit_code == 2 and result.stdout == ""
    expect result.stderr.contains("--rename can't go with --no-edit")
  })
}

test "--short takes only a whole number from 1 to 99" {
  number = each("0", "100", "-1", "1.5", "1e1", "0x10", "six", "99999999999999999999", "")
  with_files("plug 1-1 A17\n", "", () => {
    result = run_command("log pins --short {number}")
    expect result.exit_code == 2 and result.stdout == ""
  })
}

pub fn with_files(log: [u8], pinned: Str, scene: fn()) {
  scenarios.run(main, autostart: false, files: [("log", log), ("pins", pinned.bytes)], () => {
    Exec.standard_input = Script {}  // The command closes this before it opens an editor.
    scene()
  })
}
