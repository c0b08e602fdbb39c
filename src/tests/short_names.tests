// The names that --short generates.
import server/scenarios { CommandResult, read_file, run_command }
import ../main { with_files }
import ./expected { removed, unpinned, used_whole }
import ./harness { rename_from }

with scenarios

const probe = "066DFF555654725187123456"

const other_probe = "0670FF484957847167071621"

test "--short names a board from the end of its serial, and prints the whole serial" {
  log = "plug 1-1 {probe}\nplug 1-2 {other_probe}\nunplug 1-1\nplug 2-4 {probe}\nplug 1-1 A17\n"
    + "plug 1-3 FT1234\n"
  with_files(log, "", () => {
    stdout = "1-1 {probe} = serial-123456\n1-2 {other_probe} = serial-071621\n"
      + "2-4 {probe} = serial-123456\n1-1 A17 = serial-A17\n1-3 FT1234 = serial-FT1234\n"
    expect run_command("log pins --short 6") == CommandResult { stdout }
    expect run_command("log pins --short 99") == run_command("log pins")
  })
}

test "--short leaves pinned names, names from ports and messages alone" {
  third = "0669FF3932504E3043204417"
  log = "plug 1-1.4.2\nplug 1-2.1 {probe}\nplug 1-2.2 {probe}\nplug 1-3 {other_probe}\n"
    + "plug 1-4 {third}\n"
  with_files(log, "* {other_probe} = serial-console\n", () => {
    stdout = "1-1.4.2 = port-1-1.4.2\n1-2.1 {probe} = port-1-2.1\n1-2.2 {probe} = port-1-2.2\n"
      + "1-3 {other_probe} = serial-console\n1-4 {third} = serial-417\n"
    expect run_command("log pins --short 3 --no-edit")
      == CommandResult { stdout, stderr: unpinned("1-2.1 {probe}") + unpinned("1-2.2 {probe}") }
  })
}

test "--short cuts a serial before it's percent-encoded" {
  with_files("plug 1-1 lab/\u{e9}/07\nplug 1-2 Rev B 012\nplug 1-3 \u{e9}/9\n", "", () => {
    stdout = "1-1 lab/\u{e9}/07 = serial-%C3%A9%2F07\n1-2 Rev B 012 = serial-%20012\n"
      + "1-3 \u{e9}/9 = serial-%C3%A9%2F9\n"
    expect run_command("log pins --short 4") == CommandResult { stdout }
  })
}

test "a short name gives way to a pin that has it, but not to one that has the long name" {
  pinned = "3-1 = serial-3456\n3-2 = serial-{other_probe}\n"
  with_files("plug 1-1 {probe}\nplug 1-2 {other_probe}\n", pinned, () => {
    expect run_command("log pins --short 4")
      == CommandResult { stdout: "1-1 {probe} = _serial-3456\n1-2 {other_probe} = serial-1621\n" }
  })
}

test "--short applies to the names that are printed after a rename, and isn't saved" {
  log = "plug 1-3 0669FF3932504E3043204417\nreboot\nplug 1-1 {probe}\nplug 1-2 {other_probe}\n"
  with_files(log, "* {probe} = dut\n", () => {
    dut = "1-2 {other_probe} = dut\n"
    expect rename_from("1-1 {probe} =\n{dut}", "--short 5") == CommandResult {
      stdout: "1-1 {probe} = serial-23456\n{dut}",
      stderr: removed("* {probe} = dut"),
    }

    expect read_file("pins") == "* {other_probe} = dut\n"
    expect run_command("log pins --now")
      == CommandResult { stdout: "1-1 {probe} = serial-{probe}\n{dut}" }
    expect run_command("log pins --now --short 1")
      == CommandResult { stdout: "1-1 {probe} = serial-6\n{dut}" }
  })
}

test "attached boards whose serials end alike keep their long names, even with --now" {
  with_files("plug 1 A17\nplug 2 B17\nplug 3 C18\nunplug 1\n", "", () => {
    stdout = "2 B17 = serial-B17\n3 C18 = serial-18\n"
    stderr = used_whole("A17") + used_whole("B17")
    expect run_command("log pins --short 2")
      == CommandResult { stdout: "1 A17 = serial-A17\n{stdout}", stderr }
    expect run_command("log pins --short 2 --now") == CommandResult { stdout, stderr }
  })
}

test "a board that never meets its like has a short name, though others with that ending don't" {
  log = "plug 1-1 FT0042\nplug 1-2 XJ0042\nplug 1-3 FT0043\nreboot\n"
    + "plug 2-1 QQ0042\nunplug 2-1\nplug 2-2 XJ0042\n"
  with_files(log, "", () => {
    stdout = "1-1 FT0042 = serial-FT0042\n1-2 XJ0042 = serial-XJ0042\n1-3 FT0043 = serial-0043\n"
      + "2-1 QQ0042 = serial-0042\n2-2 XJ0042 = serial-XJ0042\n"
    expect run_command("log pins --short 4")
      == CommandResult { stdout, stderr: used_whole("FT0042") + used_whole("XJ0042") }
  })
}

test "a rename can end a clash of short names, or start one" {
  with_files("plug 1 A17\nplug 2 B17\n", "", () => {
    expect rename_from("1 A17 = dut\n", "--short 2")
      == CommandResult { stdout: "1 A17 = dut\n2 B17 = serial-17\n" }
    expect rename_from("1 A17 =\n", "--short 2") == CommandResult {
      stdout: "1 A17 = serial-A17\n2 B17 = serial-B17\n",
      stderr: removed("* A17 = dut") + used_whole("A17") + used_whole("B17"),
    }
  })
}
