import ./event_log

// The pin file after the rename, or why it's rejected, with a line for each mistake.
fn outcome(log: Str, file: Str, text: Str) -> Text {
  history = event_log.read(log).history
  apply(file, pin_file.read(file), history, text) catch Rejected(rejected) {
    rejected.mistakes.map(mistake => "{mistake.line_number}: {mistake.message}").join("\n")
  }
}

const twins = "plug 1 A\nplug 2 A\n"
const moved = "plug 1 A\nunplug 1\nplug 3 A\n"

test "names can be swapped, and each pin keeps its place" {
  expect outcome(twins, "1 A = left\n# note\n2 A = right\n", "2 A = left\n1 A = right")
    == "1 A = right\n# note\n2 A = left\n"
}

test "a new name goes into the pin that names the board, even one at a port that it has left" {
  expect outcome(moved, "* A = dut\n", "3 A = new") == "* A = new\n"
  expect outcome(moved, "* A = dut\n1 A = left\n", "3 A = new") == "* A = dut\n1 A = new\n"
}

test "a blank removes the board's own pin, and no other" {
  expect outcome(moved, "* A = dut\n1 A = left\n", "3 A =") == "* A = dut\n"
  expect outcome(twins, "* A = dut\n", "1 A =\n2 A =") == "* A = dut\n"
}

test "a board that has no line, or the name that it had, keeps its pin" {
  expect outcome(twins, "1 A=left\n2 A=right", each("", "2 A = right")) == "1 A=left\n2 A=right"
}

test "a new pin is for any port only if its serial is unique, and no pin had it" {
  log = twins + "plug 3\nplug 4 B\nplug 5 C\nplug 6 D\n"
  text = "6 D = d\n5 C = c\n4 B = b\n3 = probe\n1 A = left"
  expect outcome(log, "8 C = spare\n9 D = d\n", text)
    == "8 C = spare\n6 D = d\n5 C = c\n* B = b\n3 = probe\n1 A = left\n"
}

test "a name is taken from a pin that names no attached board" {
  expect outcome(twins, "* A = dut\n", "2 A = dut") == "2 A = dut\n"
  expect outcome(moved, "* A = dut\n1 A = left\n", "3 A = dut") == "1 A = dut\n"
  expect outcome("plug 1 B\nunplug 1\nplug 1\n", "* B = dut\n", "1 = dut") == "1 = dut\n"
}

test "a line has to be for an attached board, with just that port and serial" {
  target = each("1 A", "3", "3 B", "* A", "3 A left")
  message = "2: no attached board has just this port and serial"
  expect outcome(moved, "", "\n{target} = x") == message
  expect outcome(moved, "", "\n{target} =")
    == message + ": the name goes after the =, or the line may be deleted"
}

test "two lines for one board are rejected, even if one is blank or they agree" {
  expect outcome(twins, "", "1 A = {each("", "x")}\n1  A={each("", "x", "y")}")
    == "2: this line and line 1 are both for 1 A"
}

test "a name can't be on two lines, or be one that a board with no line keeps" {
  expect outcome(twins, each("", "2 A = x"), "1 A = x\n2 A = x")
    == "2: this line and line 1 both have the name x"
  expect outcome(moved + "plug 4\n", "1 A = x", "4 = x")
    == "1: the name x is already pinned to 1 A, which names an attached board that has no line"
}

test "each line that can't be read is reported" {
  expect outcome(twins, "", "1 A left\n2 A = _x")
    == "1: expected PORT [SERIAL] = NAME\n"
      + "2: a name is a letter or a digit, and then letters, digits or - . _ ~ %"
}
