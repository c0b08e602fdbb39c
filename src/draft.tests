const twins: List<Device> = [Device { port: "1", serial: "A" }, Device { port: "2", serial: "A" }]

// Why the draft is rejected, with a line for each mistake.
fn rejection(text: Str, file: Str = "") -> Text {
  _ = merge(file, text, twins, twins) catch Rejected(rejected) {
    return rejected.mistakes
      .map(each_one => "{each_one.line_number}: {each_one.message}")
      .join("\n")
  }

  "accepted"
}

test "a new draft has a line with a blank name for each device" {
  expect lines.entries(new(twins), :pins).map(line => line.text.utf8_lossy()) == ["1 A =", "2 A ="]
}

test "a kept draft is resumed as it was, with lines for new conflicts" {
  expect resume("# mine\n1 A = bad name", twins) == "# mine\n1 A = bad name\n2 A = \n"
  expect resume("2 A = x\n1 A =\n2 A = y", twins) == "2 A = x\n1 A =\n2 A = y"
  expect resume("1 A left\n2 A =\n", twins) == "1 A left\n2 A =\n1 A = \n"
}

test "a draft that's unchanged or emptied pins nothing" {
  expect merge("3 = probe", each(new(twins), ""), twins, twins) == "3 = probe"
}

test "the names that were filled in go after the old pins" {
  expect merge("# bench\n3=probe", "1 A =\n2  A=right \r\n", twins, twins)
    == "# bench\n3=probe\n2 A = right\n"
}

test "two lines that pin one device are rejected, even if they agree" {
  name = each("left", "other")
  file = each("", "1 A = left")
  expect rejection("1 A = left\n2 A = right\n1\tA={name}", file)
    == "3: this line and line 1 both pin 1 A"
}

test "a blank line for a device doesn't count as a second pin" {
  expect merge("", "1 A =\n1 A = left", twins, twins) == "1 A = left\n"
}

test "a line with no name has to be for a board in the log" {
  line = each("1 A left =", "1 A\tleft =", "1 A = left =", "3 A =", "1 =", "* A =", "* =", "=")
  expect rejection("2 A = right\n{line}")
    == "2: no board in the log has just this port and serial: "
      + "the name goes after the =, or the line may be deleted"
}

test "a line with no name that has a CR inside is reported for the CR" {
  expect rejection(each("1 A =\r2 A =", "# note\r2 A ="))
    == "1: there's a carriage return inside this line, but lines must end with LF or CR LF"
}

test "a name can't be used twice" {
  expect rejection("1 A = x\n2 A = x") == "2: the name x is already pinned to 1 A"
  expect rejection("1 A = x", "* B = x") == "1: the name x is already pinned to * B"
}

test "a pin that's already saved is neither changed nor repeated" {
  expect rejection("1 A = y", "1 A = x") == "1: 1 A is already pinned as x"
  expect merge("1 A = x\n", "1 A = x", twins, twins) == "1 A = x\n"
}

test "only the boards in conflict can be pinned" {
  target = each("3 A", "1 B", "1", "* A")
  expect rejection("{target} = x") == "1: {target} isn't one of the boards that need a name"
}

test "each line that can't be read is reported" {
  expect rejection("1 A left\n2 A right")
    == "1: expected PORT [SERIAL] = NAME\n2: expected PORT [SERIAL] = NAME"
}

test "a merged file reads back as the old pins and the new one" (device: Device, name: Name) {
  before = each("", "* old = old.name", "\u{feff}", "# note\r")
  var expected = pin_file.read(before)
  expected.add(:at_port(device), name) catch _ { return }
  merged = merge(before, new([device]).trim() + name, [device], [device])
  expect pin_file.read(merged).names == expected.names
}
