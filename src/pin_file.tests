import ./lines { Mistake }

test "a pin names a port, a serial at a port, or a serial anywhere" {
  found = read("# bench\n1 = probe\n2 QQ==  =left\n* Rev B = dut.7\n")
  expect found.names.size == 3
  expect found.names.get(:at_port(Device { port: "1", serial: none })) == "probe"
  expect found.names.get(:at_port(Device { port: "2", serial: "QQ==" })) == "left"
  expect found.names.get(:any_port("Rev B")) == "dut.7"
}

test "a line that isn't a pin is refused" {
  line = each("1 A", "1 A =", "= x", "* = x", "1 = two words", "1 = _x", "1 = ../x", "1 = -x")
  expect read("\n{line}") fails Mistake { line_number: 2, .. }
}

test "a CR with text on both sides is a mistake, even where a space would do" {
  line = each("1\rA = x", "1 A \r = x", "1 A =\rx", "#\r#", " # note \r 1 A = x")
  expect read("\r2 = y\r \r\n# note\r\r\n{line}\n") fails Mistake { line_number: 3, .. }
}

test "a device can't have two pins, and nor can a name" {
  (line, message) = each(
    ("1  A = y", "1 A is already pinned as x"),
    ("* B = x", "the name x is already pinned to 1 A"),
  )
  expect read("1 A = x\n{line}") fails mistake and mistake == Mistake { line_number: 2, message }
}

test "any pin that's written reads back" (target: Target, name: Name) {
  expect read("{target} = {name}").names == Map.of_pairs([(target, name)])
}

fn rewritten(file: Str, wanted: Str) -> Text { rewrite(file, read(file), read(wanted)) }

test "a rewritten pin keeps its place, its spacing and its line ending" {
  expect rewritten("# x = x\r\n\tx  x=x \r\n\n* Q= = y", "* Q= = x\nx x = longer")
    == "# x = x\r\n\tx  x=longer \r\n\n* Q= = x"
}

test "a pin that's gone takes just its own line, and new pins go at the end in order" {
  expect rewritten("1 = a\n# 1 = a\n 2 = b\r\n3=c", "5 = a\n3 = c\n* A = b")
    == "# 1 = a\n3=c\n5 = a\n* A = b\n"
  expect rewritten("1 = a\n2 = b", "1 = a") == "1 = a\n"
}

test "a byte order mark stays at the start of a rewritten file" {
  expect rewritten("\u{feff}1 = a\n", "1 = b") == "\u{feff}1 = b\n"
  expect rewritten("\u{feff}1 = a\n", "2 = a") == "\u{feff}2 = a\n"
}

test "a file that's rewritten with its own pins is unchanged" {
  file = each("", "\u{feff}", "\n\n", "# note", "1=a\r", "\u{feff} 1 = a\u{c}\r\n* A = b")
  expect rewritten(file, file) == file
}

test "a rewritten file reads back as the wanted pins" (pairs: List<(Target, Name?, Name?)>) {
  var saved = Pins.new(), wanted = Pins.new()
  for (target, before, after) in pairs {
    if before is some(name) {
      saved.add(target, name) catch _ {}
    }

    if after is some(name) {
      wanted.add(target, name) catch _ {}
    }
  }

  file = saved.names.map((target, name) => "{target}={name}").join(each("\n", " \r\n# note\n"))
  expect read(rewrite(file, saved, wanted)).names == wanted.names
}
