import ./devices { Device }
import ./lines { Mistake }

test "a pin names a port, a serial at a port, or a serial anywhere" {
  found = read("# bench\n1 = probe\n2 QQ==  =left\n* Rev B = dut.7\n")
  expect found.names.size == 3
  expect found.names.get(:at_port(Device { port: "1", serial: none })) == "probe"
  expect found.names.get(:at_port(Device { port: "2", serial: "QQ==" })) == "left"
  expect found.names.get(:any_port("Rev B")) == "dut.7"
}

test "a line that isn't a pin is refused" {
  line = each("1 A", "1 A =", "= x", "* = x", "1 = two words", "1 = _x", "1 = ../x", "1 = -x")
  expect read("\n{line}") fails Mistake { line_number: 2, .. }
}

test "a device can't have two pins, and nor can a name" {
  (line, message) = each(
    ("1  A = y", "1 A is already pinned as x"),
    ("* B = x", "the name x is already pinned to 1 A"),
  )
  expect read("1 A = x\n{line}") fails mistake and mistake == Mistake { line_number: 2, message }
}

test "any pin that's written reads back" (target: Target, name: Name) {
  expect read("{target} = {name}").names == Map.of_pairs([(target, name)])
}
