import ./lines { Mistake }

fn duplicated(log: Str) -> Text { read(log).history.duplicated.keys().join(" ") }

test "a serial is duplicated only if it's at two ports at once" {
  expect duplicated("plug 1 A\nplug 2 A\nunplug 1\nunplug 2") == "A"
  expect duplicated("plug 1 A\nunplug 1 A\nplug 2 A") == ""
  expect duplicated("plug 1 A\nunplug 1\nplug 1 B\nplug 2 A") == ""
  expect duplicated("plug 1\nplug 2") == ""
}

test "cables may be shuffled during a reboot" {
  expect duplicated("plug 1 A\nplug 2 B\nreboot\nplug 1 B\nplug 2 A") == ""
}

test "a board stays until its unplug, a reboot or the end of the log" {
  history = read("plug 1 A\nplug 2\nunplug 2\nplug 2 B\nreboot\nplug 1 A\nplug 3").history
  expect List.filled_by(5, plug => history.end_of_stay(plug)) == [3, 2, 3, 5, 5]
}

test "a line that isn't an event is refused" {
  line = each("add 1", "plug", "unplug", "plug * A", "reboot 1", "plug 1\u{7} A")
  expect read("# bench\n{line}") fails Mistake { line_number: 2, .. }
}

test "a garbled serial counts as none, and each port's first such plug is noted" {
  log = read("plug 1 A\nunplug 1 A\u{7}\nplug 2\nplug 1 A\u{7}\nreboot\nplug 1 A\tB")
  expect log.history.plugs.map(device => "{device}") == ["1 A", "2", "1", "1"]
  expect log.garbled.size == 1 and log.garbled.get("1") == 4
}

test "an event that contradicts the earlier ones is refused" {
  (line, message) = each(
    ("plug 1 A", "1 A is still attached: is an unplug or a reboot missing?"),
    ("unplug 2", "nothing is attached at 2: is a plug missing?"),
    ("unplug 1 B", "the serial doesn't match the attached device, 1 A"),
  )
  expect read("plug 1 A\n{line}") fails mistake and mistake == Mistake { line_number: 2, message }
}
