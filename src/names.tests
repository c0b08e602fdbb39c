import ./event_log
import ./pin_file

// The name at each plug of the log.
fn names(log: Str, pinned: Str = "") -> Text {
  history = event_log.read(log).history
  naming = Naming.new(history, pin_file.read(pinned))
  history.plugs.map(device => naming.name_of(device)).join(" ")
}

test "a unique serial keeps its name on any port" {
  expect names("plug 1 A\nunplug 1\nplug 2 A\nreboot\nplug 3 A") == "serial-A serial-A serial-A"
}

test "a device with no serial is named from its port" {
  expect names("plug 1-1\nplug 1-2.4") == "port-1-1 port-1-2.4"
}

test "a duplicated serial is named from its port, even before and after its twin is there" {
  expect names("plug 3 A\nunplug 3\nplug 1 A\nplug 2 A\nreboot\nplug 4 A")
    == "port-3 port-1 port-2 port-4"
}

test "odd serials and ports get distinct names that are safe as file names" {
  expect names("plug 1 a/b\nplug 2 a b\nplug 3 a%2Fb\nplug usb:4")
    == "serial-a%2Fb serial-a%20b serial-a%252Fb port-usb%3A4"
}

test "each kind of pin wins over a generated name" {
  log = "plug 1\nplug 2 A\nplug 3 B\nplug 4 B"
  expect names(log, "1 = probe\n* A = dut\n3 B = left") == "probe dut left port-4"
}

test "a port's pin isn't given to another board on that port" {
  expect names("plug 1 A\nplug 2\nplug 3 C", "1 = probe\n2 B = left\n3 B = right")
    == "serial-A port-2 serial-C"
}

test "a generated name gives way to a pin that has the same name" {
  expect names("plug 1 A\nplug 2 B\nplug 3", "* B = serial-A\n9 = port-3")
    == "_serial-A serial-A _port-3"
}

test "twins don't share a pin for any port" {
  expect names("plug 1 A\nplug 2 A", "* A = dut") == "port-1 port-2"
}

test "a unique serial that's pinned at one port has that name at every port" {
  expect names("plug 3 A\nunplug 3\nplug 1 A", "* A = dut\n1 A = left\n2 A = right") == "left left"
}

test "pinned twins that take turns keep their own names" {
  expect names("plug 1 A\nunplug 1\nplug 2 A\nunplug 2\nplug 3 A", "1 A = left\n2 A = right")
    == "left right port-3"
}

test "the conflicts are the unpinned twins, each once, in order of serial and port" {
  history = event_log.read(
    "plug 4 B\nplug 2 A\nplug 3 B\nplug 1 A\nplug 5 A\nplug 6 C\nplug 7\nplug 8\nreboot\nplug 1 A"
  ).history
  conflicts = Naming.new(history, pin_file.read("5 A = x")).conflicts(history.plugs)
  expect conflicts.map(device => "{device}") == ["1 A", "2 A", "3 B", "4 B"]
}
