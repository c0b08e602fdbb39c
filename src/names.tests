import ./event_log
import ./pin_file

// The name at each plug of the log.
fn names(log: Str, pinned: Str = "", short: Length? = none) -> Text {
  history = event_log.read(log).history
  naming = Naming.new(history, pin_file.read(pinned), short)
  history.plugs.map(device => naming.name_of(device)).join(" ")
}

test "a unique serial keeps its name on any port" {
  expect names("plug 1 A\nunplug 1\nplug 2 A\nreboot\nplug 3 A") == "serial-A serial-A serial-A"
}

test "a device with no serial is named from its port" {
  expect names("plug 1-1\nplug 1-2.4") == "port-1-1 port-1-2.4"
}

test "a duplicated serial is named from its port, even before and after its twin is there" {
  expect names("plug 3 A\nunplug 3\nplug 1 A\nplug 2 A\nreboot\nplug 4 A")
    == "port-3 port-1 port-2 port-4"
}

test "odd serials and ports get distinct names that are safe as file names" {
  expect names("plug 1 a/b\nplug 2 a b\nplug 3 a%2Fb\nplug usb:4")
    == "serial-a%2Fb serial-a%20b serial-a%252Fb port-usb%3A4"
}

test "each kind of pin wins over a generated name" {
  log = "plug 1\nplug 2 A\nplug 3 B\nplug 4 B"
  expect names(log, "1 = probe\n* A = dut\n3 B = left") == "probe dut left port-4"
}

test "a port's pin isn't given to another board on that port" {
  expect names("plug 1 A\nplug 2\nplug 3 C", "1 = probe\n2 B = left\n3 B = right")
    == "serial-A port-2 serial-C"
}

test "a generated name gives way to a pin that has the same name" {
  expect names("plug 1 A\nplug 2 B\nplug 3", "* B = serial-A\n9 = port-3")
    == "_serial-A serial-A _port-3"
}

test "twins don't share a pin for any port" {
  expect names("plug 1 A\nplug 2 A", "* A = dut") == "port-1 port-2"
}

test "a unique serial that's pinned at one port has that name at every port" {
  expect names("plug 3 A\nunplug 3\nplug 1 A", "* A = dut\n1 A = left\n2 A = right") == "left left"
}

test "pinned twins that take turns keep their own names" {
  expect names("plug 1 A\nunplug 1\nplug 2 A\nunplug 2\nplug 3 A", "1 A = left\n2 A = right")
    == "left right port-3"
}

test "the conflicts are the unpinned twins, each once, in order of serial and port" {
  history = event_log.read(
    "plug 4 B\nplug 2 A\nplug 3 B\nplug 1 A\nplug 5 A\nplug 6 C\nplug 7\nplug 8\nreboot\nplug 1 A"
  ).history
  conflicts = Naming.new(history, pin_file.read("5 A = x")).conflicts(history.plugs)
  expect conflicts.map(device => "{device}") == ["1 A", "2 A", "3 B", "4 B"]
}

test "a short name has the serial's last characters, and not its last bytes" {
  expect names("plug 1 ABCD\nplug 2 XYZ\nplug 3 Q", short: 3) == "serial-BCD serial-XYZ serial-Q"
  expect names("plug 1 a\u{1f50c}/\u{e9}\nplug 2 Rev 07", short: 3)
    == "serial-%F0%9F%94%8C%2F%C3%A9 serial-%2007"
  expect names("plug 1 e\u{301}", short: 1) == "serial-%CC%81"
}

test "boards that would share a short name keep their whole serials, for the whole log" {
  log = "plug 1 A17\nunplug 1\nplug 2 A17\nplug 3 B17\nplug 4 C18\nreboot\nplug 1 B17"
  expect names(log, short: 2) == "serial-A17 serial-A17 serial-B17 serial-18 serial-B17"
  expect names("plug 1 A17\nplug 2 17", short: 2) == "serial-A17 serial-17"
}

test "boards that only take turns may have the same short name" {
  gone = each("unplug 1", "reboot")
  expect names("plug 1 A17\n{gone}\nplug 2 B17", short: 2) == "serial-17 serial-17"
  expect names("plug 1 A17\nplug 2 B17\nreboot\nplug 3 C17", short: 2)
    == "serial-A17 serial-B17 serial-17"
}

test "a clash is found with a board that has outstayed others" {
  expect names("plug 1 A17\nplug 2 B17\nunplug {each(1, 2)}\nplug 3 C17", short: 2)
    == "serial-A17 serial-B17 serial-C17"
}

test "a board that's named by a pin or from its port clashes with no short name" {
  expect names("plug 1 A17\nplug 2 B17", each("* A17 = dut", "1 A17 = dut"), 2) == "dut serial-17"
  expect names("plug 1 A17\nplug 2 A17\nplug 3 B17", short: 2) == "port-1 port-2 serial-17"
}

test "a serial that's kept whole gives way only to a pin that has its whole name" {
  log = "plug 1 A17\nplug 2 B17"
  expect names(log, "8 = serial-17\n9 = serial-B17", 2) == "serial-A17 _serial-B17"
}
