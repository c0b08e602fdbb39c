import ./event_log

// The name at each plug of the log.
fn names(log: Str) -> Text {
  history = event_log.read(log)
  naming = Naming.new(history)
  history.plugs.map(device => naming.name_of(device)).join(" ")
}

test "a unique serial keeps its name on any port" {
  expect names("plug 1 A\nunplug 1\nplug 2 A\nreboot\nplug 3 A") == "serial-A serial-A serial-A"
}

test "a device with no serial is named from its port" {
  expect names("plug 1-1\nplug 1-2.4") == "port-1-1 port-1-2.4"
}

test "a duplicated serial is named from its port, even before and after its twin is there" {
  expect names("plug 3 A\nunplug 3\nplug 1 A\nplug 2 A\nreboot\nplug 4 A")
    == "port-3 port-1 port-2 port-4"
}

test "odd serials and ports get distinct names that are safe as file names" {
  expect names("plug 1 a/b\nplug 2 a b\nplug 3 a%2Fb\nplug usb:4")
    == "serial-a%2Fb serial-a%20b serial-a%252Fb port-usb%3A4"
}
