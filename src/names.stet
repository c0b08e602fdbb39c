// Decides which name each device gets.
import ./devices { Device, Serial }
import ./pins { Pins, Target }
import ./replay { Replay }

// Decided once from the whole log, so that a name doesn't depend on how far the replay has got.
pub type Naming {
  pub readonly pins: Pins,
  // The serials that belong to more than one board.
  pub readonly duplicated: Set<Serial>,
  // For each serial, a device in the log that's pinned by that serial and its port.
  pinned_at_port: Map<Serial, Device>,
}

pub fn Naming.new(history: Replay, pins: Pins) -> Naming {
  var duplicated = history.duplicated, pinned_at_port = Map<Serial, Device>()
  for device in history.plugs {
    if device.serial is some(serial) and pins.names.has(:at_port(device)) {
      // Two pins mean two boards, even if they were never attached together.
      if pinned_at_port.get(serial) is some(other) and other != device { duplicated.add(serial) }
      pinned_at_port[serial] = device
    }
  }

  Naming { pins, duplicated, pinned_at_port }
}

// What the device is known by. A board with a unique serial takes its port's pin along when it
// moves.
fn Naming.identity(self, device: Device) -> Target {
  serial = device.serial else return :at_port(device)
  if @duplicated.has(serial) { return :at_port(device) }
  if @pinned_at_port.get(serial) is some(pinned) { :at_port(pinned) } else { :any_port(serial) }
}

// Percent-encoding makes a name safe to use as a file's, and keeps different serials apart, which
// replacing odd characters wouldn't.
fn generated_name(target: Target) -> Text {
  match target {
    :any_port(serial) => "serial-{serial.percent_encode()}"
    :at_port(device) => "port-{device.port.percent_encode()}"
  }
}

pub fn Naming.name_of(self, device: Device) -> Text {
  target = @identity(device)
  if @pins.names.get(target) is some(pinned) { return pinned }

  name = generated_name(target)
  if @pins.owners.has(name) { "_{name}" } else { name }
}

// The devices that share a serial and have no pin, each once, with twins next to each other.
pub fn Naming.conflicts(self, plugs: [Device]) -> List<Device> {
  unpinned = plugs.filter(device => {
    device.serial is some(serial)
      and @duplicated.has(serial)
      and not @pins.names.has(:at_port(device))
  })

  Set.of(unpinned).keys().sorted_by(device => (device.serial else "", device.port[..]))
}
