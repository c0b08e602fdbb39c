// Decides which name each device gets.
import ./devices { Device, Serial }
import ./replay { Replay }

// Decided once from the whole log, so that a name doesn't depend on how far the replay has got.
pub type Naming { pub readonly duplicated: Set<Serial> }

pub fn Naming.new(history: Replay) -> Naming { Naming { duplicated: history.duplicated } }

// Percent-encoding makes a name safe to use as a file's, and keeps different serials apart, which
// replacing odd characters wouldn't.
pub fn Naming.name_of(self, device: Device) -> Text {
  if device.serial is some(serial) and not @duplicated.has(serial) {
    "serial-{serial.percent_encode()}"
  } else {
    "port-{device.port.percent_encode()}"
  }
}
