// Replays a log's events, to find which devices it has and which serials are duplicated.
import ./devices { Device, Port, Serial }

pub type Event = plug(Device) | unplug(Device) | reboot

// An event that can't follow the earlier ones. The log has lost a line, and a guess at which one
// could make one board look like two.
pub type Contradiction = port_taken(Device) | port_empty(Port) | other_device(Device)

pub type Replay {
  pub readonly plugs: List<Device> = [],
  pub readonly attached: Map<Port, Device> = Map(),
  // The serials that have been attached at two ports at once.
  pub readonly duplicated: Set<Serial> = Set(),
  // Where each serial was last plugged in, so that finding a twin takes no search.
  last_port: Map<Serial, Port> = Map(),
}

pub fn Replay.new() -> Replay { Replay {} }

pub fn Replay.apply(edit self, event: Event) {
  match event {
    :plug(device) => @plug(device)
    :unplug(device) => @unplug(device)
    :reboot => @attached = Map()
  }
}

fn Replay.plug(edit self, device: Device) {
  if @attached.get(device.port) is some(present) { fail Contradiction.port_taken(present) }

  if device.serial is some(serial) {
    if @last_port.get(serial) is some(port) and @attached.get(port)?.serial == serial {
      @duplicated.add(serial)
    }

    @last_port[serial] = device.port
  }

  @attached[device.port] = device
  @plugs.push(device)
}

// An unplug may leave out the serial, since a board that's gone can't be asked for it.
fn Replay.unplug(edit self, device: Device) {
  present = @attached.get(device.port) else fail Contradiction.port_empty(device.port)
  if device.serial is not none and device != present { fail Contradiction.other_device(present) }
  _ = @attached.swap_remove(device.port)
}

pub fn Contradiction.message(self) -> Text {
  match self {
    :port_taken(present) => "{present} is still attached: is an unplug or a reboot missing?"
    :port_empty(port) => "nothing is attached at {port}: is a plug missing?"
    :other_device(present) => "the serial doesn't match the attached device, {present}"
  }
}
