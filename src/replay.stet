// Replays a log's events, to find which devices it has and which serials are duplicated.
import ./devices { Device, Port, Serial }

pub type Event = plug(Device) | unplug(Device) | reboot

// An event that can't follow the earlier ones. The log has lost a line, and a guess at which one
// could make one board look like two.
pub type Contradiction = port_taken(Device) | port_empty(Port) | other_device(Device)

// A plug is known by its position in `plugs`.
pub type Replay {
  pub readonly plugs: List<Device> = [],
  // For each plug, how many plugs there had been when its board left, or none if it's still there.
  departures: List<Int?> = [],
  // The plug whose board is at each port.
  pub readonly attached: Map<Port, Int> = Map(),
  // The serials that have been attached at two ports at once.
  pub readonly duplicated: Set<Serial> = Set(),
  // Where each serial was last plugged in, so that finding a twin takes no search.
  last_port: Map<Serial, Port> = Map(),
  // What was attached after each plug. No other event brings two devices together.
  pub readonly moments: ProofOnly<List<Map<Port, Int>>> = proof_only([]),
  // The events that have been applied, in order.
  pub readonly events: ProofOnly<List<Event>> = proof_only([]),
}
  claim @departures.size == @plugs.size and @moments.size == @plugs.size
  claim are_told_apart(@attached, @plugs, @duplicated)
  claim every port, plug in @attached {
    if @plugs[plug].serial is some(serial) {
      @duplicated.has(serial) or @last_port.get(serial) == port
    }
  }
  claim every moment in @moments { are_told_apart(moment, @plugs, @duplicated) }
  claim every plug, departure in @departures {
    (departure is none) == (@attached.get(@plugs[plug].port) == plug)
      and if departure is some(end) { plug < end <= @plugs.size }
  }
  // A board is attached from its plug to the end of its stay, and at no other moment.
  claim every at, moment in @moments {
    every plug, device in @plugs {
      (moment.get(device.port) == plug) == (plug <= at < (@departures[plug] else @plugs.size))
    }
  }

// Any two of these devices differ in their ports, and in their serials unless those are duplicated.
pub spec fn are_told_apart(
  attached: Map<Port, Int>,
  plugs: [Device],
  duplicated: Set<Serial>,
) -> Bool {
  (every port, plug in attached { 0 <= plug < plugs.size and plugs[plug].port == port })
    and every port, a in attached {
      every other_port, b in attached {
        if port != other_port and plugs[a].serial is some(serial) and plugs[b].serial == serial {
          duplicated.has(serial)
        }
      }
    }
}

pub fn Replay.new() -> Replay {
  claim result.events.size == 0 and result.plugs.size == 0 and result.moments.size == 0
  claim result.attached.size == 0 and result.duplicated.size == 0

  Replay {}
}

fn Replay.board_at(self, port: Port) -> read Device? { @plugs[try @attached.get(port)] }

// The first plug after this one's board has left, or the number of plugs if there's no such plug.
pub fn Replay.end_of_stay(self, plug: Int) -> Int { @departures[plug] else @plugs.size }

pub fn Replay.apply(edit self, event: Event) {
  // An event is refused only if it contradicts what's attached. A missing serial contradicts none.
  claim succeeds == match event {
    :plug(device) => not (old @attached).has(device.port)
    :unplug(device) => (old self).board_at(device.port) is some(present)
      and (device.serial is none or present.serial is none or device == present)
    :reboot => true
  }

  claim @events == if succeeds { old @events + [event] } else { old @events }
  claim if succeeds {
    every port: Port {
      @board_at(port) == match event {
        :plug(device) if device.port == port => some(device)
        :unplug(device) if device.port == port => none
        :reboot => none
        else => (old self).board_at(port)
      }
    }
  }

  claim if succeeds and event is :plug(device) {
    @plugs == old @plugs + [device] and identical(@moments, old @moments + [@attached])
  } else {
    @plugs == old @plugs and identical(@moments, old @moments)
  }

  // A serial becomes duplicated just when it's plugged in while it's attached, and stays so.
  claim if succeeds {
    every serial: Serial {
      @duplicated.has(serial)
        == ((old @duplicated).has(serial)
          or (event is :plug(device)
            and device.serial == serial
            and any _, other in old @attached { @plugs[other].serial == serial }))
    }
  }

  match event {
    :plug(device) => @plug(device)
    :unplug(device) => @unplug(device)
    :reboot => @reboot()
  }

  @events = proof_only(@events + [event])
}

fn Replay.plug(edit self, device: Device) {
  if @board_at(device.port) is some(present) { fail Contradiction.port_taken(present) }

  if device.serial is some(serial) {
    if @last_port.get(serial) is some(port) and @board_at(port)?.serial == serial {
      @duplicated.add(serial)
    }

    @last_port[serial] = device.port
  }

  @attached[device.port] = @plugs.size
  @plugs.push(device)
  @departures.push(none)
  @moments = proof_only(@moments + [@attached])
}

// An unplug may leave out the serial, since a board that's gone can't be asked for it. And it may
// have one that couldn't be read at the plug.
fn Replay.unplug(edit self, device: Device) {
  plug = @attached.get(device.port) else fail Contradiction.port_empty(device.port)
  present = @plugs[plug]
  if device.serial is not none and present.serial is not none and device != present {
    fail Contradiction.other_device(present)
  }

  @departures[plug] = @plugs.size
  _ = @attached.swap_remove(device.port)
}

fn Replay.reboot(edit self) {
  for _, plug in @attached { @departures[plug] = @plugs.size }
  @attached = Map()
}

spec fn last_plug(plugs: [Device], device: Device) -> Int { plugs.find_last(device) else -1 }

// The boards that are attached, in the order of their last plugs.
pub fn Replay.attached_boards(self) -> List<Device> {
  claim every device: Device { result.has(device) == (@board_at(device.port) == device) }
  claim every later in 0..result.size {
    every earlier in 0..later {
      last_plug(@plugs, result[earlier]) < last_plug(@plugs, result[later])
    }
  }

  var seen = Set<Port>(), newest_first = List<Device>()
  for at, device in reverse @plugs {
    invariant every board: Device {
      newest_first.has(board) == (@board_at(board.port) == board and last_plug(@plugs, board) >= at)
    }

    invariant every port: Port {
      seen.has(port) == (@board_at(port) is some(board) and last_plug(@plugs, board) >= at)
    }

    invariant every older in 0..newest_first.size {
      every newer in 0..older {
        last_plug(@plugs, newest_first[older]) < last_plug(@plugs, newest_first[newer])
      }
    }

    if @board_at(device.port) == device and seen.add(device.port) { newest_first.push(device) }
  }

  newest_first.reversed()
}

pub fn Contradiction.message(self) -> Text {
  match self {
    :port_taken(present) => "{present} is still attached: is an unplug or a reboot missing?"
    :port_empty(port) => "nothing is attached at {port}: is a plug missing?"
    :other_device(present) => "the serial doesn't match the attached device, {present}"
  }
}
