// Decides which name each device gets.
part name_promises, proofs/names

import ./devices { Device, Port, Serial }
import ./pins { Name, Pins, Target, underscore_is_free }
import ./replay { Replay }

// How many of a serial's last characters go into its name.
pub type Length = Int where 1 <= it <= 99

// Decided once from the whole log, so that a name doesn't depend on how far the replay has got.
pub type Naming {
  pub readonly pins: Pins,
  // The serials that belong to more than one board.
  pub readonly duplicated: Set<Serial>,
  // For each serial, a device in the log that's pinned by that serial and its port.
  pinned_at_port: Map<Serial, Device>,
  short: Length?,
  // The serials that aren't shortened, since two attached boards would then have one name.
  pub readonly kept_whole: Set<Serial> = Set(),
}
  claim every serial, device in @pinned_at_port {
    device.serial == serial and @pins.names.has(:at_port(device))
  }

spec fn is_pinned_with(pins: Pins, device: Device, serial: Serial) -> Bool {
  device.serial == serial and pins.names.has(:at_port(device))
}

pub fn Naming.new(history: Replay, pins: Pins, short: Length? = none) -> Naming {
  claim identical(result.pins, pins)
  claim every serial: Serial {
    result.duplicated.has(serial)
      == (history.duplicated.has(serial) or any a in history.plugs {
        is_pinned_with(pins, a, serial)
          and any b in history.plugs { a != b and is_pinned_with(pins, b, serial) }
      })
  }

  // A device that's pinned at its port is known by that pin.
  claim every device in history.plugs {
    if pins.names.has(:at_port(device)) { result.identity(device) == :at_port(device) }
  }

  claim every _, device in result.pinned_at_port { history.plugs.has(device) }
  claim result.short == short
  claim if short is some(length) {
    every serial: Serial {
      result.kept_whole.has(serial)
        == has_clash(result, history, length, serial, history.plugs.size)
    }
  } else {
    result.kept_whole.size == 0
  }

  var duplicated = history.duplicated, pinned_at_port = Map<Serial, Device>()
  for device in history.plugs {
    if device.serial is some(serial) and pins.names.has(:at_port(device)) {
      // Two pins mean two boards, even if they were never attached together.
      if pinned_at_port.get(serial) is some(other) and other != device { duplicated.add(serial) }
      pinned_at_port[serial] = device
    }
  }

  var naming = Naming { pins, duplicated, pinned_at_port, short }
  if short is some(length) { naming.kept_whole = naming.clashing_serials(history, length) }
  naming
}

// What the device is known by. A board with a unique serial takes its port's pin along when it
// moves.
fn Naming.identity(self, device: Device) -> Target {
  serial = device.serial else return :at_port(device)
  if @duplicated.has(serial) { return :at_port(device) }
  if @pinned_at_port.get(serial) is some(pinned) { :at_port(pinned) } else { :any_port(serial) }
}

// The pin that names the device, or none if its name is generated.
pub fn Naming.own_pin(self, device: Device) -> Target? {
  claim result == @pins.owners.get(@name_of(device))
  claim if result is some(own) { own.serial() == device.serial }

  proof only_a_pin_gives_its_name(self, device)
  target = @identity(device)
  if @pins.names.has(target) { target } else { none }
}

// The serial that the device's name is generated from, or none if it's named by a pin or its port.
fn Naming.naming_serial(self, device: Device) -> read Serial? {
  target = @identity(device)
  if target is :any_port(_) and not @pins.names.has(target) { device.serial } else { none }
}

// The last `length` characters, or all of them if there are fewer.
fn ending(serial: Str, length: Length) -> Str {
  claim serial.ends_with(result) and result.char_count() == min(length, serial.char_count())
  claim if serial.char_count() <= length { result == serial }

  cut = serial.first_chars(serial.char_count() - length).size
  proof utf8_chars_cut(serial, cut)
  serial[cut..]
}

// The boards of these two plugs are attached together, and would have the same short name.
spec fn clash(naming: Naming, history: Replay, length: Length, a: Int, b: Int) -> Bool {
  0 <= a < history.plugs.size
    and 0 <= b < history.plugs.size
    and (a < b < history.end_of_stay(a) or b < a < history.end_of_stay(b))
    and naming.naming_serial(history.plugs[a]) is some(first)
    and naming.naming_serial(history.plugs[b]) is some(second)
    and ending(first, length) == ending(second, length)
}

// The serial is in a clash among the first `count` plugs.
spec fn has_clash(
  naming: Naming,
  history: Replay,
  length: Length,
  serial: Serial,
  count: Int,
) -> Bool {
  any a in 0..count {
    any b in 0..count {
      clash(naming, history, length, a, b) and history.plugs[a].serial == serial
    }
  }
}

// The serials whose boards would share a short name with another that's attached at the same time.
fn Naming.clashing_serials(self, history: Replay, length: Length) -> Set<Serial> {
  claim every serial: Serial {
    result.has(serial) == has_clash(self, history, length, serial, history.plugs.size)
  }

  // For each ending, the plug so far whose board stays the longest. Any other that's still attached
  // has already met that one.
  var longest = Map<Str, Int>(), found = Set<Serial>()
  for plug, device in history.plugs {
    invariant every end, at in longest {
      0 <= at < plug
        and @naming_serial(history.plugs[at]) is some(held)
        and ending(held, length) == end
    }

    invariant every done in 0..plug {
      if @naming_serial(history.plugs[done]) is some(held) {
        longest.get(ending(held, length)) is some(at)
          and history.end_of_stay(done) <= history.end_of_stay(at)
      }
    }

    invariant every a in 0..plug {
      every b in 0..plug {
        if clash(self, history, length, a, b) {
          history.plugs[a].serial is some(held) and found.has(held)
        }
      }
    }

    invariant every held in found { has_clash(self, history, length, held, plug) }

    serial = @naming_serial(device) else continue
    edit other = longest.get_or_insert(ending(serial, length), plug)
    if other < plug < history.end_of_stay(other) {
      found.add(history.plugs[other].serial else panic("only plugs with a serial are kept"))
      found.add(serial)
    }

    if history.end_of_stay(plug) > history.end_of_stay(other) { other = plug }
  }

  found
}

// The part of the serial that goes into its name.
fn Naming.used_part(self, serial: Serial) -> Str {
  if @short is some(length) and not @kept_whole.has(serial) {
    ending(serial, length)
  } else {
    serial
  }
}

// Percent-encoding makes a name safe to use as a file's, and keeps different serials apart, which
// replacing odd characters wouldn't.
fn Naming.generated_name(self, target: Target) -> Text {
  match target {
    :any_port(serial) => "serial-{@used_part(serial).percent_encode()}"
    :at_port(device) => "port-{device.port.percent_encode()}"
  }
}

pub fn Naming.name_of(self, device: Device) -> Text {
  target = @identity(device)
  if @pins.names.get(target) is some(pinned) { return pinned }

  name = @generated_name(target)
  if @pins.owners.has(name) { "_{name}" } else { name }
}

pub spec fn is_unpinned_twin(naming: Naming, device: Device) -> Bool {
  device.serial is some(serial)
    and naming.duplicated.has(serial)
    and not naming.pins.names.has(:at_port(device))
}

// The devices that share a serial and have no pin, each once, with twins next to each other.
pub fn Naming.conflicts(self, plugs: [Device]) -> List<Device> {
  claim every device: Device {
    result.has(device) == (plugs.has(device) and is_unpinned_twin(self, device))
  }

  claim result.all_distinct(device => device)

  // Twins are next to each other.
  claim every last in 0..result.size {
    every first in 0..last {
      if result[first].serial == result[last].serial {
        every between in first..last { result[between].serial == result[last].serial }
      }
    }
  }

  unpinned = plugs.filter(device => {
    device.serial is some(serial)
      and @duplicated.has(serial)
      and not @pins.names.has(:at_port(device))
  })

  Set.of(unpinned).keys().sorted_by(device => (device.serial else "", device.port[..]))
}

// The pins that go unused while a board with their serial gets a generated name.
pub fn Naming.passed_over(self, plugs: [Device]) -> Map<Target, Name> {
  // No board gets the pin's name, and one that has its serial gets a name that's no pin's.
  claim if every device in plugs { @name_of(device) returns _ } {
    every target: Target, name: Name {
      (result.get(target) == name)
        == (@pins.names.get(target) == name
          and target.serial() is some(serial)
          and (every device in plugs { @name_of(device) != name })
          and any device in plugs {
            device.serial == serial and not @pins.owners.has(@name_of(device))
          })
    }
  }

  var used = Set<Target>(), unnamed = Set<Serial>()
  for at, device in plugs {
    invariant every target: Target {
      used.has(target)
        == (@pins.names.has(target) and any done in plugs[..at] { @identity(done) == target })
    }

    invariant every serial: Serial {
      unnamed.has(serial) == any done in plugs[..at] {
        done.serial == serial and not @pins.names.has(@identity(done))
      }
    }

    target = @identity(device)
    if @pins.names.has(target) {
      used.add(target)
    } else if device.serial is some(serial) {
      unnamed.add(serial)
    }
  }

  prove every device in plugs {
    @pins.owners.get(@name_of(device))
      == if @pins.names.has(@identity(device)) { some(@identity(device)) } else { none }
  } by {
    only_a_pin_gives_its_name(self, device)
  }

  var found = copy @pins.names
  found.retain(
    (target, _) => not used.has(target) and target.serial() is some(serial) and unnamed.has(serial)
  )

  found
}
