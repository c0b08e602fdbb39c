// What README.md promises about the names that boards get. The lemmas behind these are in
// proofs/names.stet.
part of names

// A board whose serial is unique keeps its name, whatever port it's plugged into.
pub proof fn unique_serial_keeps_its_name(naming: Naming, a: Device, b: Device) {
  require a.serial is some(serial) and b.serial == serial and not naming.duplicated.has(serial)

  claim naming.name_of(a) == naming.name_of(b)
}

// With no pin and no --short, that name depends only on the serial, so it's the same in any log.
pub proof fn unique_serial_is_named_from_it(
  history: Replay,
  pins: Pins,
  device: Device,
  serial: Serial,
) {
  require device.serial == serial, not history.duplicated.has(serial)
  require not pins.names.has(:any_port(serial))
  require every other in history.plugs { not is_pinned_with(pins, other, serial) }

  spec name = "serial-{serial.percent_encode()}"
  claim Naming.new(history, pins).name_of(device)
    == if pins.owners.has(name) { "_{name}" } else { name }
}

// A board with no pin, and no serial or a duplicated one, is named from its port.
pub proof fn others_are_named_from_their_port(naming: Naming, device: Device) {
  require if device.serial is some(serial) { naming.duplicated.has(serial) }
  require not naming.pins.names.has(:at_port(device))

  spec name = "port-{device.port.percent_encode()}"
  claim naming.name_of(device) == if naming.pins.owners.has(name) { "_{name}" } else { name }
}

// Two boards that are attached at the same time never have the same name.
pub proof fn attached_devices_differ(
  history: Replay,
  pins: Pins,
  short: Length?,
  at: Int,
  first: Port,
  second: Port,
) {
  require 0 <= at < history.moments.size, first != second
  require history.moments[at].has(first), history.moments[at].has(second)

  spec naming = Naming.new(history, pins, short)
  spec a = history.plugs[history.moments[at][first]]
  spec b = history.plugs[history.moments[at][second]]
  claim naming.name_of(a) != naming.name_of(b)

  if naming.naming_serial(a) is some(one) and naming.naming_serial(b) is some(other) {
    // If their short names would be the same, both serials are used whole, and those differ.
    prove one != other
    if short is some(length) {
      prove if ending(one, length) == ending(other, length) {
        naming.kept_whole.has(one) and naming.kept_whole.has(other)
      }
    }
  }

  names_differ(naming, a, b)
}

// A board that's pinned at its port always gets that name.
pub proof fn port_pin_wins(history: Replay, pins: Pins, device: Device) {
  require history.plugs.has(device), pins.names.has(:at_port(device))

  claim Naming.new(history, pins).name_of(device) == pins.names[:at_port(device)]
}

// A serial's pin applies unless the serial is duplicated, or the board is pinned at a port it used.
pub proof fn serial_pin_wins(history: Replay, pins: Pins, device: Device, serial: Serial) {
  require device.serial == serial, pins.names.has(:any_port(serial))
  require not history.duplicated.has(serial)
  require every other in history.plugs { not is_pinned_with(pins, other, serial) }

  claim Naming.new(history, pins).name_of(device) == pins.names[:any_port(serial)]
}

// Pinning twins renames no other board, unless one of the new pins takes its name.
pub proof fn pinning_twins_leaves_others_alone(
  history: Replay,
  before: Pins,
  after: Pins,
  short: Length?,
  other: Device,
) {
  spec naming = Naming.new(history, before, short)

  require every target, name in before.names { after.names.get(target) == name }
  require every target, _ in after.names {
    before.names.has(target)
      or (target is :at_port(twin) and twin != other and is_unpinned_twin(naming, twin))
  }

  require history.plugs.has(other)

  spec name = naming.name_of(other)
  claim Naming.new(history, after, short).name_of(other)
    == if after.owners.has(name) and not before.owners.has(name) { "_{name}" } else { name }

  spec later = Naming.new(history, after, short)
  prove every device in history.plugs {
    later.naming_serial(device) == naming.naming_serial(device)
  } by {
    pinning_twins_keeps_identity(history, before, after, short, device)
  }

  prove every serial: Serial {
    later.kept_whole.has(serial) == naming.kept_whole.has(serial)
  }

  pinning_twins_keeps_identity(history, before, after, short, other)
  spec target = naming.identity(other)
  spec generated = naming.generated_name(target)
  prove later.generated_name(later.identity(other)) == generated
  prove every taken, _ in before.owners { after.owners.has(taken) }
  underscore_is_free(after, generated)
}

// The device's serial is unique, and its name isn't a pin's.
spec fn is_named_from_serial(naming: Naming, device: Device) -> Bool {
  device.serial is some(serial)
    and not naming.duplicated.has(serial)
    and naming.own_pin(device) is none
}

// --short changes no pinned name and no name that comes from a port, and has the same twins.
pub proof fn short_leaves_others_alone(
  history: Replay,
  pins: Pins,
  length: Length,
  device: Device,
) {
  spec long = Naming.new(history, pins)
  spec short = Naming.new(history, pins, length)
  claim if not is_named_from_serial(long, device) { short.name_of(device) == long.name_of(device) }
  claim short.own_pin(device) == long.own_pin(device)
  claim is_unpinned_twin(short, device) == is_unpinned_twin(long, device)

  identities_agree(history, pins, length, device)
}

// At some moment, the serial's board is attached with another that's named from a serial with the
// same ending.
spec fn meets_its_like(naming: Naming, history: Replay, length: Length, serial: Serial) -> Bool {
  any moment in history.moments {
    any _, a in moment {
      any _, b in moment {
        history.plugs[a].serial == serial
          and history.plugs[b].serial is some(other)
          and other != serial
          and is_named_from_serial(naming, history.plugs[b])
          and ending(other, length) == ending(serial, length)
      }
    }
  }
}

// With --short, a name that's generated from a serial uses just its ending. Only a clash with
// another attached board makes it keep its long name.
pub proof fn short_name_is_the_ending(
  history: Replay,
  pins: Pins,
  length: Length,
  device: Device,
  serial: Serial,
) {
  spec long = Naming.new(history, pins)

  require device.serial == serial, is_named_from_serial(long, device)

  spec short = Naming.new(history, pins, length)
  spec name = "serial-{ending(serial, length).percent_encode()}"
  claim short.name_of(device)
    == if meets_its_like(long, history, length, serial) {
      long.name_of(device)
    } else if pins.owners.has(name) {
      "_{name}"
    } else {
      name
    }

  identities_agree(history, pins, length, device)
  prove every other in history.plugs {
    (short.naming_serial(other) is not none) == is_named_from_serial(long, other)
  } by {
    identities_agree(history, pins, length, other)
  }

  prove if meets_its_like(long, history, length, serial) { short.kept_whole.has(serial) }
  prove every a in 0..history.plugs.size {
    every b in 0..history.plugs.size {
      if clash(short, history, length, a, b) and history.plugs[a].serial == serial {
        meets_its_like(long, history, length, serial)
      }
    }
  } by {
    if clash(short, history, length, a, b) {
      spec moment = history.moments[max(a, b)]
      prove moment.get(history.plugs[a].port) == a and moment.get(history.plugs[b].port) == b
      prove history.plugs[a].serial != history.plugs[b].serial
    }
  }

  prove short.kept_whole.has(serial) == meets_its_like(long, history, length, serial)
}
