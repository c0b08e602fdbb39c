part of names

proof fn pinning_twins_keeps_identity(
  history: Replay,
  before: Pins,
  after: Pins,
  short: Length?,
  device: Device,
) {
  spec naming = Naming.new(history, before, short)

  require every target, name in before.names { after.names.get(target) == name }
  require every target, _ in after.names {
    before.names.has(target) or (target is :at_port(twin) and is_unpinned_twin(naming, twin))
  }

  spec later = Naming.new(history, after, short)
  claim later.identity(device) == naming.identity(device)

  prove if device.serial is some(serial) {
    later.duplicated.has(serial) == naming.duplicated.has(serial)
  }
}

proof fn identities_agree(history: Replay, pins: Pins, length: Length, device: Device) {
  claim Naming.new(history, pins, length).identity(device)
    == Naming.new(history, pins).identity(device)
}

// Two attached boards are never named by one pin.
pub proof fn own_pins_differ(naming: Naming, a: Device, b: Device) {
  require a.port != b.port
  require if a.serial is some(serial) and b.serial == serial { naming.duplicated.has(serial) }

  claim naming.own_pin(a) is none or naming.own_pin(a) != naming.own_pin(b)
}

// A pin goes on naming its board when other pins change, unless the board's serial is unique and
// gets a pin at another port.
pub proof fn own_pin_stays(
  history: Replay,
  before: Pins,
  after: Pins,
  device: Device,
  own: Target,
) {
  spec naming = Naming.new(history, before)

  require history.plugs.has(device), naming.own_pin(device) == own, after.names.has(own)
  require if device.serial is some(serial) and not naming.duplicated.has(serial) {
    every other in history.plugs {
      if is_pinned_with(after, other, serial) { before.names.has(:at_port(other)) }
    }
  }

  claim Naming.new(history, after).own_pin(device) == own
}

proof fn only_a_pin_gives_its_name(naming: Naming, device: Device) {
  spec target = naming.identity(device)
  claim naming.pins.owners.get(naming.name_of(device))
    == if naming.pins.names.has(target) { some(target) } else { none }

  underscore_is_free(naming.pins, naming.generated_name(target))
}

proof fn names_differ(naming: Naming, a: Device, b: Device) {
  require a.port != b.port
  require if a.serial is some(serial) and b.serial == serial { naming.duplicated.has(serial) }

  require if naming.naming_serial(a) is some(one) and naming.naming_serial(b) is some(other) {
    naming.used_part(one) != naming.used_part(other)
  }

  claim naming.name_of(a) != naming.name_of(b)

  prove naming.identity(a) != naming.identity(b)

  spec first = naming.generated_name(naming.identity(a))
  spec second = naming.generated_name(naming.identity(b))
  if not naming.pins.names.has(naming.identity(a))
      and not naming.pins.names.has(naming.identity(b)) {
    prove first != second
  }

  prove "_{first}" != second and "_{second}" != first
  underscore_is_free(naming.pins, first)
  underscore_is_free(naming.pins, second)
}
