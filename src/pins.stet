// The names that the user has chosen.
import ./devices { Device, Serial }

// A name can't begin with _, which is kept for generated names that have given way to a pin.
pub type Name = Text where is_name(it)

fn is_name(text: Str) -> Bool {
  claim if result { not text.starts_with("_") }

  text.get(0) is some(first)
    and (first.is_letter() or first.is_digit())
    and text.bytes.all(byte => byte.is_letter() or byte.is_digit() or "-._~%".has(byte))
}

// What a pin names: the board that has a serial, wherever it is, or a device at one port.
pub type Target = any_port(Serial) | at_port(Device)

pub fn Target.serial(self) -> read Serial? {
  match self {
    :any_port(serial) => serial
    :at_port(device) => device.serial
  }
}

pub Target is Shown {
  fn text(self) -> Text {
    match self {
      :any_port(serial) => "* {serial}"
      :at_port(device) => "{device}"
    }
  }
}

pub type Clash = already_pinned(Target, Name) | name_taken(Target, Name)

pub fn Clash.message(self) -> Text {
  match self {
    :already_pinned(target, name) => "{target} is already pinned as {name}"
    :name_taken(owner, name) => "the name {name} is already pinned to {owner}"
  }
}

pub type Pins {
  pub readonly names: Map<Target, Name> = Map(),
  pub readonly owners: Map<Text, Target> = Map(),
}
  // Each Map is the other's inverse, so no two pins have the same name.
  claim every target, name in @names { @owners.get(name) == target }
  claim every name, target in @owners { @names.get(target) is some(pinned) and pinned == name }

pub fn Pins.new() -> Pins { Pins {} }

pub fn Pins.add(edit self, target: Target, name: Name) {
  claim fails == ((old @names).has(target) or (old @owners).has(name))
  claim if fails { identical(self, old self) } else { @names.get(target) == name }
  claim every other: Target {
    other == target or @names.get(other) == (old @names).get(other)
  }

  if @names.get(target) is some(pinned) { fail Clash.already_pinned(target, pinned) }
  if @owners.get(name) is some(owner) { fail Clash.name_taken(owner, name) }

  @names[target] = name
  @owners[name] = target
}

// The last pin moves into the gap, so the order is lost.
pub fn Pins.remove(edit self, target: Target) {
  claim every other: Target {
    @names.get(other) == if other == target { none } else { (old @names).get(other) }
  }

  name = @names.swap_remove(target) else return
  @owners.swap_remove(name)
}

// So a generated name that has given way to one pin can't meet another.
pub proof fn underscore_is_free(pins: Pins, name: Text) { claim not pins.owners.has("_{name}") }
