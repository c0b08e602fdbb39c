// The names that the user has chosen.
import ./devices { Device, Serial }

// A name can't begin with _, which is kept for generated names that have given way to a pin.
pub type Name = Text where is_name(it)

fn is_name(text: Str) -> Bool {
  text.get(0) is some(first)
    and (first.is_letter() or first.is_digit())
    and text.bytes.all(byte => byte.is_letter() or byte.is_digit() or "-._~%".has(byte))
}

// What a pin names: the board that has a serial, wherever it is, or a device at one port.
pub type Target = any_port(Serial) | at_port(Device)

pub Target is Shown {
  fn text(self) -> Text {
    match self {
      :any_port(serial) => "* {serial}"
      :at_port(device) => "{device}"
    }
  }
}

pub type Clash = already_pinned(Target, Name) | name_taken(Target, Name)

pub fn Clash.message(self) -> Text {
  match self {
    :already_pinned(target, name) => "{target} is already pinned as {name}"
    :name_taken(owner, name) => "the name {name} is already pinned to {owner}"
  }
}

pub type Pins {
  pub readonly names: Map<Target, Name> = Map(),
  pub readonly owners: Map<Text, Target> = Map(),
}

pub fn Pins.new() -> Pins { Pins {} }

pub fn Pins.add(edit self, target: Target, name: Name) {
  if @names.get(target) is some(pinned) { fail Clash.already_pinned(target, pinned) }
  if @owners.get(name) is some(owner) { fail Clash.name_taken(owner, name) }

  @names[target] = name
  @owners[name] = target
}
