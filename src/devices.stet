// What a log says about a board: where it's plugged in, and the serial that it reports.
part proofs/devices

// A path such as 1-1.4. A line that begins with # is a comment, and * stands for any port in a pin.
pub type Port = Text where is_port(it)
pub type Serial = Text where not it.is_empty() and it == it.trim() and is_printable(it)

pub data Device { port: Port, serial: Serial? }

pub table Problem | message: Str {
  bad_port        | "expected a port path, such as 1-1.4"
  bad_serial      | "a serial can't have control characters"
}

fn is_printable(text: Str) -> Bool { text.chars.all(char => not char.is_unsafe_to_print()) }

// A byte order mark would be dropped if the port began the pin file.
fn is_port(text: Str) -> Bool {
  not text.is_empty()
    and text != "*"
    and not text.starts_with("#")
    and not text.starts_with("\u{feff}")
    and not text.has(' ')
    and is_printable(text)
}

pub spec fn first_word(text: [u8]) -> [u8] { text[..text.word_end(0)] }
pub spec fn after_first_word(text: [u8]) -> [u8] { text[text.word_end(0)..].trim() }

pub spec fn serial_or_blank(device: Device) -> [u8] {
  if device.serial is some(serial) { serial.bytes } else { [] }
}

// The text is "PORT" or "PORT SERIAL" for this device.
pub spec fn spells(text: [u8], device: Device) -> Bool {
  first_word(text) == device.port and after_first_word(text) == serial_or_blank(device)
}

// The text has a control character, or bytes that aren't UTF-8.
pub spec fn is_garbled(text: [u8]) -> Bool {
  decoded = text.utf8() else return true
  any char in decoded.chars { char.is_unsafe_to_print() }
}

// The same as `spells`, except that a garbled serial counts as one that was left out.
pub spec fn reports(text: [u8], device: Device) -> Bool {
  if is_garbled(after_first_word(text)) {
    first_word(text) == device.port and device.serial is none
  } else {
    spells(text, device)
  }
}

// Returns the first word of some trimmed text, and the rest without the space before it.
pub fn cut_word(text: [u8]) -> ([u8], [u8]) {
  claim if text == text.trim() {
    result.0 == first_word(text) and result.1 == after_first_word(text)
  }

  word = text.words().first() else ""
  (word, (text.strip_prefix(word) else text).trim())
}

fn parse_port(text: [u8]) -> Port {
  decoded = text.utf8() else fail Problem.bad_port
  Port.of(decoded) else fail Problem.bad_port
}

fn serial_in(text: [u8]) -> Serial? { Serial.of(try text.utf8()) }

pub fn parse_serial(text: [u8]) -> Serial { serial_in(text) else fail Problem.bad_serial }

// Reads "PORT" or "PORT SERIAL". The serial is all of the rest, since real ones can have spaces.
pub fn parse(text: [u8]) -> Device {
  claim if text == text.trim() and succeeds { spells(text, result) }
  claim every device: Device {
    if text == text.trim() and spells(text, device) { succeeds }
  }

  (first, rest) = cut_word(text)
  Device {
    port: parse_port(first),
    serial: if rest.is_empty() { none } else { parse_serial(rest) },
  }
}

// Reads the same from a log, where a board may report anything as its serial.
pub fn parse_report(text: [u8]) -> Device {
  claim if text == text.trim() and succeeds { reports(text, result) }
  claim every device: Device {
    if text == text.trim() and reports(text, device) { succeeds }
  }

  (first, rest) = cut_word(text)
  Device { port: parse_port(first), serial: serial_in(rest) }
}

pub Device is Shown {
  fn text(self) -> Text {
    if @serial is some(serial) { "{@port} {serial}" } else { @port }
  }
}

expect Serial.of(" ") is none  // It would be lost if it were written in a pin.
expect parse("1-1.4") == Device { port: "1-1.4", serial: none }
expect parse("1-1\t Rev B 07") == Device { port: "1-1", serial: "Rev B 07" }
expect parse(each("", "*", "#1", "\u{feff}", "1\u{1b}")) fails Problem.bad_port
expect parse("1-1 A\u{1b}[2J") fails Problem.bad_serial
expect parse_report("1-1 A\u{1b}[2J") == Device { port: "1-1", serial: none }
expect "{parse("1-1  A")}" == "1-1 A"
