part of devices

proof fn printable_text_has_no_controls(text: Str) {
  require is_printable(text)

  claim every byte in text.bytes { byte >= ' ' }

  prove every at in 0..text.size { text[at] >= ' ' } by {
    if text[at] < ' ' {
      utf8_chars_cut(text, at)
      prove utf8_chars(text.bytes[at..])[0] == text[at]
      prove utf8_chars(text)[utf8_chars(text.bytes[..at]).size] == text[at]
    }
  }
}

pub proof fn port_is_one_word(port: Port) {
  claim port.size > 0 and port[0] != '#' and not port.starts_with("\u{feff}")
  claim every byte in port.bytes { byte > ' ' }

  printable_text_has_no_controls(port)
}

pub proof fn serial_is_on_one_line(serial: Serial) {
  claim serial.size > 0 and serial[0] > ' ' and serial[serial.size - 1] > ' '
  claim every byte in serial.bytes { byte >= ' ' }

  printable_text_has_no_controls(serial)
}
