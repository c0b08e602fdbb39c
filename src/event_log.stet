// Reads a log, whose lines are "plug PORT [SERIAL]", "unplug PORT [SERIAL]" and "reboot".
import ./devices { Device, Port }
import ./lines { Line }
import ./replay { Event, Replay }

pub data EventLog {
  history: Replay,
  // For each port that has a plug with a garbled serial, the first one's line number.
  garbled: Map<Port, Int>,
}

spec fn spells(text: [u8], event: Event) -> Bool {
  word = devices.first_word(text)
  rest = devices.after_first_word(text)
  match event {
    :plug(device) => word == "plug" and devices.reports(rest, device)
    :unplug(device) => word == "unplug" and devices.reports(rest, device)
    :reboot => word == "reboot" and rest == ""
  }
}

fn parse_event(line: Line) -> Event {
  proved require line.text == line.text.trim()

  claim if succeeds { spells(line.text, result) }
  claim every event: Event {
    if spells(line.text, event) { succeeds }
  }

  match devices.cut_word(line.text) {
    ("plug", rest) => :plug(parse_device(line, rest))
    ("unplug", rest) => :unplug(parse_device(line, rest))
    ("reboot", "") => :reboot
    else => fail line.mistake("expected plug PORT [SERIAL], unplug PORT [SERIAL] or reboot")
  }
}

fn parse_device(line: Line, text: [u8]) -> Device {
  devices.parse_report(text) catch problem { fail line.mistake(problem.message) }
}

// The line has a serial after its first two words, but the device that was read from it has none.
fn has_garbled_serial(line: Line, device: Device) -> Bool {
  device.serial is none and line.text.words().count() > 2
}

pub fn read(log: [u8]) -> EventLog {
  // Each line is replayed once, in order, as the event that it spells.
  spec texts = lines.event_texts(log)
  claim if succeeds {
    result.history.events.size == texts.size
      and every at, event in result.history.events { spells(texts[at], event) }
  }

  // A log is refused only for a line that isn't an event, or that contradicts the earlier ones.
  claim if fails { parse_event failed _ or Replay.apply failed _ }

  var state = Replay.new(), garbled = Map<Port, Int>()
  for done, line in lines.entries(log, :log) {
    invariant state.events.size == done
      and every at, event in state.events { spells(texts[at], event) }

    event = parse_event(line)
    state.apply(event) catch contradiction { fail line.mistake(contradiction.message()) }
    if event is :plug(device) and has_garbled_serial(line, device) {
      _ = garbled.get_or_insert(device.port, line.number)
    }
  }

  EventLog { history: state, garbled }
}
