// Reads a log, whose lines are "plug PORT [SERIAL]", "unplug PORT [SERIAL]" and "reboot".
import ./devices
import ./lines { Line }
import ./replay { Event, Replay }

fn parse_event(line: Line) -> Event {
  match devices.cut_word(line.text) {
    ("plug", rest) => :plug(parse_device(line, rest))
    ("unplug", rest) => :unplug(parse_device(line, rest))
    ("reboot", "") => :reboot
    else => fail line.mistake("expected plug PORT [SERIAL], unplug PORT [SERIAL] or reboot")
  }
}

fn parse_device(line: Line, text: Str) -> devices.Device {
  devices.parse(text) catch problem { fail line.mistake(problem.message) }
}

pub fn read(log: Str) -> Replay {
  var state = Replay.new()
  for line in lines.entries(log) {
    event = parse_event(line)
    state.apply(event) catch contradiction { fail line.mistake(contradiction.message()) }
  }

  state
}
