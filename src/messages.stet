// What the program tells the user on standard error.
import system
import ./lines { Mistake }

// The run can't go on, and the user has been told why.
pub data Stopped {}

pub fn say(message: Str) { Log.line("stable-names: {system.unquoted_line(message)}") }

pub fn say_at(path: Path, mistake: Mistake) {
  say("{path}:{mistake.line_number}: {mistake.message}")
}

pub fn stop_at(path: Path, mistake: Mistake) -> Stopped {
  say_at(path, mistake)
  Stopped {}
}
