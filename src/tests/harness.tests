// Files that many scenarios start from, and ways to run the command with a user at its editor.
import exec { Script }
import tasks
import server/scenarios {
  CommandResult, HostProcess, main_host, read_file, run_command, start_command, write_file,
}

with scenarios

pub const twins = "plug 1 A\nplug 2 A\n"

pub const left_and_right = "1 A = left\n2 A = right\n"

pub const blank_eeprom: List<u8> = [0xff, 0xff]

// Starts the command, and returns it with the file that its editor has open. The editor exits with
// `code` after `wait`.
pub fn start_editing(code: Int = 0, wait: Duration = 1m, options: Str = "") -> (HostProcess, Text) {
  Exec.register("sh", Script { steps: [:sleep(wait)], code })
  process = start_command("EDITOR=vi log pins {options}")
  _ = tasks.sleep(1s)
  (process, editor_file() else panic("the editor has no file"))
}

// Starts --rename, and returns it with the file that its editor has open.
pub fn start_renaming() -> (HostProcess, Text) { start_editing(options: "--rename") }

pub fn editor_file() -> Text? {
  main_host().edit_disk(
    disk => disk.files.keys().last_where(name => name.ends_with(".pins")).map(name => copy name)
  )
}

pub fn editor_text(path: Str) -> Text { read_file(path) else panic("the editor's file is gone") }

// The editor's text without its comments.
pub fn editor_rows(path: Str) -> Text {
  editor_text(path)
    .lines()
    .filter(line => not line.starts_with("#"))
    .map(line => line + "\n")
    .join("")
}

pub fn finish(process: HostProcess) -> CommandResult {
  exit_code = process.wait_for_exit(2m) else panic("the command didn't end")
  CommandResult { exit_code, stdout: process.stdout(), stderr: process.stderr() }
}

pub fn run_editing(text: Str, code: Int = 0, options: Str = "") -> CommandResult {
  (process, path) = start_editing(code, options: options)
  write_file(path, text)
  finish(process)
}

pub fn run_renaming(text: Str) -> CommandResult { run_editing(text, options: "--rename") }

pub fn rename_from(text: [u8], options: Str = "") -> CommandResult {
  write_file("new", text)
  run_command("log pins --rename-from new {options}")
}
