// The log is read again when the editor closes.
import server/scenarios { CommandResult, read_file, remove_file, write_file }
import ../main { with_files }
import ./expected { garbled, rename_kept, unpinned }
import ./harness { finish, left_and_right, start_editing, twins }

with scenarios

// The user saves `text`, and by the time that the editor closes, the log is `log` or is gone.
fn run_with_later_log(log: Str?, text: Str, options: Str) -> CommandResult {
  (process, path) = start_editing(options: options)
  write_file(path, text)
  if log is some(later) { write_file("log", later) } else { remove_file("log") }
  finish(process)
}

test "a board may be pulled and put back during a rename" {
  with_files(twins, "", () => {
    expect run_with_later_log(twins + "unplug 1\nplug 1 A\n", left_and_right, "--rename")
      == CommandResult { stdout: "2 A = right\n1 A = left\n" }
  })
}

test "a rename is rejected and kept if its board has left the port meanwhile" {
  with_files(twins, left_and_right, () => {
    text = "1 A = left\n2 A = dut\n"
    stderr = "stable-names: pins.rename:2: no attached board has just this port and serial\n"
    expect run_with_later_log(twins + "unplug 2\nplug 3 A\n", text, "--rename")
      == CommandResult { exit_code: 1, stderr: stderr + rename_kept }
    expect read_file("pins") == left_and_right and read_file("pins.rename") == text
  })
}

test "a twin that's moved during the edit is printed at its new port, and isn't asked about" {
  with_files(twins, "", () => {
    expect run_with_later_log(twins + "unplug 2\nplug 3 A\n", left_and_right, "--now")
      == CommandResult { stdout: "1 A = left\n3 A = port-3\n", stderr: unpinned("3 A") }
    expect read_file("pins") == left_and_right and Exec.calls.size == 1
  })
}

test "if the log is refused or unreadable when the editor closes, the text is just kept" {
  (options, kept) = each(("", "pins.draft"), ("--rename", "pins.rename"))
  (log, exit_code, message) = each(
    (some("unplug 3\n"), 1, "log:1: nothing is attached at 3: is a plug missing?"),
    (none, 2, "log: no such file or folder"),
  )
  with_files(twins, "", () => {
    result = run_with_later_log(log, left_and_right, options)
    expect result.exit_code == exit_code and result.stdout == ""
    expect result.stderr.contains(message) and result.stderr.contains("draft is kept in {kept}")
    expect read_file("pins") == "" and read_file(kept) == left_and_right and Exec.calls.size == 1
  })
}

test "a port whose serial is garbled gets one warning, before the edit or after it" {
  log = twins + "plug 3 \u{1}\n"
  later = log + "unplug 3\nplug 3 \u{2}\nplug 4 \u{1}\n"
  with_files(log, "", () => {
    expect run_with_later_log(later, left_and_right, each("--now", "--rename")) == CommandResult {
      stdout: left_and_right + "3 = port-3\n4 = port-4\n",
      stderr: garbled(3, "3") + garbled(6, "4"),
    }
  })
}
