// These tests run the real main on a simulated machine.
import exec { Script }
import sim
import tasks
import server/scenarios {
  CommandResult, check_all_or_nothing, check_concurrent, read_file, remove_file, run_command,
  set_disk_fault, write_file,
}
import ./tests/expected { garbled, rename_kept, unpinned }
import ./tests/harness {
  editor_file, finish, left_and_right, run_editing, run_renaming, start_editing, twins,
}

with scenarios

pub fn with_files(log: [u8], pinned: Str, scene: fn()) {
  scenarios.run(main, autostart: false, files: [("log", log), ("pins", pinned.bytes)], () => {
    Exec.standard_input = Script {}  // The command closes this before it opens an editor.
    scene()
  })
}

test "a wrong command line is refused" {
  arguments = each(
    "log",
    "log pins other",
    "log pins --edit",
    "log pins --rename --no-edit",
    "log pins --rename --rename-from pins",
    "log pins --rename-from",
  )
  with_files("plug 1-1 A\n", "", () => {
    result = run_command(arguments)
    expect result.exit_code == 2 and result.stdout == ""
  })
}

test "the message for --rename with --no-edit names both options" {
  with_files("plug 1-1 A\n", "", () => {
    result = run_command("log pins --rename --no-edit")
    expect result.exit_code == 2 and result.stdout == ""
    expect result.stderr.contains("--rename can't go with --no-edit")
  })
}

// Returns the exit codes of two runs whose editors save these texts, and close at the same moment.
fn close_together(texts: [Text], options: Str = "") -> [Int; 2] {
  (first, first_path) = start_editing(wait: 1m + 1s, options: options)
  (second, second_path) = start_editing(options: options)
  write_file(first_path, texts[0])
  write_file(second_path, texts[1])
  [finish(first).exit_code, finish(second).exit_code]
}

test "two runs whose editors close together both keep their pins" {
  with_files(twins, "", () => {
    expect close_together(["1 A = left\n", "2 A = right\n"]) == [0, 0]
    expect run_command("log pins") == CommandResult { stdout: "1 A = left\n2 A = right\n" }
  })
}

test "of two runs that can't both be saved, one wins and the other's text is kept" {
  (options, kept_file, other) = each(
    ("", "pins.draft", "1 A = right\n"),           // The drafts are for one board.
    ("", "pins.draft", "2 A = left\n"),            // They have one name.
    ("--rename", "pins.rename", "2 A = right\n"),  // Any change to the pin file rejects a rename.
  )
  texts: List<Text> = ["1 A = left\n", other]
  with_files(twins, "", () => {
    codes = simulate(only: [], () => {
      sim.set_max_delay(0s)  // So the editors open on time, and close at the same moment.
      close_together(texts, options)
    })

    expect codes.sorted() == [0, 1]
    (won, lost) = if codes[0] == 0 { (texts[0], texts[1]) } else { (texts[1], texts[0]) }
    expect read_file("pins") == won
    expect read_file(kept_file) is some(kept) and kept.contains(lost)
  })
}

test "one run doesn't lose a text that another has kept" {
  (options, kept_file, wrong, rejected) = each(
    ("", "pins.draft", "1 A = a\n1 A = b\n", "2 A = x\n2 A = y\n"),
    ("--rename", "pins.rename", "1 A left\n", "oops\n"),
  )
  (text, exit_code) = each(("1 A = left\n", 0), (wrong, 1))
  with_files(twins, "", () => {
    (slow, path) = start_editing(wait: 2m, options: options)
    write_file(path, text)
    expect run_editing(rejected, options: options).exit_code == 1
    expect finish(slow).exit_code == exit_code
    expect read_file(kept_file) == text + rejected
  })
}

test "a draft that can't be saved is printed" {
  with_files(twins, "", () => {
    (process, path) = start_editing(options: each("", "--rename"))
    write_file(path, "1 A = left\n")
    set_disk_fault(:full)
    result = finish(process)
    expect result.exit_code == 2 and result.stderr.contains("so here it is:\n1 A = left\n")
    set_disk_fault(:ok)
  })
}

test "after a crash or a disk failure, the old pins are whole and the new ones aren't lost" {
  with_files(twins, "3 = probe\n", () => {
    text = "1 A = left\n2 A = right\n"
    write_file("pins.draft", text)
    Exec.register("sh", Script {})  // This editor leaves the draft as it is.
    result = simulate(() => run_command("EDITOR=vi log pins"))

    is_saved = read_file("pins") == "3 = probe\n" + text
    expect is_saved or (read_file("pins") == "3 = probe\n" and read_file("pins.draft") == text)
    expect is_saved or result.exit_code != 0
    expect run_command("EDITOR=vi log pins") == CommandResult { stdout: text }
  })
}

test "after a crash or a disk failure, a rejected draft is whole and nothing is pinned" {
  with_files(twins, "3 = probe\n", () => {
    text = "1 A = left\n1 A = other\n"
    write_file("pins.draft", text)
    Exec.register("sh", Script {})
    result = simulate(() => run_command("EDITOR=vi log pins"))

    expect result.exit_code != 0 and result.stdout == "" and read_file("pins") == "3 = probe\n"
    expect read_file("pins.draft") == text or read_file("pins.draft") == text + "2 A = \n"
  })
}

test "a rename is saved whole or not at all, whatever fails" {
  with_files(twins + "plug 3\n", "1 A = left\n# note\n2 A = right\n9 = probe\n", () => {
    write_file("new", "1 A = right\n2 A = left\n3 = probe\n")
    check_all_or_nothing("log pins --rename-from new")
  })
}

test "two renames at once act as if they took turns" {
  other = each("2 A = second\n", "2 A = first\n", "1 A =\n", "1 A = left\n")
  with_files(twins, "1 A = left\n", () => {
    write_file("new", "1 A = first\n")
    write_file("other", other)
    check_concurrent("log pins --rename-from new", "log pins --rename-from other")
  })
}

test "a pin that's gone is reported, even if the folder's sync then fails" {
  with_files("plug 1 A\nplug 2 B\n", "* OLD = dut\n* B = b\n* C = c\n", () => {
    write_file("new", "1 A = dut\n2 B = scope\n")
    set_disk_fault(:error_after(1))  // The new file is synced first.
    result = run_command("log pins --rename-from new")
    set_disk_fault(:ok)
    expect read_file("pins") == "* B = scope\n* C = c\n* A = dut\n"
    expect result == CommandResult {
      exit_code: 2,
      stderr: "stable-names: may have removed the pin * OLD = dut\n"
        + "stable-names: may have changed the pin * B = b to scope\n"
        + "stable-names: pins: the system reported an error\n",
    }
  })
}

// The same as run_renaming, for a run that may be held up, or never get as far as its editor.
fn try_renaming(text: Str) -> CommandResult {
  Exec.register("sh", Script { steps: [:sleep(1m)] })
  (result, _) = tasks.all(
    () => run_command("EDITOR=vi log pins --rename"),
    () => {
      _ = tasks.sleep(30s)
      if editor_file() is some(path) { write_file(path, text) }
    },
  )

  result
}

test "after a crash or a disk failure, a rename is either saved whole or still kept" {
  before = "1 A = left\n9 A = right\n"
  text = "1 A = right\n2 A = left\n"
  with_files(twins, before, () => {
    write_file("pins.rename", text)
    checked = text + "# checked\n"
    result = simulate(() => try_renaming(checked))

    is_saved = read_file("pins") == text
    is_kept = read_file("pins.rename") == text or read_file("pins.rename") == checked
    expect is_saved or (read_file("pins") == before and is_kept)
    expect is_saved or result.exit_code != 0
    expect run_renaming(checked + "# again\n").stdout == text
  })
}

test "whatever fails, a rename that isn't killed reports each pin that it removed or changed" {
  in_editor = each(true, false)
  before = "1 A = left\n2 A = right\n* OLD = dut\n9 = probe\n"
  text = "1 A = dut\n2 A =\n"
  with_files(twins, before, () => {
    write_file("new", text)
    result = simulate(() => {
      if in_editor { try_renaming(text) } else { run_command("log pins --rename-from new") }
    })

    after = read_file("pins") else panic("the pin file is gone")
    for pin in before.lines() {
      expect after.lines().has(pin) or result.stderr.contains(pin) or result.exit_code == 137
    }

    expect not result.stderr.contains("probe")
  })
}

// The user saves `text`, and by the time that the editor closes, the log is `log` or is gone.
fn run_with_later_log(log: Str?, text: Str, options: Str) -> CommandResult {
  (process, path) = start_editing(options: options)
  write_file(path, text)
  if log is some(later) { write_file("log", later) } else { remove_file("log") }
  finish(process)
}

test "a rename is rejected and kept if its board has left the port meanwhile" {
  with_files(twins, left_and_right, () => {
    text = "1 A = left\n2 A = dut\n"
    stderr = "stable-names: pins.rename:2: no attached board has just this port and serial\n"
    expect run_with_later_log(twins + "unplug 2\nplug 3 A\n", text, "--rename")
      == CommandResult { exit_code: 1, stderr: stderr + rename_kept }
    expect read_file("pins") == left_and_right and read_file("pins.rename") == text
  })
}

test "a board may be pulled and put back during a rename" {
  with_files(twins, "", () => {
    expect run_with_later_log(twins + "unplug 1\nplug 1 A\n", left_and_right, "--rename")
      == CommandResult { stdout: "2 A = right\n1 A = left\n" }
  })
}

test "a twin that's moved during the edit is printed at its new port, and isn't asked about" {
  with_files(twins, "", () => {
    expect run_with_later_log(twins + "unplug 2\nplug 3 A\n", left_and_right, "--now")
      == CommandResult { stdout: "1 A = left\n3 A = port-3\n", stderr: unpinned("3 A") }
    expect read_file("pins") == left_and_right and Exec.calls.size == 1
  })
}

test "if the log is refused or unreadable when the editor closes, the text is just kept" {
  (options, kept) = each(("", "pins.draft"), ("--rename", "pins.rename"))
  (log, exit_code, message) = each(
    (some("unplug 3\n"), 1, "log:1: nothing is attached at 3: is a plug missing?"),
    (none, 2, "log: no such file or folder"),
  )
  with_files(twins, "", () => {
    result = run_with_later_log(log, left_and_right, options)
    expect result.exit_code == exit_code and result.stdout == ""
    expect result.stderr.contains(message) and result.stderr.contains("draft is kept in {kept}")
    expect read_file("pins") == "" and read_file(kept) == left_and_right and Exec.calls.size == 1
  })
}

test "a port whose serial is garbled gets one warning, before the edit or after it" {
  log = twins + "plug 3 \u{1}\n"
  later = log + "unplug 3\nplug 3 \u{2}\nplug 4 \u{1}\n"
  with_files(log, "", () => {
    expect run_with_later_log(later, left_and_right, each("--now", "--rename")) == CommandResult {
      stdout: left_and_right + "3 = port-3\n4 = port-4\n",
      stderr: garbled(3, "3") + garbled(6, "4"),
    }
  })
}

test "--short takes only a whole number from 1 to 99" {
  number = each("0", "100", "-1", "1.5", "1e1", "0x10", "six", "99999999999999999999", "")
  with_files("plug 1-1 A17\n", "", () => {
    result = run_command("log pins --short {number}")
    expect result.exit_code == 2 and result.stdout == ""
  })
}
