// Crashes and failing disks lose no pin and no text, and hide no change to the pins.
import exec { Script }
import tasks
import server/scenarios {
  CommandResult, check_all_or_nothing, read_file, run_command, set_disk_fault, write_file,
}
import ../main { with_files }
import ./harness { editor_file, finish, run_renaming, start_editing, twins }

with scenarios

test "a text that can't be kept is printed" {
  with_files(twins, "", () => {
    (process, path) = start_editing(options: each("", "--rename"))
    write_file(path, "1 A = left\n")
    set_disk_fault(:full)
    result = finish(process)
    expect result.exit_code == 2 and result.stderr.contains("so here it is:\n1 A = left\n")
    set_disk_fault(:ok)
  })
}

test "after a crash or a disk failure, the old pins are whole and the new ones aren't lost" {
  with_files(twins, "3 = probe\n", () => {
    text = "1 A = left\n2 A = right\n"
    write_file("pins.draft", text)
    Exec.register("sh", Script {})  // This editor leaves the draft as it is.
    result = simulate(() => run_command("EDITOR=vi log pins"))

    is_saved = read_file("pins") == "3 = probe\n" + text
    expect is_saved or (read_file("pins") == "3 = probe\n" and read_file("pins.draft") == text)
    expect is_saved or result.exit_code != 0
    expect run_command("EDITOR=vi log pins") == CommandResult { stdout: text }
  })
}

test "after a crash or a disk failure, a rejected draft is whole and nothing is pinned" {
  with_files(twins, "3 = probe\n", () => {
    text = "1 A = left\n1 A = other\n"
    write_file("pins.draft", text)
    Exec.register("sh", Script {})
    result = simulate(() => run_command("EDITOR=vi log pins"))

    expect result.exit_code != 0 and result.stdout == "" and read_file("pins") == "3 = probe\n"
    expect read_file("pins.draft") == text or read_file("pins.draft") == text + "2 A = \n"
  })
}

test "a rename is saved whole or not at all, whatever fails" {
  with_files(twins + "plug 3\n", "1 A = left\n# note\n2 A = right\n9 = probe\n", () => {
    write_file("new", "1 A = right\n2 A = left\n3 = probe\n")
    check_all_or_nothing("log pins --rename-from new")
  })
}

test "a pin that's gone is reported, even if the folder's sync then fails" {
  with_files("plug 1 A\nplug 2 B\n", "* OLD = dut\n* B = b\n* C = c\n", () => {
    write_file("new", "1 A = dut\n2 B = scope\n")
    set_disk_fault(:error_after(1))  // The new file is synced first.
    result = run_command("log pins --rename-from new")
    set_disk_fault(:ok)
    expect read_file("pins") == "* B = scope\n* C = c\n* A = dut\n"
    expect result == CommandResult {
      exit_code: 2,
      stderr: "stable-names: may have removed the pin * OLD = dut\n"
        + "stable-names: may have changed the pin * B = b to scope\n"
        + "stable-names: pins: the system reported an error\n",
    }
  })
}

// The same as run_renaming, for a run that may be held up, or never get as far as its editor.
fn try_renaming(text: Str) -> CommandResult {
  Exec.register("sh", Script { steps: [:sleep(1m)] })
  (result, _) = tasks.all(
    () => run_command("EDITOR=vi log pins --rename"),
    () => {
      _ = tasks.sleep(30s)
      if editor_file() is some(path) { write_file(path, text) }
    },
  )

  result
}

test "after a crash or a disk failure, a rename is either saved whole or still kept" {
  before = "1 A = left\n9 A = right\n"
  text = "1 A = right\n2 A = left\n"
  with_files(twins, before, () => {
    write_file("pins.rename", text)
    checked = text + "# checked\n"
    result = simulate(() => try_renaming(checked))

    is_saved = read_file("pins") == text
    is_kept = read_file("pins.rename") == text or read_file("pins.rename") == checked
    expect is_saved or (read_file("pins") == before and is_kept)
    expect is_saved or result.exit_code != 0
    expect run_renaming(checked + "# again\n").stdout == text
  })
}

test "whatever fails, a rename that isn't killed reports each pin that it removed or changed" {
  in_editor = each(true, false)
  before = "1 A = left\n2 A = right\n* OLD = dut\n9 = probe\n"
  text = "1 A = dut\n2 A =\n"
  with_files(twins, before, () => {
    write_file("new", text)
    result = simulate(() => {
      if in_editor { try_renaming(text) } else { run_command("log pins --rename-from new") }
    })

    after = read_file("pins") else panic("the pin file is gone")
    for pin in before.lines() {
      expect after.lines().has(pin) or result.stderr.contains(pin) or result.exit_code == 137
    }

    expect not result.stderr.contains("probe")
  })
}
