// PINS.draft and PINS.rename never take the place of each other, or of any other file.
import exec { Script }
import file_details
import server/scenarios {
  CommandResult, main_host, read_file, remove_file, run_command, write_file,
}
import ../main { with_files }
import ./harness { finish, rename_from, run_editing, run_renaming, start_editing, twins }

with scenarios

test "a rename leaves the twins' draft alone, and other runs leave the rename's alone" {
  with_files(twins, "", () => {
    write_file("pins.draft", "1 A = draft\n")
    expect run_renaming("oops\n").exit_code == 1
    expect rename_from("1 A = left\n").exit_code == 0
    expect read_file("pins.rename") == "oops\n"
    expect run_renaming("1 A = top\n").exit_code == 0
    expect read_file("pins.draft") == "1 A = draft\n"

    write_file("pins.rename", "oops\n")
    expect run_editing("2 A = right\n") == CommandResult { stdout: "1 A = top\n2 A = right\n" }
    expect read_file("pins.rename") == "oops\n"
  })
}

fn make_link(target: Path, at: Path) {
  main_host().edit_disk(disk => {
    with Fs, Disk, FileInfo, FileControl = edit disk {
      file_details.make_symlink(target, at) catch error { panic("{error}") }
    }
  })
}

test "a link in the draft's place doesn't damage the file that it leads to" {
  with_files(twins, "", () => {
    write_file("notes", "# mine\n")
    make_link("notes", "pins.draft")
    Exec.register("sh", Script {})
    result = run_command("EDITOR=vi log pins")
    expect read_file("notes") == "# mine\n"
    stderr = "stable-names: pins.draft: it's a symbolic link, which isn't followed\n"
    expect result == CommandResult { exit_code: 2, stderr }
    expect Exec.calls.is_empty()
  })
}

// A way for a kept text's path to stand for another file.
type Overlap =
  | kept_to_notes
  | kept_to_pins
  | kept_to_log
  | kept_to_nothing
  | pins_to_kept
  | log_to_kept

fn move_to_kept(name: Str, path: Path, kept: Path) {
  write_file(kept.display(), read_file(name) else panic("{name} is missing"))
  remove_file(name)
  make_link(kept, path)
}

fn set_up(overlap: Overlap, options: Str) {
  kept: Path = if options == "--rename" { "pins.rename" } else { "pins.draft" }
  write_file("notes", "# mine\n")
  match overlap {
    :kept_to_notes => make_link("notes", kept)
    :kept_to_pins => make_link("pins", kept)
    :kept_to_log => make_link("log", kept)
    :kept_to_nothing => make_link("nothing", kept)
    :pins_to_kept => move_to_kept("pins", "pins", kept)
    :log_to_kept => move_to_kept("log", "log", kept)
  }
}

// A link reads as none here, and its file is read under that file's own name.
fn every_file() -> List<Text?> {
  ["log", "pins", "pins.draft", "pins.rename", "notes", "nothing"].map(name => read_file(name))
}

test "if a kept text's path stands for another file, no editor opens and nothing changes" {
  overlap = each(Overlap.all)
  options = each("", "--rename")
  with_files(twins, "3 = probe\n", () => {
    set_up(overlap, options)
    before = every_file()
    Exec.register("sh", Script {})
    result = run_command("EDITOR=vi log pins {options}")
    expect every_file() == before
    expect result.exit_code == 2 and result.stdout == "" and Exec.calls.is_empty()
    expect run_command("log pins --no-edit").stdout == "1 A = port-1\n2 A = port-2\n"
  })
}

test "if that comes about during the edit, the text is printed and nothing changes" {
  overlap = each(Overlap.all)
  options = each("", "--rename")
  text = each("1 A = left\n", "1 A = a\n1 A = b\n")
  with_files(twins, "3 = probe\n", () => {
    (process, path) = start_editing(options: options)
    write_file(path, text)
    set_up(overlap, options)
    before = every_file()
    result = finish(process)
    expect every_file() == before
    expect result.exit_code == 2 and result.stdout == ""
    expect result.stderr.contains("so here it is:\n{text}")
  })
}

test "a pin file that's a link to a draft yet to be made isn't removed with that draft" {
  with_files(twins, "", () => {
    remove_file("pins")
    make_link("pins.draft", "pins")
    text = "1 A = left\n2 A = right\n"
    expect run_editing(text).exit_code == 2
    expect run_command("log pins") == CommandResult { stdout: text }
  })
}
