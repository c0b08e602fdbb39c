// A carriage return inside a line is a mistake in every file but the log.
import server/scenarios { CommandResult, read_file, run_command, write_file }
import ../main { with_files }
import ./expected { bad_ending, changed, garbled, kept_message, not_renamed, rename_kept }
import ./harness {
  editor_text, finish, rename_from, run_editing, run_renaming, start_editing, twins,
}

with scenarios

test "a CR is no mistake inside a log's line, or at the end of a pin's" {
  log = "# noise\rmore noise\nplug 1 A\rB\nunplug 1 AB\nplug 2 C\r\n"
  with_files(log, "1 = probe\r", () => {
    expect run_command("log pins")
      == CommandResult { stdout: "1 = probe\n2 C = serial-C\n", stderr: garbled(2, "1") }
  })
}

test "a pin that follows a comment and a CR is a mistake" {
  with_files("plug 1 A\n", "* B = scope\n# bench\r* A = dut\r", () => {
    expect run_command("log pins") == CommandResult { exit_code: 1, stderr: bad_ending("pins", 2) }
  })
}

test "a rename's file may have CR LF line endings, but not CR alone" {
  with_files("plug 1 A\nplug 2 B\n", "# bench\r\n* A = old\r\n* B = scope\r\n", () => {
    expect rename_from("# bench\r1 A = lost\r")
      == CommandResult { exit_code: 1, stderr: bad_ending("new", 1) + not_renamed }
    expect rename_from("# bench\r\n1 A = dut\r\n2 B = scope\r\n")
      == CommandResult { stdout: "1 A = dut\n2 B = scope\n", stderr: changed("* A = old", "dut") }
    expect read_file("pins") == "# bench\r\n* A = dut\r\n* B = scope\r\n"
  })
}

test "text that the editor saves with CR line endings is rejected and kept" {
  (options, kept, message) =
    each(("", "pins.draft", kept_message), ("--rename", "pins.rename", rename_kept))
  with_files(twins, "", () => {
    (process, path) = start_editing(options: options)
    text = editor_text(path).replace("\n1 A = ", "\n1 A = left").replace("\n", "\r")
    write_file(path, text)
    expect finish(process) == CommandResult { exit_code: 1, stderr: bad_ending(kept, 1) + message }
    expect read_file("pins") == "" and read_file(kept) == text
  })
}

const endings: List<Text> = ["\n", "\r\n", "\r", "\r\r\n", "\n\r", " \r\t", "\r \n", "\r\r"]

type NamesIn = pin_file | draft | rename | rename_file

test "however the lines end, each name is given, or the lines that ran together are reported" (
  drawn: [u8; 5],
  has_comments: [Bool; 3],
) {
  source = each(NamesIn.all)
  comments = has_comments[..].map(has_one => if has_one { "# note" } else { "" })
  var text = "", run_together = Set<Int>(), last_line_number = 0
  for at, words in [comments[0], "1 A = left", comments[1], "2 A = right", comments[2]] {
    line_number = text.count("\n") + 1
    if words != "" and replace(edit last_line_number, line_number) == line_number {
      run_together.add(line_number)
    }

    text.add(words + endings[drawn[at] % endings.size])
  }

  with_files(twins, if source is :pin_file { text[..] } else { "" }, () => {
    (result, file, last_message) = match source {
      :pin_file => (run_command("log pins"), "pins", "")
      :draft => (run_editing(text), "pins.draft", kept_message)
      :rename => (run_renaming(text), "pins.rename", rename_kept)
      :rename_file => (rename_from(text), "new", not_renamed)
    }

    if run_together.is_empty() {
      expect result == CommandResult { stdout: "1 A = left\n2 A = right\n" }
    } else {
      // A pin file is read only as far as its first mistake.
      reported = run_together.keys()[..if source is :pin_file { 1 } else { run_together.size }]
      stderr = reported.map(line_number => bad_ending(file, line_number)).join("") + last_message
      expect result == CommandResult { exit_code: 1, stderr }
      expect read_file(file) == text and (source is :pin_file or read_file("pins") == "")
    }
  })
}
