// Two runs at once lose no pin, and no text that the user wrote.
import sim
import server/scenarios { CommandResult, check_concurrent, read_file, run_command, write_file }
import ../main { with_files }
import ./harness { finish, run_editing, start_editing, twins }

with scenarios

// Returns the exit codes of two runs whose editors save these texts, and close at the same moment.
fn close_together(texts: [Text], options: Str = "") -> [Int; 2] {
  (first, first_path) = start_editing(wait: 1m + 1s, options: options)
  (second, second_path) = start_editing(options: options)
  write_file(first_path, texts[0])
  write_file(second_path, texts[1])
  [finish(first).exit_code, finish(second).exit_code]
}

test "two runs whose editors close together both keep their pins" {
  with_files(twins, "", () => {
    expect close_together(["1 A = left\n", "2 A = right\n"]) == [0, 0]
    expect run_command("log pins") == CommandResult { stdout: "1 A = left\n2 A = right\n" }
  })
}

test "of two runs that can't both be saved, one wins and the other's text is kept" {
  (options, kept_file, other) = each(
    ("", "pins.draft", "1 A = right\n"),           // The drafts are for one board.
    ("", "pins.draft", "2 A = left\n"),            // They have one name.
    ("--rename", "pins.rename", "2 A = right\n"),  // Any change to the pin file rejects a rename.
  )
  texts: List<Text> = ["1 A = left\n", other]
  with_files(twins, "", () => {
    codes = simulate(only: [], () => {
      sim.set_max_delay(0s)  // So the editors open on time, and close at the same moment.
      close_together(texts, options)
    })

    expect codes.sorted() == [0, 1]
    (won, lost) = if codes[0] == 0 { (texts[0], texts[1]) } else { (texts[1], texts[0]) }
    expect read_file("pins") == won
    expect read_file(kept_file) is some(kept) and kept.contains(lost)
  })
}

test "one run doesn't lose a text that another has kept" {
  (options, kept_file, wrong, rejected) = each(
    ("", "pins.draft", "1 A = a\n1 A = b\n", "2 A = x\n2 A = y\n"),
    ("--rename", "pins.rename", "1 A left\n", "oops\n"),
  )
  (text, exit_code) = each(("1 A = left\n", 0), (wrong, 1))
  with_files(twins, "", () => {
    (slow, path) = start_editing(wait: 2m, options: options)
    write_file(path, text)
    expect run_editing(rejected, options: options).exit_code == 1
    expect finish(slow).exit_code == exit_code
    expect read_file(kept_file) == text + rejected
  })
}

test "two renames at once act as if they took turns" {
  other = each("2 A = second\n", "2 A = first\n", "1 A =\n", "1 A = left\n")
  with_files(twins, "1 A = left\n", () => {
    write_file("new", "1 A = first\n")
    write_file("other", other)
    check_concurrent("log pins --rename-from new", "log pins --rename-from other")
  })
}
