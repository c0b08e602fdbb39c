// What the program's text files have in common: one entry on each line, and comments.

pub data Line { number: Int, text: Str }

// Something that's wrong with a line, in words for the user.
pub data Mistake { line_number: Int, message: Text }

// Returns the lines that aren't blank or comments, trimmed.
pub fn entries(file: Str) -> List<Line> {
  var found = List<Line>()
  for index, line in file.lines() {
    text = line.trim()
    if text.is_empty() or text.starts_with("#") { continue }
    found.push(Line { number: index + 1, text })
  }

  found
}

// Adds whole lines to a file, whose last line may not have been ended.
pub fn append(file: Str, more: Str) -> Text {
  claim result.starts_with(file) and result.ends_with(more)

  if file.is_empty() or more.is_empty() or file.ends_with("\n") {
    file + more
  } else {
    file + "\n" + more
  }
}

pub fn Line.mistake(self, message: Str) -> Mistake { Mistake { line_number: @number, message } }

expect entries("\u{feff}a\r\n\n  # note\n b # c ")
  == [Line { number: 1, text: "a" }, Line { number: 4, text: "b # c" }]
