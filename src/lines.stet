// What the program's text files have in common: one entry on each line, and comments.
part proofs/lines

pub data Line { number: Int, text: [u8] }

// Something that's wrong with a line, in words for the user.
pub data Mistake { line_number: Int, message: Text }

// A draft or a rename is rejected whole, for these mistakes.
pub data Rejected { mistakes: List<Mistake> }

pub spec fn is_entry(text: [u8]) -> Bool { text.size > 0 and (text[0] != '#' or text.has('\r')) }

pub spec fn entries_among(all: [[u8]]) -> [[u8]] {
  all.map(line => line.trim()).filter(text => is_entry(text))
}

pub spec fn without_byte_order_mark(file: [u8]) -> [u8] { file.strip_prefix("\u{feff}") else file }

// What `entries` finds, without the line numbers, which change when files are joined.
pub spec fn entry_texts(file: [u8]) -> [[u8]] {
  entries_among(without_byte_order_mark(file).line_list())
}

// Some line has a carriage return with text on both sides, so an editor may show it as two.
pub spec fn has_hidden_line(file: [u8]) -> Bool {
  any line in without_byte_order_mark(file).line_list() { line.trim().has('\r') }
}

// A trimmed line is blank or a comment. One with a carriage return in it is never passed over here,
// since it may be a whole file that was saved with CR line endings.
pub fn is_skipped(text: [u8]) -> Bool {
  text.is_empty() or (text.starts_with("#") and not text.has('\r'))
}

// Returns the lines that aren't skipped, trimmed.
pub fn entries(file: [u8]) -> List<Line> {
  claim result.map(line => line.text) == entry_texts(file)
  claim every line in result { line.text == line.text.trim() }

  body = file.strip_prefix("\u{feff}") else file
  var found = List<Line>()
  for index, line in body.lines() {
    invariant found.map(entry => entry.text)
      == entries_among(without_byte_order_mark(file).line_list()[..index])

    text = line.trim()
    if is_skipped(text) { continue }
    found.push(Line { number: index + 1, text })
  }

  found
}

// The text is one line, with or without its ending, or it's empty.
pub spec fn is_one_line(text: [u8]) -> Bool {
  every at in 0..text.size - 1 { text[at] != '\n' }
}

// Joining these wouldn't make one line run into the next.
pub spec fn are_whole(all: [[u8]]) -> Bool {
  every at, line in all {
    is_one_line(line) and (at == all.size - 1 or line.size == 0 or line.ends_with("\n"))
  }
}

// Returns every line, with its ending.
pub fn with_endings(body: Str) -> List<Str> {
  claim result.join("") == body and are_whole(result)

  body.split_inclusive('\n')
}

// Adds whole lines to a file, whose last line may not have been ended.
pub fn append(file: Str, more: Str) -> Text {
  claim result.starts_with(file) and result.ends_with(more)

  // No line runs into another, or into a comment.
  claim if not more.starts_with("\u{feff}") {
    entry_texts(result) == entry_texts(file) + entry_texts(more)
  }

  proof entries_join(file, more)

  // If the last line is open, ending it keeps its entry.
  proof ending_a_line_changes_nothing(file)
  proof entries_join(file + "\n", more)  // The ended file joins like any other.

  if file.is_empty() or more.is_empty() or file.ends_with("\n") {
    file + more
  } else {
    file + "\n" + more
  }
}

pub fn Line.mistake(self, message: Str) -> Mistake { Mistake { line_number: @number, message } }

expect entries("\u{feff}a\r\n\n  # note\n b # c ")
  == [Line { number: 1, text: "a" }, Line { number: 4, text: "b # c" }]
