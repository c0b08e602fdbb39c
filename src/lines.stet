// Splits the program's text files into lines, and decides which of those are skipped or refused.
part proofs/lines

pub data Line { number: Int, text: [u8] }

// Something that's wrong with a line, in words for the user.
pub data Mistake { line_number: Int, message: Text }

// A draft or a rename is rejected whole, for these mistakes.
pub data Rejected { mistakes: List<Mistake> }

// The pin file, a draft and a rename all have the format `pins`.
pub type Format = log | pins

// Each line is trimmed, and then treated like this:
//
//                                 log      pins
//   a blank line                  skipped  skipped
//   a comment (# first)           skipped  skipped
//   a comment with a CR inside    skipped  refused
//   an entry                      parsed   parsed
//   an entry with a CR inside     parsed   refused
//
// A line with a carriage return may be a whole file that was saved with CR line endings, whose
// names would be lost in a comment. But a log has to take whatever bytes a board reports.
fn is_refused(text: [u8], format: Format) -> Bool { format is :pins and text.has('\r') }

pub fn is_skipped(text: [u8], format: Format) -> Bool {
  text.is_empty() or (text.starts_with("#") and not is_refused(text, format))
}

// Fails if the format refuses this line.
pub fn Line.check(self, format: Format) {
  if is_refused(@text, format) {
    fail @mistake("there's a carriage return inside this line, but lines must end with LF or CR LF")
  }
}

// The trimmed line isn't skipped in the format `pins`.
pub spec fn is_entry(text: [u8]) -> Bool { text.size > 0 and (text[0] != '#' or text.has('\r')) }

pub spec fn entries_among(all: [[u8]]) -> [[u8]] {
  all.map(line => line.trim()).filter(text => is_entry(text))
}

pub spec fn without_byte_order_mark(file: [u8]) -> [u8] { file.strip_prefix("\u{feff}") else file }

// What `entries` finds for `pins`, without the line numbers, which change when files are joined.
pub spec fn entry_texts(file: [u8]) -> [[u8]] {
  entries_among(without_byte_order_mark(file).line_list())
}

pub spec fn events_among(all: [[u8]]) -> [[u8]] {
  all.map(line => line.trim()).filter(text => text.size > 0 and text[0] != '#')
}

// What `entries` finds in a log, where every comment is skipped.
pub spec fn event_texts(log: [u8]) -> [[u8]] {
  events_among(without_byte_order_mark(log).line_list())
}

// Some line has a carriage return with text on both sides, so an editor may show it as two.
pub spec fn has_hidden_line(file: [u8]) -> Bool {
  any line in without_byte_order_mark(file).line_list() { line.trim().has('\r') }
}

// Returns the lines that aren't skipped, trimmed. One that's refused is among them, so that its
// mistake is reported in its turn.
pub fn entries(file: [u8], format: Format) -> List<Line> {
  claim result.map(line => line.text)
    == if format is :log { event_texts(file) } else { entry_texts(file) }
  claim every line in result { line.text == line.text.trim() }

  body = file.strip_prefix("\u{feff}") else file
  var found = List<Line>()
  for index, line in body.lines() {
    invariant found.map(entry => entry.text)
      == if format is :log {
        events_among(without_byte_order_mark(file).line_list()[..index])
      } else {
        entries_among(without_byte_order_mark(file).line_list()[..index])
      }

    text = line.trim()
    if is_skipped(text, format) { continue }
    found.push(Line { number: index + 1, text })
  }

  found
}

// The text is one line, with or without its ending, or it's empty.
pub spec fn is_one_line(text: [u8]) -> Bool {
  every at in 0..text.size - 1 { text[at] != '\n' }
}

// Joining these wouldn't make one line run into the next.
pub spec fn are_whole(all: [[u8]]) -> Bool {
  every at, line in all {
    is_one_line(line) and (at == all.size - 1 or line.size == 0 or line.ends_with("\n"))
  }
}

// Returns every line, with its ending.
pub fn with_endings(body: Str) -> List<Str> {
  claim result.join("") == body and are_whole(result)

  body.split_inclusive('\n')
}

// Adds whole lines to a file, whose last line may not have been ended.
pub fn append(file: Str, more: Str) -> Text {
  claim result.starts_with(file) and result.ends_with(more)

  // No line runs into another, or into a comment.
  claim if not more.starts_with("\u{feff}") {
    entry_texts(result) == entry_texts(file) + entry_texts(more)
  }

  proof entries_join(file, more)

  // If the last line is open, ending it keeps its entry.
  proof ending_a_line_changes_nothing(file)
  proof entries_join(file + "\n", more)  // The ended file joins like any other.

  if file.is_empty() or more.is_empty() or file.ends_with("\n") {
    file + more
  } else {
    file + "\n" + more
  }
}

pub fn Line.mistake(self, message: Str) -> Mistake { Mistake { line_number: @number, message } }

expect entries("\u{feff}a\r\n\n  # note\n b # c ", each(Format.all))
  == [Line { number: 1, text: "a" }, Line { number: 4, text: "b # c" }]

expect entries("# a\rb", :log).is_empty()
expect entries("# a\rb", :pins) == [Line { number: 1, text: "# a\rb" }]
