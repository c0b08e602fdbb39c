part of lines

proof fn line_lists_join(file: [u8], more: [u8]) {
  require file.size == 0 or file[file.size - 1] == '\n'
  decreases file.size

  claim (file + more).line_list() == file.line_list() + more.line_list()

  if file.size > 0 { line_lists_join(file[file.find_or_end('\n') + 1..], more) }
}

proof fn entries_among_join(a: [[u8]], b: [[u8]]) {
  claim entries_among(a + b) == entries_among(a) + entries_among(b)
}

// A byte order mark is only dropped at the start of a file, so `more` mustn't have one.
pub proof fn entries_join(file: [u8], more: [u8]) {
  claim if (file.size == 0 or file.ends_with("\n")) and not more.starts_with("\u{feff}") {
    entry_texts(file + more) == entry_texts(file) + entry_texts(more)
  }

  if file.ends_with("\n") {
    spec body = without_byte_order_mark(file)
    prove without_byte_order_mark(file + more) == body + more
    line_lists_join(body, more)  // No line spans the two files.
  }
}

// Says what `trim` returns, for text whose ends are known.
pub proof fn trims_to(text: [u8], start: Int, end: Int) {
  require 0 <= start <= end <= text.size
  require every i in 0..start { text[i].is_space() }
  require every i in end..text.size { text[i].is_space() }
  require start == end or not (text[start].is_space() or text[end - 1].is_space())

  claim text.trim() == text[start..end]
}

proof fn trim_drops_a_return(line: [u8]) {
  require line.size > 0, line[line.size - 1] == '\r'

  claim line[..line.size - 1].trim() == line.trim()
}

// Adding LF after a final CR makes that CR part of the line ending, but it was trimmed anyway.
proof fn ended_lines_trim_alike(file: [u8]) {
  require file.size > 0, file[file.size - 1] != '\n'
  decreases file.size

  claim entries_among((file + "\n").line_list()) == entries_among(file.line_list())

  spec end = file.find_or_end('\n')
  if end < file.size {
    spec head = file[..end + 1]
    spec rest = file[end + 1..]
    prove file == head + rest and file + "\n" == head + (rest + "\n")
    line_lists_join(head, rest + "\n")
    entries_among_join(head.line_list(), rest.line_list())
    entries_among_join(head.line_list(), (rest + "\n").line_list())
    ended_lines_trim_alike(rest)
  } else {
    prove file.line_list() == [file]  // This is the last line, which is the one that's open.
    if file[end - 1] == '\r' {
      trim_drops_a_return(file)
    } else {
      prove (file + "\n").line_list() == [file]
    }
  }
}

proof fn ending_a_line_changes_nothing(file: [u8]) {
  claim if not file.ends_with("\n") { entry_texts(file + "\n") == entry_texts(file) }

  spec body = without_byte_order_mark(file)
  prove without_byte_order_mark(file + "\n") == body + "\n"
  if body.size > 0 and not file.ends_with("\n") { ended_lines_trim_alike(body) }
}

pub proof fn one_line(text: [u8]) {
  require every byte in text { byte >= ' ' }
  require not text.starts_with("\u{feff}"), is_entry(text.trim())

  claim entry_texts(text + "\n") == [text.trim()]
}

proof fn one_line_is_one_entry(line: [u8]) {
  require is_one_line(line)

  claim entries_among(line.line_list()) == entries_among([line])

  if line.size > 0 {
    if line[line.size - 1] == '\n' {
      spec open = line[..line.size - 1]
      prove line == open + "\n"
      prove line.trim() == open.trim()
      if open.size > 0 {
        ended_lines_trim_alike(open)
        prove open.line_list() == [open]
      }
    } else {
      prove line.line_list() == [line]
    }
  }
}

pub proof fn whole_lines_join(all: [[u8]]) {
  require are_whole(all)
  decreases all.size

  spec text = all.join("")
  claim entries_among(text.line_list()) == entries_among(all)
  claim if text.starts_with("\u{feff}") {
    any line in all { line.starts_with("\u{feff}") }
  }

  claim if every line in all { line.size == 0 or line.ends_with("\n") } {
    text.size == 0 or text.ends_with("\n")
  }

  if all.last() is some(last) {
    spec before = all[..all.size - 1]
    whole_lines_join(before)
    prove text == before.join("") + last
    line_lists_join(before.join(""), last)  // The earlier lines have all been ended.
    one_line_is_one_entry(last)
    entries_among_join(before.join("").line_list(), last.line_list())
    entries_among_join(before, [last])
  }
}
