part of lines

proof fn lines_skip_the_mark(file: Str) {
  claim file.lines().map(line => line.bytes) == without_byte_order_mark(file).line_list()
}
