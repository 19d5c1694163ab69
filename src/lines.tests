// The SHA-256 of "abc" begins so, by FIPS 180.
expect lines_of("abc\n") == [0xba78_16bf_8f01_cfea]

test "padding, blank lines, order and repeats don't count" {
  expect lines_of("a\nb c\n").size == 2
  expect lines_of("b c\r\n\r\n \t\n\r\t a \t\r\nb c") == lines_of("a\nb c\n")
  expect lines_of(each("", "\n", " \t\r\n\n")) == []
}

test "only a line feed splits, and only spaces, tabs and carriage returns are trimmed" {
  byte = u8(each(1..256))
  expect lines_of(['a', byte, 'b']).size == if byte == '\n' { 2 } else { 1 }
  expect lines_of(['a', byte, 'b']) != lines_of("ab")
  for text in [[byte, 'a'], ['a', byte]] {
    expect (lines_of(text) == lines_of("a")) == (byte is ' ' | '\t' | '\r' | '\n')
  }
}

test "lines are compared by their bytes, which needn't be text" {
  expect lines_of("a\nA\na b\na  b\n").size == 4
  expect lines_of([0xfe, '\n', 0xff]).size == 2
}

test "a zero byte anywhere leaves a file with no lines" {
  var text = copy "a\nb\nc\n".bytes
  text[each(0..6)] = 0
  expect lines_of(text) == []
}
