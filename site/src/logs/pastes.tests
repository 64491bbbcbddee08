expect split("a\r\n\r\n\u{1b}[1;31mb\u{1b}[0m c\n \n") == ["a", "", "b c"]

test "a terminal's other codes leave nothing behind in a line" {
  expect split("\u{1b}[2K\u{1b}[1G02:14:07 a") == ["02:14:07 a"]
  expect split("\u{1b}(B\u{1b}[m2027-01-07 02:14:09 b") == ["2027-01-07 02:14:09 b"]
}
