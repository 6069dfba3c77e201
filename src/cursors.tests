test "a number is a whole run of digits, unless its width is fixed" {
  var cursor = Cursor { line: "202701 a".bytes, at: 0 }
  expect cursor.number(4, 4) is none and cursor.fixed_width_number(7) is none
  expect cursor.fixed_width_number(4) == 2027
  expect cursor.number(1, 2) == 1 and cursor.rest() == " a".bytes
}
