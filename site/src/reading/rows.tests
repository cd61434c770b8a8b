test "cells may be separated by tabs, commas or semicolons" {
  expect read_row("Birds, 1931\t1d\t£1,200").cells == ["Birds, 1931", "1d", "£1,200"]
  expect read_row(`Birds , 1d, "£1,200"`).cells == ["Birds", "1d", "£1,200"]
  expect read_row("Ann; Birds; 1d, 2d").cells == ["Ann", "Birds", "1d, 2d"]
}

test "a spreadsheet's empty row is blank" { expect read_row(each("", "\t\t", " , ")).is_blank() }

test "a quotation mark that's never closed is reported" {
  expect read_row(`"Birds, 1d`) fails Unreadable { .. }
}
