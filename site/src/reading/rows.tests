test "cells may be separated by tabs, commas or semicolons" {
  expect read_row(1, "Birds, 1931\t1d\t£1,200").cells == ["Birds, 1931", "1d", "£1,200"]
  expect read_row(1, `Birds , 1d, "£1,200"`).cells == ["Birds", "1d", "£1,200"]
  expect read_row(1, "Ann; Birds; 1d, 2d").cells == ["Ann", "Birds", "1d, 2d"]
}

test "a spreadsheet's empty row is blank" { expect read_row(1, each("", "\t\t", " , ")).is_blank() }

test "a quotation mark that's never closed is reported" {
  expect read_row(1, `"Birds, 1d`) fails Unreadable { .. }
}

test "a heading has a familiar word and no figures" {
  expect read_row(1, "Who, STAKE").is_heading(["Name", "Stake"])
  expect not read_row(1, "Name, 40").is_heading(["Name", "Stake"])
  expect not read_row(1, "Ann, forty").is_heading(["Name", "Stake"])
}
