import random
import ./rows { read_row }

test "the page's own headings are known, in every column" {
  for list in ListKind.all {
    row = read_row(list.headings().join(", "))
    expect is_heading(row, list) and familiar_headings(row, list) == row.cells.size
  }
}

test "headings may be worded in other ways" {
  expect is_heading(read_row("Set, Value, Condition, Price, Pair/block"), :stamps)
  expect is_heading(read_row("Who, STAKE"), :members)
  expect is_heading(read_row("Country\tFace value\tGrade\tAgreed price (£)\t"), :stamps)
}

test "a row with figures, or with only a few familiar words, isn't headings" {
  expect not is_heading(read_row(each("Name, 40", "Ann, forty", "Name, tba", "Name")), :members)
  expect not is_heading(read_row("Ann, Set, Penny Black"), :gaps)
  stamp = each(
    "B, Stamp, fine, tba",
    "Set, Stamp, fine, tba",
    "Stamp, Set, Condition, Value",
    "Set, Stamp, Condition, 4",
    "Owl set, Red stamp, fine, no value",
  )
  expect not is_heading(read_row(stamp), :stamps)
}

test "the page's own headings are skipped in their own order, and in no other" (seed: u32) {
  var rng = random.new(seed)
  for list in ListKind.all {
    var headings = list.headings()
    rng.shuffle(edit headings)
    expect is_heading(read_row(headings.join(", ")), list) == (headings == list.headings())
  }
}
