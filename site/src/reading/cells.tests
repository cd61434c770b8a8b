test "conditions are read as collectors write them" {
  expect read_grade("Very  Fine used") == :very_fine
  expect read_grade("VFU") == :very_fine
  expect read_grade("mint superb") == :superb
  expect read_grade("Mint") == :fine
  expect read_grade("good used") == :good
  expect read_grade("damaged") == :poor
  expect read_grade(each("", "lovely", "4.50")) fails Unreadable { .. }
}

test "a condition says mint, used or neither" {
  expect read_kind(each("mint", "Superb  MINT", "MNH", "mm", "mint MM")) == :mint
  expect read_kind(each("used", "used good", "VFU", "fu", "GU")) == :used
  expect read_kind(each("", "very fine", "VF")) is none
}

test "an amount that's missing is told apart from one that's mistyped" {
  expect read_amount("", "stake") fails Unreadable { reason: "The stake is missing." }
  expect read_amount("4.5.0", "value") fails Unreadable {
    reason: "The value “4.5.0” isn't an amount such as 12.50 or 40p.",
  }
}
