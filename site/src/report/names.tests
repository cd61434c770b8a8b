import ../fixtures/clubs { club_of }

test "singles, pairs and blocks are named for what they are" {
  block = "A, 2d, fine, 1, b"
  stamps = ["A, 6d, fine, 1", "A, 1d, fine, 1, p", "A, 2d, good, 1, p", block, block, block]
  club = club_of(["Ann, 1"], stamps, [])
  expect club.lots.map(lot => full_name(club, lot)) == ["A 6d", "A 1d + 2d pair", "A 2d block of 3"]
  expect club.lots.map(condition_of) == ["fine", "fine, good", "fine"]
}

test "names are listed as in a sentence" {
  expect listed(["Ann"]) == "Ann"
  expect listed(["Ann", "Ben", "Cy"]) == "Ann, Ben and Cy"
}
