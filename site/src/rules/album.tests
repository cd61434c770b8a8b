import ../fixtures/clubs { club_of }

test "a space is owned, gained or missing, and a copy below the member's standard doesn't count" {
  stamps = [
    "A, 1d, fine, 1", "A, 2d, good, 1", "A, 3d, fine, 1", "A, 4d, fine, 1", "B, 1d, fine, 1",
  ]
  club = club_of(["Ann, 1, fine", "Ben, 1"], stamps, ["Ann, A, 1d, 2d, 3d", "Ben, A, 1d"])
  owners: List<Owner> = [:member(1), :member(0), :member(0), :member(0), :member(0)]
  spaces = List.filled_by(4, space => space_on(club, owners, club.pages[0], space))
  expect spaces == [:missing, :missing, :gained(2), :owned]
  expect finished_pages(club, owners) == [club.pages[1]]
}
