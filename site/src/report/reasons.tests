import ../fixtures/clubs { club_of }
import ../fixtures/requests { pin_on, request_for }
import ../matcher/runs { divide }
import ../rules/club { Club }
import ../rules/pins { Pin }

const equals = ["Ann, 1", "Ben, 1"]
const two_stamps = ["A, 1d, fine, 5", "B, 1d, fine, 5"]

fn reasons(club: Club, pins: [Pin] = []) -> List<Text> {
  outcome = divide(request_for(club, pins), none)
  reasons_for(outcome).map(reason => reason.in_full())
}

test "finishing a set beats filling a gap" {
  club = club_of(equals, two_stamps, ["Ann, A, 1d, 2d, 3d", "Ben, A, 1d"])
  expect reasons(club)
    == ["It finishes Ben's set. Ann would still be 2 stamps short.", "It makes up Ann's share."]
}

test "if it would finish either set, it goes to whoever has fewer" {
  club = club_of(equals, two_stamps, ["Ann, A, 1d", "Ben, A, 1d", "Ann, B, 1d"])
  expect reasons(club)[0]
    == "It finishes Ben's set. Ann could finish it instead, but would then have 2 sets to Ben's 0."
}

test "a rival who needs the same two stamps isn't said to be short" {
  stamps = ["A, 1d, fine, 3", "A, 2d, fine, 3", "B, 1d, fine, 2"]
  club = club_of(["Ann, 3", "Ben, 1"], stamps, ["Ann, A, 1d, 2d", "Ben, A, 1d, 2d"])
  expect reasons(club)[0]
    == "It finishes Ann's set. Ben has an equal claim, and lost the tie-break."
}

test "a pair goes where both halves are needed" {
  stamps = ["A, 1d, fine, 2, p", "A, 2d, fine, 2, p"]
  club = club_of(equals, stamps, ["Ann, A, 1d, 9d", "Ben, A, 1d, 2d, 9d"])
  expect reasons(club) == ["It fills a gap for Ben. Ann would fill fewer gaps."]
}

test "a small share has no room for a dear stamp" {
  (members, stamps) = (["Ann, 3", "Ben, 1"], ["A, 1d, fine, 30", "B, 1d, fine, 10"])
  expect reasons(club_of(members, stamps, ["Ben, A, 1d"]))[0]
    == "It makes up Ann's share. Ben could finish the set, but that would break the cash limit."
  expect reasons(club_of(members, stamps, ["Ben, A, 1d, 2d"]))[0]
    == "It makes up Ann's share. Ben has more use for it, but that would break the cash limit."
}

test "a lot that its holder doesn't need is judged apart from the holder's set" {
  stamps = ["A, 1d, fine, 30", "A, 2d, fine, 1", "B, 1d, fine, 10"]
  club = club_of(["Ann, 3", "Ben, 1"], stamps, ["Ann, A, 2d", "Ben, A, 1d, 2d"])
  expect reasons(club)[0]
    == "It makes up Ann's share. Ben has more use for it, but that would break the cash limit."
}

test "a member who gets another copy isn't a rival" {
  club = club_of(
    ["Ann, 1, superb", "Ben, 1"],
    ["A, 1d, superb, 5", "A, 1d, fine, 5"],
    ["Ann, A, 1d", "Ben, A, 1d"],
  )
  expect reasons(club) == ["It finishes Ann's set.", "It finishes Ben's set."]
}

test "pins and leftovers say so" {
  stamps = ["A, 1d, fine, 5", "A, 2d, fine, 500", "A, 3d, poor, 1", "A, 4d, fine, 1"]
  club = club_of(equals, stamps, ["Ann, A, 1d, 2d"])
  expect reasons(club, pins: [pin_on(club, 0, "Ben"), pin_on(club, 3, none)]) == [
    "Pinned to Ben. Ann goes without.",
    "It's worth more than any share has room for. Ann goes without.",
    "It's a poor copy that nobody would mount.",
    "Pinned to the leftover pile.",
  ]
}

test "a set that's kept through a pin is the reason, even after more pins that move nothing" {
  club = club_of(
    ["Ann, 1", "Ben, 1", "Cy, 1"],
    ["A, 1d, fine, 3", "B, 1d, fine, 1", "C, 1d, fine, 2", "D, 1d, fine, 3"],
    ["Ben, A, 1d", "Ben, B, 1d", "Ann, B, 1d", "Ann, C, 1d"],
  )
  pins = [pin_on(club, 0, "Cy"), pin_on(club, 2, "Ann"), pin_on(club, 3, "Zoe")]
  expect reasons(club, pins: pins[..each(1..=3)])[1]
    == "It finishes Ann's set. Ben could finish it instead, but Ann's set was already finished before the pin."
}

test "a pin that moves nothing isn't given as the reason for another lot" {
  club = club_of(equals, two_stamps, ["Ann, A, 1d", "Ben, A, 1d", "Ann, B, 1d"])
  expect reasons(club, pins: [pin_on(club, 1, each("Ann", "Zoe"))])[0] == reasons(club)[0]
}

test "a harmless pin that makes room for a rarity doesn't bring it in at the cost of a set" {
  // With the poor copy handed out, each share would be £20, and just have room for the rarity.
  stamps = ["A, 1d, fine, 4", "B, 1d, fine, 4", "C, 1d, poor, 2", "D, 1d, fine, 30"]
  club = club_of(equals, stamps, ["Ann, A, 1d", "Ben, B, 1d", "Ben, D, 1d"])
  pins = [pin_on(club, 2, "Ann"), pin_on(club, 0, "Zoe")]
  expect reasons(club, pins: pins[..each(1, 2)]) == [
    "It finishes Ann's set.",
    "It finishes Ben's set.",
    "Pinned to Ann.",
    "No share had room for it before the pin. There's room now, and pinning it to a member will bring it into their share. Ben goes without.",
  ]
}

test "the cash limit isn't blamed once a pin that may win no set has made room" {
  stamps = ["A, 1d, fine, 14", "B, 1d, poor, 4"]
  club = club_of(["Ann, 3", "Ben, 1"], stamps, ["Ben, A, 1d"])
  expect reasons(club)[0]
    .ends_with("Ben could finish the set, but that would break the cash limit.")
  expect reasons(club, pins: [pin_on(club, 1, "Ann")])[0]
    == "It makes up Ann's share. Ben could finish the set, but pinning a lot that nobody needs leaves the finished sets as they were."
}

test "a kept set is the reason when the rival's other stamp is there for the asking" {
  stamps = [
    "A, 1d, fine, 3", "B, 1d, fine, 1", "C, 1d, fine, 2", "B, 2d, fine, 1, p", "B, 3d, fine, 1, p",
  ]
  (bens_gaps, why_not) = each(
    (
      "Ben, B, 1d, 2d",
      "Ben could finish it instead, but Ann's set was already finished before the pin.",
    ),
    ("Ben, B, 1d, 9d", "Ben would still be 1 stamp short."),
  )

  // Cy has the pair, which fills two gaps in a set that can't be finished.
  gaps = ["Ben, A, 1d", bens_gaps, "Ann, B, 1d", "Ann, C, 1d", "Cy, B, 2d, 3d, 9d"]
  club = club_of(["Ann, 1", "Ben, 1", "Cy, 1"], stamps, gaps)
  expect reasons(club, pins: [pin_on(club, 0, "Cy")])[1] == "It finishes Ann's set. {why_not}"
}

test "the cash limit isn't blamed once a pin that moves nothing has made room" {
  stamps = ["A, 1d, fine, 40", "B, 1d, fine, 35", "C, 1d, fine, 1"]
  club = club_of(["Ann, 4", "Ben, 2", "Cy, 1"], stamps, ["Ann, C, 1d"])

  // Cy's share is £10.86, so he can't give up his only stamp. Of what Ben's pin leaves, it's £8.20.
  expect reasons(club)[2]
    == "It makes up Cy's share. Ann could finish the set, but that would break the cash limit."
  expect reasons(club, pins: [pin_on(club, 1, "Ben")])[2]
    == "It makes up Cy's share. Ann could finish the set, but a pin that moves no lot leaves the rest as it was."
}
