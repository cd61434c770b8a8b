import ../matcher/fixtures { club_of, pin, request_for }
import ../matcher/runs { divide }

test "each pin is charged only for what it changed" {
  stamps = ["A, 1d, fine, 6", "B, 1d, fine, 4", "C, 1d, fine, 1"]
  club = club_of(["Ann, 1", "Ben, 1"], stamps, ["Ann, A, 1d", "Ben, B, 1d", "Ben, C, 1d"])
  pins = [pin(club, 0, "Ben"), pin(club, 2, "Ann"), pin(club, 1, "Zoe")]
  outcome = divide(request_for(club, pins, cash_limit: 200), none)

  // With Ann's stamp, Ben has no room for his own from set B.
  expect pin_costs(outcome).map(cost => cost.state) == [
    :held(Effect {
      lost: club.pages[..2],
      won: [],
      other_lots_moved: 1,
      cash_before: 50,
      cash_after: 150,
    }),
    :held(Effect {
      lost: club.pages[2..],
      won: [],
      other_lots_moved: 0,
      cash_before: 150,
      cash_after: 50,
    }),
    :member_is_gone,
  ]
  expect lost_to_pins(outcome) == club.pages
}

test "a pin can win one set as it loses another" {
  club = club_of(
    ["Ann, 1", "Ben, 1"],
    ["A, 1d, fine, 5", "B, 1d, fine, 5"],
    ["Ann, A, 1d", "Ben, A, 1d", "Ben, B, 1d"],
  )
  outcome = divide(request_for(club, [pin(club, 0, "Ben")]), none)
  expect pin_costs(outcome)[0].state is :held(effect)
    and effect.lost == [club.pages[0]]
    and effect.won == [club.pages[1]]
}
