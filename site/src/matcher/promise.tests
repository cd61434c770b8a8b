import ../fixtures/clubs { club_of }
import ../fixtures/requests { pin_on }

// Ann holds the first three lots, which are worth £9, and Ben holds the other £9.
fn promise_after(pins: [(Int, Text?)], cash_limit: Int) -> Promise {
  stamps = ["A, 1d, fine, 4", "B, 1d, fine, 2", "C, 1d, fine, 3", "D, 1d, fine, 9"]
  club = club_of(["Ann, 1", "Ben, 1"], stamps, ["Ann, A, 1d", "Ann, B, 1d, 2d"])
  previous: List<Owner> = [:member(0), :member(0), :member(0), :member(1)]
  made = pins.map(((lot, member)) => pin_on(club, lot, member))
  promise_for(Givens { club, pins: made, cash_limit }, previous)
}

test "a pin that breaks up a set is promised nothing, and one that only opens a gap loses no set" {
  expect promise_after([(0, "Ben")], 1000) == :nothing
  expect promise_after([(1, "Ben")], 1000) == :loses_no_set
}

test "a pin is harmless right up to the cash limit" {
  expect promise_after([(2, "Ben")], 300) == :changes_no_set
  expect promise_after([(2, "Ben")], 299) == :nothing
}

test "a pin to the leftover pile is judged by the smaller shares that it leaves" {
  expect promise_after([(2, none)], 150) == :changes_no_set
  expect promise_after([(2, none)], 149) == :nothing
}

test "once a pin has overfilled a share, later pins are judged by the limit from there" {
  stamps = ["A, 1d, fine, 90", "B, 1d, fine, 2", "C, 1d, fine, 2"]
  club = club_of(["Ann, 1", "Ben, 1", "Cy, 1"], stamps, [])
  pins = [pin_on(club, 0, "Ann"), pin_on(club, 1, "Cy")]
  previous: List<Owner> = [:member(0), :member(1), :member(2)]
  expect promise_for(Givens { club, pins, cash_limit: 200 }, previous) == :changes_no_set
  expect promise_for(Givens { club, pins, cash_limit: 199 }, previous) == :nothing
}
