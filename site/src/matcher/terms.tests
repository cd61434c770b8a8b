import random
import ../fixtures/clubs { club_of, small_club }
import ../fixtures/requests { pin_on }
import ../report/by_hand { values_held }
import ../rules/hand_outs { HandOuts }

fn rarities() -> Club {
  stamps = ["A, 1d, fine, 100", "A, 2d, fine, 30", "A, 3d, fine, 10", "A, 4d, fine, 10"]
  club_of(["Ann, 1", "Ben, 1"], stamps, [])
}

test "a lot that no share has room for is left over, and that may leave no room for the next" {
  terms = terms_for(Givens { club: rarities(), cash_limit: 499 })
  expect terms.standings == [:too_valuable, :too_valuable, :free, :free]
  expect terms.targets == [1000, 1000]
}

test "a lot that just fits the cash limit is shared out" {
  expect terms_for(Givens { club: rarities(), cash_limit: 500 }).standings
    == [:too_valuable, :free, :free, :free]
}

test "a poor copy is left over unless somebody would take it" {
  stamps = ["A, 1d, poor, 1", "A, 2d, poor, 1", "A, 3d, poor, 1"]
  club = club_of(["Ann, 1", "Ben, 1, good"], stamps, ["Ann, A, 1d", "Ben, A, 2d"])
  expect terms_for(Givens { club, cash_limit: 500 }).standings == [:free, :too_poor, :too_poor]
}

test "when a pin overfills one share, the others split the rest by their stakes" {
  stamps = ["A, 1d, fine, 100", "A, 2d, fine, 6", "A, 3d, fine, 6"]
  club = club_of(["Ann, 1", "Ben, 1", "Cy, 3"], stamps, [])
  terms = terms_for(Givens { club, pins: [pin_on(club, 0, "Ben")], cash_limit: 100 })
  expect terms.standings == [:pinned(:member(1)), :free, :free]
  expect terms.targets == [300, 10_000, 900]
}

test "a lot is shared out just if someone could take it on top of their pins" (seed: u32) {
  var rng = random.new(seed)
  (club, limit) = (small_club(seed), rng.between(100, 600))
  pins = List.filled_by(
    rng.below(6),
    _ => pin_on(club, rng.below(7), club.members.get(rng.below(4))?.name),
  )
  standings = terms_for(Givens { club, pins, cash_limit: limit }).standings
  pinned = values_held(club, standings.map(it => fixed_owner(it) else Owner.leftover))
  for lot, standing in standings {
    if standing is not :free | :too_valuable { continue }
    loose = club.lot_positions().filter(it => it == lot or standings[it] == :free)
    shares = fair_shares(pinned.sum() + loose.sum(it => club.lots[it].value()), club.stakes())
    least_bills = List.filled_by(3, i => pinned[i] + club.lots[lot].value() - shares[i])
    expect (standing == :free) == least_bills.any(bill => bill <= limit)
  }
}

test "a handed-out lot takes up a share and its room just as a pinned one does" (seed: u32) {
  var rng = random.new(seed), hand_outs = HandOuts {}
  (club, limit) = (small_club(seed), rng.below(600))
  pins = List.filled_by(rng.below(6), lot => pin_on(club, lot, club.members[rng.below(3)].name))
  for each_pin in pins { hand_outs.mark(each_pin.lot, each_pin.member, 0) }

  (pinned, handed) = (
    terms_for(Givens { club, pins, cash_limit: limit }),
    terms_for(Givens { club, hand_outs, cash_limit: limit }),
  )
  expect handed.targets == pinned.targets
  expect handed.standings.map(it => fixed_owner(it)) == pinned.standings.map(it => fixed_owner(it))
}
