import random
import ../fixtures/clubs { club_of, crowded_club, read_club, triple_lists }
import ../fixtures/requests { pin_on, request_for }
import ../matcher/runs { Request, divide }

test "each pin is charged only for what it changed" {
  stamps = ["A, 1d, fine, 6", "B, 1d, fine, 4", "C, 1d, fine, 1"]
  club = club_of(["Ann, 1", "Ben, 1"], stamps, ["Ann, A, 1d", "Ben, B, 1d", "Ben, C, 1d"])
  pins = [pin_on(club, 0, "Ben"), pin_on(club, 2, "Ann"), pin_on(club, 1, "Zoe")]
  outcome = divide(request_for(club, pins, cash_limit: 200), none)

  // With Ann's stamp, Ben has no room for his own from set B.
  expect pin_costs(outcome).map(cost => cost.state) == [:held, :held, :member_is_gone]
  expect pin_costs(outcome).map(cost => cost.effect) == [
    Effect {
      lost: club.pages[..2],
      won: [],
      other_lots_moved: 1,
      cash_before: 50,
      cash_after: 150,
    },
    Effect {
      lost: club.pages[2..],
      won: [],
      other_lots_moved: 0,
      cash_before: 150,
      cash_after: 50,
    },
    Effect { lost: [], won: [], other_lots_moved: 0, cash_before: 50, cash_after: 50 },
  ]
  expect lost_to_pins(outcome) == club.pages
}

test "a pin can win one set as it loses another" {
  club = club_of(
    ["Ann, 1", "Ben, 1"],
    ["A, 1d, fine, 5", "B, 1d, fine, 5"],
    ["Ann, A, 1d", "Ben, A, 1d", "Ben, B, 1d"],
  )
  outcome = divide(request_for(club, [pin_on(club, 0, "Ben")]), none)
  effect = pin_costs(outcome)[0].effect
  expect effect.lost == [club.pages[0]] and effect.won == [club.pages[1]]
}

fn random_pins(club: Club, count: Int, edit rng: random.Rng) -> Request {
  pins = List.filled_by(count, _ => {
    pin_on(
      club,
      rng.below(club.lots.size),
      club.members.get(rng.below(club.members.size + 1))?.name,
    )
  })

  request = request_for(club, pins, cash_limit: rng.between(100, 600))
  Request { ..request, draw: 1 + rng.below(5) }
}

fn is_within_limit(outcome: Outcome, owners: [Owner]) -> Bool {
  settlement = settle(Division(outcome.division.club, Pins(), owners))
  settlement.balances.all(balance => balance.abs() <= outcome.cash_limit)
}

// Whether just handing the lot over would break up no set, and leave everyone within the limit.
fn is_harmless(outcome: Outcome, position: Int) -> Bool {
  (club, before) = (outcome.division.club, outcome.runs[position])
  var only_pin = Pins()
  only_pin.add(outcome.division.pins.all[position])
  handed = Division(club, only_pin, before).owners
  finished_only_in(club, before, handed).is_empty() and is_within_limit(outcome, handed)
}

fn check_harmless_pins(outcome: Outcome) {
  club = outcome.division.club
  for i, cost in pin_costs(outcome) {
    if not is_harmless(outcome, i) { continue }
    expect cost.state is :held | :replaced
    effect = cost.effect
    expect effect.lost.is_empty() and is_within_limit(outcome, outcome.runs[i + 1])
    lot = club.lots.first_where(it => it.id == cost.pin.lot) else panic("the pin is held")
    expect effect.won.is_empty() or club.pages.any(page => club.is_of_use(lot, page))
  }

  // The costs come from the runs, and the albums from the division.
  expect outcome.runs.last() == outcome.division.owners
}

test "a pin that handing the lot over would honor never costs a set" (seed: u32) {
  set_time_limit(5m)
  var rng = random.new(seed)
  club = crowded_club(seed, 2 + rng.below(6))
  check_harmless_pins(divide(random_pins(club, 4, edit rng), none))
}

test "nor does it in a large collection, after other pins and a rerun" {
  set_time_limit(5m)
  club = read_club(triple_lists())
  var request = request_for(club, [])
  request.draw = each(2, 3)
  cheap = club.lot_positions()
    .filter(lot => club.lots[lot].value() < 150 and not club.is_needed(club.lots[lot]))
  for i, lot in cheap[..8] {
    request.pins.add(pin_on(club, lot, club.members.get(i % 6)?.name))
  }

  outcome = divide(request, none)
  check_harmless_pins(outcome)
  expect List.filled_by(8, i => is_harmless(outcome, i)).count(it => it) >= 4
}

test "after any other pin, no division finishes more sets, or as many with fewer lost" {
  set_time_limit(2m)
  seed = each(0..120)
  var rng = random.new(seed)
  club = crowded_club(seed, 3)
  outcome = divide(random_pins(club, 1 + seed % 2, edit rng), none)
  (division, last) = (outcome.division, outcome.division.pins.all.size - 1)
  if is_harmless(outcome, last) { return }

  movable = club.lot_positions()
    .filter(lot => division.owners[lot] != :leftover and not division.is_pinned(lot))
  var other = copy division.owners
  for way in 0..3.pow(movable.size) {
    for digit, lot in movable { other[lot] = :member(way / 3.pow(digit) % 3) }
    if not is_within_limit(outcome, other) { continue }
    expect is_within_limit(outcome, division.owners)
    expect harm(club, outcome.runs[last], division.owners) <= harm(club, outcome.runs[last], other)
  }
}

fn harm(club: Club, before: [Owner], after: [Owner]) -> (Int, Int) {
  (club.pages.size - finished_pages(club, after).size, finished_only_in(club, before, after).size)
}

test "after a harmless pin, other lots still move to keep the payments small" {
  stamps = ["A, 1d, fine, 1", "B, 1d, fine, 4", "C, 1d, fine, 5"]
  club = club_of(["Ann, 1", "Ben, 1"], stamps, ["Ann, A, 1d"])
  outcome = divide(request_for(club, [pin_on(club, 1, "Ben")]), none)
  expect pin_costs(outcome)[0].effect
    == Effect { lost: [], won: [], other_lots_moved: 1, cash_before: 0, cash_after: 100 }
}

test "a harmless pin of a lot that somebody needs can win a set" {
  club = club_of(["Ann, 3", "Ben, 1"], ["A, 1d, fine, 14", "B, 1d, poor, 4"], ["Ben, A, 1d"])
  outcome = divide(request_for(club, [pin_on(club, 1, "Ann"), pin_on(club, 0, "Ben")]), none)
  expect is_harmless(outcome, 1)
  expect pin_costs(outcome)[1].effect.won == club.pages
}

test "a replaced pin keeps its cost, and doesn't bind again when the later pin's member has gone" {
  club = club_of(["Ann, 1", "Ben, 1"], ["A, 1d, fine, 5", "B, 1d, fine, 5"], ["Ann, A, 1d"])
  pins = [pin_on(club, 0, each(some("Ben"), none)), pin_on(club, 0, "Zoe")]
  outcome = divide(request_for(club, pins), none)
  expect pin_costs(outcome).map(cost => (cost.state, cost.effect.lost.size, cost.effect.won.size))
    == [(:replaced, 1, 0), (:member_is_gone, 0, 1)]
  expect outcome.division.owners[0] == :member(0) and not outcome.division.is_pinned(0)
}
