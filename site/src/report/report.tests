import random
import ../fixtures/clubs { club_of, crowded_club, read_club, small_club }
import ../fixtures/requests { pin_on, request_for }
import ../reading/lists { Lists }
import ./space_notes { note_on }

// Checks a report against the club alone, in the terms that a member would.
fn check(report: Report) {
  (club, settlement) = (report.club(), report.settlement)
  stamps = club.lots.flat_map(lot => lot.stamps)
  expect settlement.received.sum() + report.division().value_of(:leftover)
    == stamps.sum(stamp => Int(stamp.value))
  expect report.ledger.due.sum(payment => payment.pence) == settlement.cash_in()

  // The pins' separate costs add up to what they cost together.
  net_cost = report.pin_costs.sum(cost => cost.effect.lost.size - cost.effect.won.size)
  expect report.finished_without_pins - net_cost == report.finished.size

  for page in club.pages {
    for space in page.gaps { expect note_on(report, page, space).ends_with(".") }
  }
}

test "whatever is pinned, the report adds up and explains every gap" {
  set_time_limit(2m)
  seed = each(0..30)
  var rng = random.new(seed)
  club = each(small_club(seed), crowded_club(seed, 3))
  pins = List.filled_by(
    rng.below(5),
    _ => pin_on(club, rng.below(7), club.members.get(rng.below(4))?.name),
  )
  check(report_on(request_for(club, pins, cash_limit: rng.between(100, 900)), none))
}

test "a thousand stamps are divided within the cash limit" {
  set_time_limit(2m)
  var rng = random.new(1), lists = Lists {}
  for member in 0..5 { lists.members.add("Member {member}, {100 + 70 * member}\n") }
  for set in 0..100 {
    for _ in 0..10 {
      lists.stamps.add("Set {set}, {rng.below(8)}d, fine, {rng.below(2000)}p\n")
    }

    for _ in 0..3 {
      lists.gaps.add("Member {rng.below(5)}, Set {set}, {rng.below(8)}d, {rng.below(8)}d\n")
    }
  }

  report = report_on(request_for(read_club(lists), []), none)
  check(report)
  expect report.division().owners.size == 1000 and report.division().pile(:leftover).is_empty()
  expect report.over_limit().is_empty()
}

test "a lot is left over when a pin has taken the only room for it" {
  stamps = ["A, 2d, fine, 300", "A, 3d, fine, 100", "A, 4d, poor, 300"]
  club = club_of(["Ann, 3", "Ben, 1"], stamps, [])
  report = report_on(request_for(club, [pin_on(club, 2, "Ann")]), none)
  expect report.division().owners == [:leftover, :member(1), :member(0)]
  expect report.ledger.due.is_empty()
}

test "a leftover that a pin has made room for says so, and pinning it hands it out" {
  stamps = ["A, 1d, fine, 65", "A, 2d, fine, 20", "A, 3d, fine, 20", "A, 4d, poor, 8"]
  club = club_of(["Ann, 50", "Ben, 50"], stamps, [])
  pins = [pin_on(club, 3, "Ann"), pin_on(club, 0, "Ben")]
  first = report_on(request_for(club, pins[..1]), none)
  expect first.division().owners[0] == :leftover and first.settlement.balances == [400, -400]
  expect first.reasons[0].in_full()
    == "No share had room for it before the pin. There's room now, and pinning it to a member will bring it into their share."

  second = report_on(request_for(club, pins), none)
  expect second.division().owners == [:member(1), :member(0), :member(0), :member(0)]
  expect second.settlement.balances == [-850, 850]
}

test "two leftovers that only have room together aren't said to have it alone" {
  stamps = ["A, 1d, fine, 100", "A, 2d, fine, 70", "A, 3d, fine, 5", "A, 4d, poor, 8"]
  club = club_of(["Ann, 1", "Ben, 1"], stamps, [])
  pins = [pin_on(club, 3, "Ann"), pin_on(club, 0, "Ben"), pin_on(club, 1, "Ann")]
  reports = [1, 2, 3].map(count => report_on(request_for(club, pins[..count]), none))
  expect reports[0].reasons[..2].all(it => it.why.contains("only if other leftovers come in too"))
  expect reports[1].settlement.balances == [-4350, 4350]
  expect reports[2].division().pile(:leftover).is_empty() and reports[2].over_limit().is_empty()
}

test "the note on a missing space tells of every copy that has been handed out" {
  stamps = ["A, 1d, fine, 5", "A, 1d, good, 4"]
  club = club_of(["Ann, 1", "Ben, 1", "Cy, 1"], stamps, ["Cy, A, 1d"])
  var request = request_for(club, [pin_on(club, 0, "Ann"), pin_on(club, 1, "Ben")])
  request.hand_outs.mark(club.lots[1].id, "Ben", 2)
  expect note_on(report_on(request, none), club.pages[0], 0)
    == "Pinned to Ann. Cy goes without. Another copy has been handed out to Ben."

  request.hand_outs.mark(club.lots[0].id, "Ann", 2)
  expect note_on(report_on(request, none), club.pages[0], 0)
    == "It's been handed out to Ann. Cy goes without. Another copy has been handed out to Ben."
}

test "a pin that disagrees with a hand-out waits, and holds once the lot is back and rerun" {
  club = club_of(["Ann, 1", "Ben, 1"], ["A, 1d, fine, 5"], [])
  var request = request_for(club, [pin_on(club, 0, "Ben")])
  request.hand_outs.mark(club.lots[0].id, "Ann", 1)
  request.hand_outs = request.hand_outs.from_the_start()
  out = report_on(request, none)
  expect out.pin_costs[0].state == :lot_is_out("Ann") and out.division().owners == [:member(0)]

  request.hand_outs.mark(club.lots[0].id, none, 1)
  back = report_on(request, none)
  expect back.pin_costs[0].state == :lot_is_back and back.division().owners == [:member(0)]
  expect back.reasons[0].why == "It makes up Ann's share."

  request.hand_outs = request.hand_outs.from_the_start()
  rerun = report_on(request, none)
  expect rerun.pin_costs[0].state == :held and rerun.division().owners == [:member(1)]
}
