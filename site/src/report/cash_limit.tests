// A small club meets the cash limit whenever it can be met.
import random { Rng }
import ../fixtures/clubs { lists_worth, read_club }
import ../fixtures/requests { pin_on, request_for }
import ../matcher/runs { divide }
import ../reading/lists { Lists }
import ../rules/club { Club }
import ./by_hand { is_within_limit }
import ./report { report_on }

test "fifteen dear stamps are divided within the limit, on every rerun" {
  set_time_limit(2m)
  values = [1686, 1413, 1017, 961, 888, 769, 717, 497, 395, 361, 266, 226, 165, 151, 88]
  members = ["Ann, 1200", "Ben, 2000", "Cy, 2000", "Di, 3200", "Ed, 1200"]
  var request = request_for(read_club(lists_worth(members, values)), [])
  request.draw = each(1..=5)
  report = report_on(request, none)
  expect report.over_limit() == []
  expect report.settlement.balances.all(balance => balance.abs() <= 1000)
  expect report.division().pile(:leftover).is_empty()
}

// Deals out dear lots, and then gives each member a stake that's within £4 of what they were dealt.
// The stakes add up to the values, so that deal meets a limit of £4.
fn dealt_club(members: Int, lots: Int, edit rng: Rng) -> (Club, List<Int>) {
  holders = List.filled_by(lots, lot => if lot < members { Int(lot) } else { rng.below(members) })
  var lists = Lists {}, stakes = List.filled(members, 0)
  for holder in holders {
    pence = rng.between(5000, 200_000)
    lists.stamps.add("A, {rng.below(8)}d, fine, {pence}p\n")
    stakes[holder] += pence
  }

  slack = [0, 150, 400][rng.below(3)]
  stakes[0] += slack
  stakes[1] -= slack
  for member, stake in stakes {
    lists.members.add("Mr {member}, {stake}p\n")
    lists.gaps.add("Mr {member}, A, {rng.below(8)}d, {rng.below(8)}d\n")
  }

  (read_club(lists), holders)
}

test "up to five members and fifteen free lots meet the limit if some division does" (seed: u32) {
  set_time_limit(5m)
  var rng = random.new(seed)
  (members, free, pinned) = (min(5, 2 + rng.below(6)), min(15, 8 + rng.below(12)), rng.below(3))
  (club, holders) = dealt_club(members, free + pinned, edit rng)
  pins = List.filled_by(pinned, lot => pin_on(club, lot, "Mr {holders[lot]}"))
  var request = request_for(club, pins, cash_limit: 400)
  request.draw = 1 + rng.below(5)
  outcome = divide(request, none)
  owners = outcome.division.owners

  // A pin of a lot to where it already is may move nothing.
  if pinned > 0 and outcome.runs[pinned - 1][pinned - 1] == owners[pinned - 1] {
    expect owners == outcome.runs[pinned - 1]
  } else {
    expect is_within_limit(club, owners, 400) and not owners.has(:leftover)
  }
}
