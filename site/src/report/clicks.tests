import random
import ../fixtures/clubs { crowded_club }
import ../fixtures/requests { pin_on, request_for }
import ./by_hand { full_pages, is_within_limit, nobody_needs }
import ./report { report_on }

test "each click costs what it says, and a harmless one nothing, however often a lot is pinned" (
  seed: u32,
) {
  set_time_limit(5m)
  var rng = random.new(seed)
  club = crowded_club(seed, 2 + rng.below(4))
  var request = request_for(club, [], cash_limit: rng.between(100, 600))
  var before = report_on(request, none)
  for _ in 0..5 {
    (lot, member) = (rng.below(4), rng.below(4))
    request.pins.add_after(
      before.division().pins,
      pin_on(club, lot, club.members.get(member)?.name),
    )
    after = report_on(request, before.outcome)

    (was, now) =
      (full_pages(club, before.division().owners), full_pages(club, after.division().owners))
    effect = after.pin_costs[before.pin_costs.size].effect
    expect after.finished == now
    expect effect.lost == was.filter(page => not now.has(page))
    expect effect.won == now.filter(page => not was.has(page))
    expect effect.cash_before == before.settlement.cash_in()
    expect effect.cash_after == after.settlement.cash_in()

    var handed = copy before.division().owners
    handed[lot] = if member < club.members.size { :member(member) } else { :leftover }
    kept = full_pages(club, handed)
    if was.all(page => kept.has(page)) and is_within_limit(club, handed, request.cash_limit) {
      expect effect.lost.is_empty() and (effect.won.is_empty() or not nobody_needs(club, lot))
      expect after.over_limit().is_empty()
    }

    before = after
  }
}
