import random
import ../fixtures/clubs { small_club }
import ../fixtures/requests { pin_on, request_for }

fn change_at_random(edit request: Request, edit rng: random.Rng) {
  // Zoe isn't a member, and the choice after her is the leftover pile.
  names: List<Text> = ["Ann", "Ben", "Cy", "Zoe"]
  lot = rng.below(7)
  match rng.below(8) {
    0..=3 => request.pins.add(pin_on(request.club, lot, names.get(rng.below(5))))
    4 => request.pins.remove(request.club.lots[lot].id)
    5 => request.draw += 1
    6 => request.cash_limit = rng.below(1200)
    else => request.club = small_club(rng.below(100))
  }
}

test "through any session the pins hold, and reusing earlier runs changes nothing" {
  set_time_limit(2m)
  var rng = random.new(each(0..6)), request = request_for(small_club(0), [])
  var outcome = divide(request, none)
  for _ in 0..12 {
    change_at_random(edit request, edit rng)
    outcome = divide(request, outcome)
    expect outcome == divide(request, none)
    expect outcome.runs.last() == outcome.division.owners
  }
}

test "pinning a lot where it already is moves nothing" {
  club = small_club(3)
  first = divide(request_for(club, []), none)
  :member(member) = first.division.owners[0] else panic("the first lot is shared out")
  pinned = divide(request_for(club, [pin_on(club, 0, club.members[member].name)]), first)
  expect pinned.division.owners == first.division.owners
}

test "lots stay with their holders even if the marks were made on some other division" {
  club = small_club(3)
  var request = request_for(club, [pin_on(club, 0, "Ann")])
  for lot in club.lots[..4] { request.hand_outs.mark(lot.id, "Cy", 1) }

  outcome = divide(request, none)
  expect outcome.runs.all(owners => owners[..4].all(owner => owner == :member(2)))
}
