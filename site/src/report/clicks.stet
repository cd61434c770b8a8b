// The rules on what a pin costs, proved of the reports that are on the page before and after the
// click. They hold for a lot's first pin and for any later one, and across a reload.
import ../matcher/promise { is_harmless, loses_no_set, promise_for }
import ../matcher/runs {
  a_pin_adds_one_run, differ_only_in_new_marks, givens_of, is_one_pin_later,
  new_marks_change_no_run,
}
import ../rules/club { AlbumPage, Club, Owner }
import ../rules/hand_outs { a_new_pin_binds_its_lot, bound_owner }
import ../rules/pins { Pin }
import ./report { Report }

pub proof fn the_cost_is_what_changed(before: Report, pin: Pin, after: Report, page: AlbumPage) {
  require is_one_pin_later(before.outcome, pin, after.outcome)

  spec was = before.finished.has(page)
  spec now = after.finished.has(page)
  claim after.pin_costs.last() is some(cost)
    and cost.pin == pin
    and cost.effect.lost.has(page) == (was and not now)
    and cost.effect.won.has(page) == (now and not was)

  // Nothing is put down to an earlier pin instead.
  claim every i, cost in before.pin_costs {
    after.pin_costs.get(i) is some(same)
      and same.effect.lost.has(page) == cost.effect.lost.has(page)
      and same.effect.won.has(page) == cost.effect.won.has(page)
  }

  a_pin_adds_one_run(before.outcome, pin, after.outcome)
}

// `handed` has the owners that just handing the lot over would leave.
pub proof fn a_harmless_pin_costs_no_set(before: Report, pin: Pin, after: Report, handed: [Owner]) {
  spec club = before.outcome.division.club
  spec owners = before.outcome.division.owners

  require is_one_pin_later(before.outcome, pin, after.outcome)
  require is_handing_over(club, owners, pin, handed)
  require is_harmless(club, before.outcome.cash_limit, owners, handed)

  claim every page in before.finished { after.finished.has(page) }

  // If nobody needs the lot, no set is won either.
  claim if is_unneeded(club, pin) {
    every page in after.finished { before.finished.has(page) }
  }

  a_pin_adds_one_run(before.outcome, pin, after.outcome)
  spec was = before.outcome.division.pins.all
  spec now = after.outcome.division.pins.all
  spec hand_outs = after.outcome.division.hand_outs
  prove every i, lot in club.lots {
    handed[i] == (bound_owner(now, hand_outs, club, lot.id) else owners[i])
  } by {
    a_new_pin_binds_its_lot(was, pin, now, hand_outs, club, lot.id)
  }

  spec givens = givens_of(after.outcome.division, after.outcome.cash_limit)
  prove handed == givens.imposed_on(owners)

  // So the pin is judged harmless, and its run keeps the promise.
  prove promise_for(givens, owners) != :nothing
  prove loses_no_set(club, owners, after.outcome.division.owners)
  if is_unneeded(club, pin) { an_unneeded_lot_fills_no_gap(club, owners, pin, handed) }
}

// Handing out or taking back moves no lot, and changes no set that a pin lost or won.
pub proof fn a_mark_moves_nothing(before: Report, after: Report, page: AlbumPage) {
  require differ_only_in_new_marks(before.outcome, after.outcome)

  claim after.outcome.division.owners == before.outcome.division.owners
  claim every i, cost in before.pin_costs {
    after.pin_costs.get(i) is some(same)
      and same.effect.lost.has(page) == cost.effect.lost.has(page)
      and same.effect.won.has(page) == cost.effect.won.has(page)
  }

  new_marks_change_no_run(before.outcome, after.outcome)
}

pub spec fn is_handing_over(club: Club, owners: [Owner], pin: Pin, handed: [Owner]) -> Bool {
  new_owner = pin.owner(club) else return false
  (any lot in club.lots { lot.id == pin.lot })
    and owners.size == club.lots.size
    and handed.size == club.lots.size
    and every i, lot in club.lots {
      handed[i] == if lot.id == pin.lot { new_owner } else { owners[i] }
    }
}

pub spec fn is_unneeded(club: Club, pin: Pin) -> Bool {
  every lot in club.lots {
    lot.id != pin.lot or every page in club.pages {
      every space in page.gaps { not club.can_fill(lot, page, space) }
    }
  }
}

proof fn an_unneeded_lot_fills_no_gap(club: Club, owners: [Owner], pin: Pin, handed: [Owner]) {
  require is_handing_over(club, owners, pin, handed) and is_unneeded(club, pin)
  claim loses_no_set(club, handed, owners)
}
