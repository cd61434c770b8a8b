// What each pin changed, against the division as it stood just before that pin.
import ../matcher/runs { Outcome }
import ../rules/album { finished_pages, is_finished }
import ../rules/club { AlbumPage, Club, Owner }
import ../rules/division { Division }
import ../rules/pins { Pin, Pins }
import ../rules/settlement { settle }

pub data Effect {
  lost: List<AlbumPage>,
  won: List<AlbumPage>,
  other_lots_moved: Int,
  cash_before: Int,
  cash_after: Int,
}

pub type PinState = held(Effect) | lot_is_gone | member_is_gone

pub data PinCost { pin: Pin, state: PinState }

pub fn pin_costs(outcome: Outcome) -> List<PinCost> {
  pins = outcome.division.pins.all
  List.filled_by(pins.size, i => PinCost {
    pin: pins[i],
    state: state_of(pins[i], outcome.division.club, outcome.runs[i], outcome.runs[i + 1]),
  })
}

// The sets that would be finished if there were no pins, and now aren't.
pub fn lost_to_pins(outcome: Outcome) -> List<AlbumPage> {
  finished_only_in(outcome.division.club, outcome.runs[0], outcome.division.owners)
}

fn state_of(pin: Pin, club: Club, before: [Owner], after: [Owner]) -> PinState {
  // The sets shown as lost and won are exactly those that changed in the albums.
  claim if result is :held(effect) {
    every page: AlbumPage {
      (was, now) = (is_finished(club, before, page), is_finished(club, after, page))
      effect.lost.has(page) == (club.pages.has(page) and was and not now)
        and effect.won.has(page) == (club.pages.has(page) and now and not was)
    }
  }

  pinned = club.position_of(pin.lot) else return :lot_is_gone
  if pin.owner(club) is none { return :member_is_gone }

  :held(Effect {
    lost: finished_only_in(club, before, after),
    won: finished_only_in(club, after, before),
    other_lots_moved: club.lot_positions()
      .count(lot => lot != pinned and before[lot] != after[lot]),
    cash_before: cash_under(club, before),
    cash_after: cash_under(club, after),
  })
}

fn finished_only_in(club: Club, owners: [Owner], others: [Owner]) -> List<AlbumPage> {
  finished_otherwise = finished_pages(club, others)
  finished_pages(club, owners).filter(page => not finished_otherwise.has(page))
}

fn cash_under(club: Club, owners: [Owner]) -> Int {
  settle(Division(club, Pins(), owners)).cash_in()
}
