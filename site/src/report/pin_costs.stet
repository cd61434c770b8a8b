// What each pin changed, against the division as it stood just before that pin.
import ../matcher/runs { Outcome }
import ../rules/album { fills_page, finished_pages }
import ../rules/club { AlbumPage, Club, Owner }
import ../rules/division { Division }
import ../rules/pins { Pin, Pins }
import ../rules/settlement { settle }

pub data Effect {
  lost: List<AlbumPage>,
  won: List<AlbumPage>,
  other_lots_moved: Int,
  cash_before: Int,
  cash_after: Int,
}

pub type PinState =
  | held
  | replaced
  | lot_is_gone
  | member_is_gone
  // The lot has been handed out to someone else.
  | lot_is_out(holder: Text)
  // It had been, and the division hasn't been made afresh since it was taken back.
  | lot_is_back

pub data PinCost { pin: Pin, state: PinState, effect: Effect }

pub fn pin_costs(outcome: Outcome) -> List<PinCost> {
  claim are_costs_of(result, outcome)

  (club, pins) = (outcome.division.club, outcome.division.pins)
  List.filled_by(pins.all.size, i => PinCost {
    pin: pins.all[i],
    state: state_of(outcome.division, i),
    effect: effect_of(pins.all[i], club, outcome.runs[i], outcome.runs[i + 1]),
  })
}

// Whether each pin has a cost, which compares its run with the one before.
pub spec fn are_costs_of(costs: [PinCost], outcome: Outcome) -> Bool {
  costs.size == outcome.division.pins.all.size and every i, cost in costs {
    cost.pin == outcome.division.pins.all[i]
      and lists_what_changed(
        cost.effect,
        outcome.division.club,
        outcome.runs[i],
        outcome.runs[i + 1],
      )
  }
}

pub spec fn lists_what_changed(
  effect: Effect,
  club: Club,
  before: [Owner],
  after: [Owner],
) -> Bool {
  every page: AlbumPage {
    (was, now) = (fills_page(club, before, page), fills_page(club, after, page))
    effect.lost.has(page) == (club.pages.has(page) and was and not now)
      and effect.won.has(page) == (club.pages.has(page) and now and not was)
  }
}

// The sets that would be finished if there were no pins, and now aren't.
pub fn lost_to_pins(outcome: Outcome) -> List<AlbumPage> {
  finished_only_in(outcome.division.club, outcome.runs[0], outcome.division.owners)
}

fn state_of(division: Division, position: Size) -> PinState {
  (club, pins, pin) = (division.club, division.pins, division.pins.all[position])
  if pins.is_replaced(position) { return :replaced }
  if club.position_of(pin.lot) is none { return :lot_is_gone }
  if division.hand_outs.holder_of(pin.lot) is some(holder) and pin.member != holder {
    return :lot_is_out(holder)
  }

  if pin.owner(club) is none { return :member_is_gone }
  if division.hand_outs.makes_pin_wait(pins.all, pin.lot) { :lot_is_back } else { :held }
}

fn effect_of(pin: Pin, club: Club, before: [Owner], after: [Owner]) -> Effect {
  claim lists_what_changed(result, club, before, after)

  Effect {
    lost: finished_only_in(club, before, after),
    won: finished_only_in(club, after, before),
    other_lots_moved: club.lot_positions()
      .count(lot => club.lots[lot].id != pin.lot and before[lot] != after[lot]),
    cash_before: cash_under(club, before),
    cash_after: cash_under(club, after),
  }
}

fn finished_only_in(club: Club, owners: [Owner], others: [Owner]) -> List<AlbumPage> {
  finished_otherwise = finished_pages(club, others)
  finished_pages(club, owners).filter(page => not finished_otherwise.has(page))
}

fn cash_under(club: Club, owners: [Owner]) -> Int {
  settle(Division(club, Pins(), owners)).cash_in()
}
