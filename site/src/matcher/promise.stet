// A pin is harmless if just handing its lot over would break up no finished set, and leave everyone
// within the cash limit. The run for such a pin is held to a promise.
import ../rules/album { fills_page, is_finished }
import ../rules/club { Club, Owner }
import ../rules/division { Division }
import ../rules/hand_outs { HandOuts, bound_owner }
import ../rules/pins { Pin, Pins }
import ../rules/settlement { settle }
import ./terms { terms_around }

// A harmless pin loses no set. If nobody needs its lot, it wins none either.
pub type Promise = nothing | loses_no_set | changes_no_set

// This is about the last of the pins. `previous` has the owners just before it.
pub fn promise_for(
  club: Club,
  pins: [Pin],
  hand_outs: HandOuts,
  cash_limit: Int,
  previous: [Owner],
) -> Promise {
  // Every harmless pin is judged so.
  claim if pins.last() is some(pin)
      and pin.owner(club) is not none
      and club.position_of(pin.lot) is some(lot)
      and is_harmless(club, cash_limit, previous, handed_over(club, pins, hand_outs, previous)) {
    result == if club.is_needed(club.lots[lot]) { Promise.loses_no_set } else { :changes_no_set }
  }

  // A pin that breaks up a set never is.
  claim result == :nothing
    or loses_no_set(club, previous, handed_over(club, pins, hand_outs, previous))

  newest = pins.last() else return :nothing
  lot = club.position_of(newest.lot) else return :nothing
  if newest.owner(club) is none { return :nothing }

  handed = handed_over(club, pins, hand_outs, previous)
  if not keeps_sets(club, previous, handed) { return :nothing }
  if not is_within_limit(club, pins, hand_outs, cash_limit, handed) { return :nothing }

  if club.is_needed(club.lots[lot]) { :loses_no_set } else { :changes_no_set }
}

// `handed` has the owners once the lot has changed hands, and nothing else has.
pub spec fn is_harmless(club: Club, cash_limit: Int, before: [Owner], handed: [Owner]) -> Bool {
  loses_no_set(club, before, handed)
    and every balance in settle(Division(club, Pins(), handed)).balances {
      -cash_limit <= balance <= cash_limit
    }
}

pub spec fn loses_no_set(club: Club, before: [Owner], after: [Owner]) -> Bool {
  every page in club.pages {
    if fills_page(club, before, page) { fills_page(club, after, page) }
  }
}

pub fn Promise.is_kept(self, club: Club, before: [Owner], after: [Owner]) -> Bool {
  match self {
    :nothing => true
    :loses_no_set => keeps_sets(club, before, after)
    :changes_no_set => keeps_sets(club, before, after) and keeps_sets(club, after, before)
  }
}

pub fn handed_over(club: Club, pins: [Pin], hand_outs: HandOuts, owners: [Owner]) -> List<Owner> {
  require owners.size == club.lots.size
  claim result.size == owners.size
  claim every i, lot in club.lots {
    result[i] == (bound_owner(pins, hand_outs, club, lot.id) else owners[i])
  }

  List.filled_by(
    owners.size,
    lot => bound_owner(pins, hand_outs, club, club.lots[lot].id) else owners[lot],
  )
}

fn keeps_sets(club: Club, before: [Owner], after: [Owner]) -> Bool {
  claim result == loses_no_set(club, before, after)

  club.pages.all(page => not is_finished(club, before, page) or is_finished(club, after, page))
}

// The limit is on the payments, unless a pin has overfilled a share. Then it's measured from there.
fn is_within_limit(
  club: Club,
  pins: [Pin],
  hand_outs: HandOuts,
  cash_limit: Int,
  owners: [Owner],
) -> Bool {
  settle(Division(club, Pins(), owners)).balances.all(balance => balance.abs() <= cash_limit)
    or terms_around(club, pins, hand_outs, cash_limit, owners).are_met_by(club, owners)
}
