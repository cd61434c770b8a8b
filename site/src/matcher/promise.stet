// A pin is harmless if just handing its lot over would break up no finished set, and leave everyone
// within the cash limit. The run for such a pin is held to a promise.
import ../rules/album { fills_page, is_finished }
import ../rules/club { Club, Owner }
import ../rules/division { Division }
import ../rules/pins { Pins }
import ../rules/settlement { settle }
import ./givens { Givens }
import ./terms { terms_around }

// A harmless pin loses no set. If nobody needs its lot, it wins none either.
pub type Promise = nothing | loses_no_set | changes_no_set

// This is about the last of the pins. `previous` has the owners just before it.
pub fn promise_for(givens: Givens, previous: [Owner]) -> Promise {
  // Every harmless pin is judged so.
  claim if givens.pins.last() is some(pin)
      and pin.owner(givens.club) is not none
      and givens.club.position_of(pin.lot) is some(lot)
      and is_harmless(givens.club, givens.cash_limit, previous, givens.imposed_on(previous)) {
    result
      == if givens.club.is_needed(givens.club.lots[lot]) {
        Promise.loses_no_set
      } else {
        :changes_no_set
      }
  }

  // A pin that breaks up a set never is.
  claim result == :nothing or loses_no_set(givens.club, previous, givens.imposed_on(previous))

  club = givens.club
  newest = givens.pins.last() else return :nothing
  lot = club.position_of(newest.lot) else return :nothing
  if newest.owner(club) is none { return :nothing }

  handed = givens.imposed_on(previous)
  if not keeps_sets(club, previous, handed) { return :nothing }
  if not is_within_limit(givens, handed) { return :nothing }

  if club.is_needed(club.lots[lot]) { :loses_no_set } else { :changes_no_set }
}

// `handed` has the owners once the lot has changed hands, and nothing else has.
pub spec fn is_harmless(club: Club, cash_limit: Int, before: [Owner], handed: [Owner]) -> Bool {
  loses_no_set(club, before, handed)
    and every balance in settle(Division(club, Pins(), handed)).balances {
      -cash_limit <= balance <= cash_limit
    }
}

pub spec fn loses_no_set(club: Club, before: [Owner], after: [Owner]) -> Bool {
  every page in club.pages {
    if fills_page(club, before, page) { fills_page(club, after, page) }
  }
}

pub fn Promise.is_kept(self, club: Club, before: [Owner], after: [Owner]) -> Bool {
  match self {
    :nothing => true
    :loses_no_set => keeps_sets(club, before, after)
    :changes_no_set => keeps_sets(club, before, after) and keeps_sets(club, after, before)
  }
}

fn keeps_sets(club: Club, before: [Owner], after: [Owner]) -> Bool {
  claim result == loses_no_set(club, before, after)

  club.pages.all(page => not is_finished(club, before, page) or is_finished(club, after, page))
}

// The limit is on the payments, unless a pin has overfilled a share. Then it's measured from there.
fn is_within_limit(givens: Givens, owners: [Owner]) -> Bool {
  balances = settle(Division(givens.club, Pins(), owners)).balances
  balances.all(balance => balance.abs() <= givens.cash_limit)
    or terms_around(givens, owners).are_met_by(givens.club, owners)
}
