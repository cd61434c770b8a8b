// A pin is harmless if just handing its lot over would break up no finished set, and leave everyone
// within the cash limit. The run for such a pin is held to a promise.
import ../rules/album { is_finished }
import ../rules/club { Club, Owner }
import ../rules/pins { Pin, pinned_owner }
import ./terms { terms_around }

// A harmless pin loses no set. If nobody needs its lot, it wins none either.
pub type Promise = nothing | loses_no_set | changes_no_set

// This is about the last of the pins. `previous` has the owners just before it.
pub fn promise_for(club: Club, pins: [Pin], cash_limit: Int, previous: [Owner]) -> Promise {
  newest = pins.last() else return :nothing
  lot = club.position_of(newest.lot) else return :nothing
  if newest.owner(club) is none { return :nothing }

  handed = handed_over(club, pins, previous)
  if not keeps_sets(club, previous, handed) { return :nothing }
  if not terms_around(club, pins, cash_limit, handed).are_met_by(club, handed) { return :nothing }

  if club.is_needed(club.lots[lot]) { :loses_no_set } else { :changes_no_set }
}

pub fn handed_over(club: Club, pins: [Pin], owners: [Owner]) -> List<Owner> {
  List.filled_by(owners.size, lot => pinned_owner(pins, club, club.lots[lot].id) else owners[lot])
}

pub fn keeps_sets(club: Club, before: [Owner], after: [Owner]) -> Bool {
  club.pages.all(page => is_finished(club, after, page) or not is_finished(club, before, page))
}
