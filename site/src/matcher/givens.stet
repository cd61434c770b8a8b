// What a run of the matcher has to work within.
import ../rules/club { Club, Owner }
import ../rules/hand_outs { HandOuts, bound_owner }
import ../rules/lots { LotId }
import ../rules/pins { Pin }

// `cash_limit` is in pence.
pub data Givens {
  club: read Club,
  pins: [Pin] = [],
  hand_outs: HandOuts = HandOuts {},
  cash_limit: Int,
}

// A run has as many pins as its number, and the marks that were made before it.
pub fn Givens.for_run(self, run: Int) -> Givens {
  Givens {
    club: @club,
    pins: @pins[..run],
    hand_outs: @hand_outs.heeded_by(run),
    cash_limit: @cash_limit,
  }
}

// Who has to get the lot, or none if that's up to the matcher.
pub fn Givens.bound_owner(self, lot: LotId) -> Owner? { bound_owner(@pins, @hand_outs, @club, lot) }

// These owners, but with each lot that's pinned or handed out put where it has to be.
pub fn Givens.imposed_on(self, owners: [Owner]) -> List<Owner> {
  require owners.size == @club.lots.size
  claim result.size == owners.size
  claim every i, lot in @club.lots {
    result[i] == (bound_owner(@pins, @hand_outs, @club, lot.id) else owners[i])
  }

  List.filled_by(owners.size, lot => @bound_owner(@club.lots[lot].id) else owners[lot])
}
