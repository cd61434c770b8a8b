// A lot is the smallest thing that can change hands: a single stamp, a joined pair or a block.
// The rest of the program only ever hands out lots, so it has no way to tear one apart.
import json { Json }
import ./grade { Grade, Kind }
import ./money { Pence }

// This names a lot within one list of stamps. Pins are saved with it, so a list has to go on giving
// the same ids.
pub type LotId =
  | joined(label: Text)
  // `ordinal` tells apart singles that are otherwise alike.
  | single(description: Text, ordinal: Int)
  // A pinned lot that has left the list. No lot that's in the list has such an id.
  | gone(description: Text, number: Int)

pub LotId is Json

// `set` is a position in the club's sets, and `space` is a position within that set. `kind` is none
// if the condition says neither mint nor used.
pub data Stamp {
  set: Int,
  space: Int,
  condition: Text,
  grade: Grade,
  kind: Kind? = none,
  value: Pence,
  lot: LotId,
}

pub data Lot { id: LotId, stamps: List<Stamp> } where not stamps.is_empty()

pub fn Stamp.is_for(self, set: Int, space: Int) -> Bool { @set == set and @space == space }

// The stamps in a lot are all from one set.
pub fn Lot.set(self) -> Int { @stamps[0].set }

pub fn Lot.value(self) -> Int { @stamps.sum(stamp => stamp.value) }

pub fn Lot.is_poor(self) -> Bool { @stamps.all(stamp => stamp.grade == :poor) }

// Gathers the stamps that are joined to each other.
pub fn bundle(stamps: [Stamp]) -> List<Lot> {
  // Each lot is whole, no lot comes twice, and no stamp is left out.
  claim every lot in result { lot.stamps == stamps.filter(stamp => stamp.lot == lot.id) }
  claim every later in 0..result.size {
    every earlier in 0..later { result[earlier].id != result[later].id }
  }

  claim every stamp in stamps {
    any lot in result { lot.id == stamp.lot }
  }

  var lots = List<Lot>()
  for stamp in stamps {
    if lots.any(lot => lot.id == stamp.lot) { continue }
    lots.push(Lot { id: stamp.lot, stamps: stamps.filter(other => other.lot == stamp.lot) })
  }

  lots
}
