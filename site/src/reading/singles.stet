// Gives each single stamp an id of its own.
import unicode
import ../rules/lots { LotId, Stamp }

// Copies that are alike share this id until they have been through `tell_apart`.
pub fn single_id(set: Str, stamp: Str, condition: Str) -> LotId {
  // No cell holds a line break, so two different stamps can't share a description.
  :single(unicode.name_key("{set}\n{stamp}\n{condition}"), 1)
}

// A value is part of an id only if nothing else tells two copies apart. Copies that match in value
// too are just numbered.
pub fn tell_apart(take stamps: List<Stamp>) -> List<Stamp> {
  // Only the ids of singles change, and no single ends up sharing one.
  claim result.size == (old stamps).size
  claim every i in 0..result.size { is_same_stamp((old stamps)[i], result[i]) }
  claim every later in 0..result.size {
    every earlier in 0..later {
      result[earlier].lot != result[later].lot or result[later].lot is not :single(_, _)
    }
  }

  var values = Map<LotId, Set<Int>>(), counts = Map<Text, Int>()
  for stamp in stamps { values.get_or_insert(stamp.lot, Set()).add(stamp.value) }

  for at, edit stamp in stamps {
    invariant every i in 0..at {
      if stamps[i].lot is :single(name, ordinal) {
        counts.get(name) is some(used) and ordinal <= used
      }
    }

    :single(description, _) = stamp.lot else continue
    is_ambiguous = values.get(stamp.lot) is some(alike) and alike.size > 1
    exact = if is_ambiguous { "{description}\n{stamp.value}" } else { "{description}" }
    edit count = counts.get_or_insert(exact, 0)
    count += 1
    stamp.lot = :single(exact, count)
  }

  stamps
}

pub spec fn is_same_stamp(before: Stamp, after: Stamp) -> Bool {
  after == Stamp { ..before, lot: after.lot }
    and if before.lot is :single(_, _) {
      after.lot is :single(_, _)
    } else {
      after.lot == before.lot
    }
}
