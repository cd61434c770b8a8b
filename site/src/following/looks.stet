// What a lot can be known by across an edit. Its id depends on its label or on its fellow copies,
// so afterwards the same id may name other stamps, or none.
import ../reading/cells { name_key, says_both_kinds }
import ../rules/club { Club, StampSet }
import ../rules/lots { Lot, LotId }

// Each key has all that's in the one above it.
pub data Look {
  id: LotId,
  set: Text,
  stamps: List<Text>,
  // The set and its stamps' names. Lots that share this are copies.
  stamps_key: Text,
  // That, and their conditions.
  conditions_key: Text,
  // That, and their values. A waiting pin is saved with this key, so its form mustn't change.
  values_key: Text,
  // How many of its copies come before it in the list.
  place: Int,
  outline: Text,
  says_mint_and_used: Bool,
}

pub fn looks_of(club: Club) -> List<Look> {
  var looks = club.lots.map(lot => look_of(club.sets, lot)), counts = Map<Text, Int>()
  for edit look in looks {
    edit count = counts.get_or_insert(look.stamps_key, 0)
    look.place = count
    count += 1
  }

  looks
}

fn look_of(sets: [StampSet], lot: Lot) -> Look {
  (set, spaces) = (name_key(sets[lot.set()].name), sets[lot.set()].spaces)
  stamps = lot.stamps
    .map(it => (name_key(spaces[it.space]), name_key(it.condition), Int(it.value)))
    .sorted()

  // No cell holds a line break, so different lots can't share a key.
  conditions_key = ([set] + stamps.map(((name, condition, _)) => "{name}\n{condition}")).join("\n")
  values_key = ([conditions_key] + stamps.map(((_, _, value)) => "{value}")).join("\n")
  names = stamps.map(((name, _, _)) => name)
  graded = lot.stamps.map(it => "{name_key(spaces[it.space])}\n{it.grade.label}\n{it.value}")
  Look {
    id: lot.id,
    set,
    stamps: names,
    stamps_key: ([set] + names).join("\n"),
    place: 0,
    conditions_key,
    values_key,
    outline: ([set] + graded.sorted()).join("\n"),
    says_mint_and_used: lot.stamps.any(it => says_both_kinds(it.condition)),
  }
}
