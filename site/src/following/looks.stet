// What a lot can be known by across an edit. Its id depends on its label or on its fellow copies,
// so afterwards the same id may name other stamps, or none.
import ../reading/cells { name_key }
import ../rules/club { Club, StampSet }
import ../rules/grade { Grade }
import ../rules/lots { Lot, LotId }

// Its text is in the form that ignores case and spacing.
pub data StampLook { name: Text, condition: Text, grade: Grade, value: Int }

// Each key has all that's in the one above it.
pub data Look {
  id: LotId,
  set: Text,
  stamps: List<StampLook>,
  // The set and its stamps' names. Lots that share this are copies.
  stamps_key: Text,
  // That, and their conditions.
  conditions_key: Text,
  // That, and their values. A waiting pin is saved with this key, so its form mustn't change.
  values_key: Text,
  // How many of its copies come before it in the list.
  place: Int,
}

pub fn looks_of(club: Club) -> List<Look> {
  var looks = club.lots.map(lot => look_of(club.sets, lot)), counts = Map<Text, Int>()
  for edit look in looks {
    edit count = counts.get_or_insert(look.stamps_key, 0)
    look.place = count
    count += 1
  }

  looks
}

// Whether they have the same stamps, conditions and values, whatever their labels.
pub fn are_identical(a: Look, b: Look) -> Bool { a.values_key == b.values_key }

fn look_of(sets: [StampSet], lot: Lot) -> Look {
  (set, spaces) = (name_key(sets[lot.set()].name), sets[lot.set()].spaces)
  var stamps = lot.stamps.map(it => StampLook {
    name: name_key(spaces[it.space]),
    condition: name_key(it.condition),
    grade: it.grade,
    value: it.value,
  })

  stamps.sort_by(it => (it.name[..], it.condition[..], it.value))

  // No cell holds a line break, so different lots can't share a key.
  stamps_key = ([set] + stamps.map(it => it.name)).join("\n")
  conditions_key = ([set] + stamps.map(it => "{it.name}\n{it.condition}")).join("\n")
  values_key = ([conditions_key] + stamps.map(it => "{it.value}")).join("\n")
  Look { id: lot.id, set, stamps, stamps_key, conditions_key, values_key, place: 0 }
}
