// Copies are lots with the same set and stamps, in any condition. Once some of them have been
// retyped, a condition and value may have passed from one to another, so those alone no longer say
// which is which.
import ../rules/lots { LotId }
import ./looks { Look }

// `stamps_keys` has the key of each group of copies in which one condition and value has gone and
// another has come. `kept_labels` has the labels that are in both lists.
pub type Retyping { stamps_keys: Set<Text>, kept_labels: Set<LotId> }

pub fn Retyping.new(before: [Look], after: [Look]) -> Retyping {
  var gains = Map<(Text, Text), Int>()
  for look in before {
    gains.get_or_insert((look.stamps_key, look.values_key), 0) -= 1
  }

  for look in after {
    gains.get_or_insert((look.stamps_key, look.values_key), 0) += 1
  }

  var gone = Set<Text>(), come = Set<Text>()
  for key, gain in gains {
    if gain < 0 { gone.add(key.0) }
    if gain > 0 { come.add(key.0) }
  }

  several = before.filter(look => look.place > 0) + after.filter(look => look.place > 0)
  old_ids = Set.of(before.map(look => look.id))
  Retyping {
    stamps_keys: Set.of(
      several.map(look => look.stamps_key).filter(key => gone.has(key) and come.has(key))
    ),
    kept_labels: Set.of(
      after.map(look => look.id).filter(id => id is :joined(_) and old_ids.has(id))
    ),
  }
}

pub fn Retyping.is_empty(self) -> Bool { @stamps_keys.is_empty() }

// Whether the lot is one of several copies, any of which has been retyped.
pub fn Retyping.touches(self, look: Look) -> Bool { @stamps_keys.has(look.stamps_key) }

// Whether these are retyped copies that stand in the same place. A pair or block goes by its label,
// unless it has been given a new one.
pub fn Retyping.is_in_place(self, was: Look, now: Look) -> Bool {
  if not @touches(was) { return false }
  if @kept_labels.has(was.id) or @kept_labels.has(now.id) { return was.id == now.id }
  was.place == now.place
}
