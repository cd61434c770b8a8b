// Copies are lots with the same set and stamps, in any condition. Once some of them have been
// retyped, a condition and value may have passed from one to another, so those alone no longer say
// which is which.
import ../rules/lots { LotId }
import ./edits { Look }

// `names` has the name of each group of copies in which one condition and value has gone and
// another has come. `kept_labels` has the labels that are in both lists.
pub type Retyping { names: Set<Text>, kept_labels: Set<LotId> }

pub fn Retyping.new(before: [Look], after: [Look]) -> Retyping {
  var gains = Map<(Text, Text), Int>()
  for look in before { gains.get_or_insert((look.name, look.description), 0) -= 1 }
  for look in after { gains.get_or_insert((look.name, look.description), 0) += 1 }

  var gone = Set<Text>(), come = Set<Text>()
  for key, gain in gains {
    if gain < 0 { gone.add(key.0) }
    if gain > 0 { come.add(key.0) }
  }

  several = before.filter(look => look.place > 0) + after.filter(look => look.place > 0)
  old_ids = Set.of(before.map(look => look.id))
  Retyping {
    names: Set.of(several.map(look => look.name).filter(name => gone.has(name) and come.has(name))),
    kept_labels: Set.of(
      after.map(look => look.id).filter(id => id is :joined(_) and old_ids.has(id))
    ),
  }
}

pub fn Retyping.is_empty(self) -> Bool { @names.is_empty() }

// Whether the lot is one of several copies, any of which has been retyped.
pub fn Retyping.touches(self, look: Look) -> Bool { @names.has(look.name) }

// Whether these are retyped copies that stand in the same place. A pair or block goes by its label,
// unless it has been given a new one.
pub fn Retyping.is_in_place(self, was: Look, now: Look) -> Bool {
  if not @touches(was) { return false }
  if @kept_labels.has(was.id) or @kept_labels.has(now.id) { return was.id == now.id }
  was.place == now.place
}
