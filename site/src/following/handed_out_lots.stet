// Follows the handed-out lots through an edit of the stamps. Each has to be found for certain, and
// pairing.stet says how that differs from following a pin.
import ../rules/hand_outs { HandOuts }
import ../rules/lots { LotId }
import ./looks { Look, are_identical }
import ./pairing { Pairing }
import ./retyping { Retyping }

// A handed-out lot that's in neither of these has been removed or changed.
pub data Whereabouts { new_ids: Map<LotId, LotId> = Map(), in_doubt: Set<LotId> = Set() }

pub fn follow_hand_outs(hand_outs: HandOuts, before: [Look], after: [Look]) -> Whereabouts {
  retyping = Retyping(before, after)
  var found = Whereabouts {}

  // Unlike a pinned lot, it's only looked for among copies in the same condition.
  lots_out = before.filter(look => is_out(hand_outs, look))
  for key in Set.of(lots_out.map(look => look.conditions_key)) {
    copies = Pairing {
      before: before.filter(look => look.conditions_key == key),
      after: after.filter(look => look.conditions_key == key),
      retyping,
    }

    found.follow_copies(hand_outs, copies)
  }

  found
}

fn Whereabouts.follow_copies(edit self, hand_outs: HandOuts, copies: Pairing) {
  var pairing = copy copies

  // The lots that haven't changed come first, and a label tells identical ones apart.
  pairing.pair(are_identical_with_same_label)
  thinned = thinned_twins(pairing)
  pairing.pair_in_place(are_identical_singles)
  pair_twins_that_are_out_first(edit pairing, hand_outs, thinned)

  // Any new lot that's left has a new value. If that's a twin's, it could be any of them.
  mistakable = if pairing.after.is_empty() { List<Look>() } else { thinned }
  pairing.pair(have_same_label)
  pair_twins_revalued_together(edit pairing)

  // A pin would take whatever the passes found, but a hand-out has to be beyond doubt.
  for was in copies.before.filter(look => is_out(hand_outs, look)) {
    new_id = pairing.new_ids.get(was.id) else {
      if pairing.astray.has(was) or not pairing.after.is_empty() { @in_doubt.add(was.id) }
      continue
    }

    is_label_on_another = new_id != was.id and copies.after.any(now => have_same_label(was, now))
    if is_label_on_another or has_twin_held_otherwise(hand_outs, was, mistakable) {
      @in_doubt.add(was.id)
    } else {
      @new_ids[was.id] = new_id
    }
  }
}

// Twins are identical lots. These are the old lots of which there are now fewer, but still some.
fn thinned_twins(pairing: Pairing) -> List<Look> {
  pairing.before.filter(
    was => 0 < count_identical(was, pairing.after) < count_identical(was, pairing.before)
  )
}

// If there are now fewer twins, those that are out must be the ones that remain.
fn pair_twins_that_are_out_first(edit pairing: Pairing, hand_outs: HandOuts, thinned: [Look]) {
  pairing.pair(
    (was, now) => are_identical(was, now) and (is_out(hand_outs, was) or not thinned.has(was))
  )
  pairing.pair(are_identical)
}

// If all that's left is one lot, or twins that are twins still, nothing can be mixed up.
fn pair_twins_revalued_together(edit pairing: Pairing) {
  if are_all_identical(pairing.before)
      and are_all_identical(pairing.after)
      and pairing.before.size == pairing.after.size {
    pairing.pair((_, _) => true)
  }
}

// Mistaking one twin for another does no harm if the same member holds both.
fn has_twin_held_otherwise(hand_outs: HandOuts, look: Look, twins: [Look]) -> Bool {
  twins.has(look) and twins.any(twin => {
    are_identical(twin, look) and hand_outs.holder_of(twin.id) != hand_outs.holder_of(look.id)
  })
}

fn is_out(hand_outs: HandOuts, look: Look) -> Bool { hand_outs.holder_of(look.id) is not none }

fn have_same_label(was: Look, now: Look) -> Bool { was.id is :joined(_) and was.id == now.id }

fn are_identical_with_same_label(was: Look, now: Look) -> Bool {
  have_same_label(was, now) and are_identical(was, now)
}

fn are_identical_singles(was: Look, now: Look) -> Bool {
  was.id is :single(_, _) and are_identical(was, now)
}

fn count_identical(look: Look, looks: [Look]) -> Int { looks.count(it => are_identical(it, look)) }

fn are_all_identical(looks: [Look]) -> Bool { looks.all(it => are_identical(it, looks[0])) }
