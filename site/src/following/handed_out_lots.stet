// Follows the handed-out lots through an edit of the stamps. A pin can wait if its lot is in doubt,
// but these are in someone's album, so each has to be found for certain.
import ../rules/hand_outs { HandOuts }
import ../rules/lots { LotId }
import ./looks { Look }
import ./pairing { Pairing }
import ./retyping { Retyping }

// A handed-out lot that's in neither of these has been removed or changed.
pub data Whereabouts { new_ids: Map<LotId, LotId> = Map(), in_doubt: Set<LotId> = Set() }

pub fn follow_hand_outs(hand_outs: HandOuts, before: [Look], after: [Look]) -> Whereabouts {
  retyping = Retyping(before, after)
  var found = Whereabouts {}

  // Stamps and conditions mustn't change, so a lot is only looked for among its own kind.
  for kind in Set.of(
    before.filter(look => is_out(hand_outs, look)).map(look => look.conditions_key)
  ) {
    copies = Pairing {
      before: before.filter(look => look.conditions_key == kind),
      after: after.filter(look => look.conditions_key == kind),
      retyping,
    }

    found.follow_copies(hand_outs, copies)
  }

  found
}

fn Whereabouts.follow_copies(edit self, hand_outs: HandOuts, copies: Pairing) {
  var pairing = copy copies
  pairing.pair((was, now) => have_same_label(was, now) and was.values_key == now.values_key)

  // If there are now fewer of some copies that are just alike, those that are out must be the ones
  // that remain. But if one was revalued, it could be any of them.
  thinned = pairing.before.filter(
    was => 0 < count_like(was, pairing.after) < count_like(was, pairing.before)
  )
  pairing.pair(
    (was, now) => was.id is :single(_, _)
      and was.values_key == now.values_key
      and copies.retyping.is_in_place(was, now)
  )
  pairing.pair(
    (was, now) => was.values_key == now.values_key
      and (is_out(hand_outs, was) or not thinned.has(was))
  )
  pairing.pair((was, now) => was.values_key == now.values_key)
  is_any_revalued = not pairing.after.is_empty()

  pairing.pair((was, now) => have_same_label(was, now))
  if are_all_alike(pairing.before)
      and are_all_alike(pairing.after)
      and pairing.before.size == pairing.after.size {
    pairing.pair((_, _) => true)
  }

  for was in copies.before.filter(look => is_out(hand_outs, look)) {
    new_id = pairing.new_ids.get(was.id) else {
      if pairing.astray.has(was) or not pairing.after.is_empty() { @in_doubt.add(was.id) }
      continue
    }

    could_be_twin = is_any_revalued and thinned.has(was) and thinned.any(twin => {
      twin.values_key == was.values_key
        and hand_outs.holder_of(twin.id) != hand_outs.holder_of(was.id)
    })

    label_is_on_another = new_id != was.id and copies.after.any(now => have_same_label(was, now))
    if could_be_twin or label_is_on_another {
      @in_doubt.add(was.id)
    } else {
      @new_ids[was.id] = new_id
    }
  }
}

fn is_out(hand_outs: HandOuts, look: Look) -> Bool { hand_outs.holder_of(look.id) is not none }

fn have_same_label(was: Look, now: Look) -> Bool { was.id is :joined(_) and was.id == now.id }

fn count_like(look: Look, looks: [Look]) -> Int {
  looks.count(it => it.values_key == look.values_key)
}

fn are_all_alike(looks: [Look]) -> Bool { looks.all(it => it.values_key == looks[0].values_key) }
