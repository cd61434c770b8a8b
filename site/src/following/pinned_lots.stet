// Carries the pins across an edit of the lists. pairing.stet says how hand-outs differ.
import ../rules/club { Club }
import ../rules/lots { LotId }
import ../rules/pins { Pin, Pins }
import ./looks { Look, are_identical, looks_of }
import ./members { spelling_in }
import ./old_stamps { pair_mended_conditions, with_old_stamps }
import ./pairing { Pairing }
import ./retyping { Retyping }

// `old_stamps` is the list that the pins were made on. If it has no lots to go by, they're left as
// they are. `known` has the new ids of the lots that have already been followed.
pub fn carry_over(
  pins: Pins,
  old_stamps: Str,
  after: Club,
  known: Map<LotId, LotId> = Map(),
) -> Pins {
  // No edit drops a pin, or turns a promise to a member into one to the leftover pile.
  claim result.all.size == pins.all.size
  claim every i, pin in pins.all { (result.all[i].member is none) == (pin.member is none) }

  old_club = with_old_stamps(after, old_stamps) catch _ { return pins }
  before = looks_of(old_club)
  new_ids = new_ids_for(pins, before, looks_of(after), known)
  var carried = Pins()
  for pin in pins.all {
    member = pin.member.map(name => spelling_in(after, name))
    lot = new_ids.get(pin.lot) else pin.lot
    place = if lot is :gone(_, _) { pin.place else place_of(pin.lot, before) } else { none }
    carried.add(Pin { ..pin, lot, member, place })
  }

  carried
}

fn new_ids_for(
  pins: Pins,
  before: [Look],
  after: [Look],
  known: Map<LotId, LotId>,
) -> Map<LotId, LotId> {
  retyping = Retyping(before, after)
  var pairing = Pairing { before, after, retyping }
  pair_already_followed(edit pairing, known)

  // Among retyped copies, each has first call on what stands in its own place. One that's revalued
  // keeps its own pin, even if it now looks like the lot of a pin that's waiting.
  if not retyping.is_empty() {
    pairing.pair_in_place(are_identical)
    pair_pinned_and_revalued_in_place(edit pairing, pins)
    bring_back_in_place(edit pairing, pins, retyping)
  }

  // Ids come first, so that identical lots don't trade pins.
  pairing.pair(are_identical_with_same_id)
  pairing.pair(are_identical)

  // A lot that's just as a waiting pin remembers it is a surer match than one that has changed.
  bring_back_anywhere(edit pairing, pins, retyping)
  pair_mended_conditions(edit pairing)
  pair_revalued(edit pairing)
  pairing.pair(keeps_id_and_a_stamp)

  mark_rest_as_gone(edit pairing, pins)
  pairing.new_ids
}

// A pin goes wherever its lot's hand-out has gone, or where Revalue knows the lot to be.
fn pair_already_followed(edit pairing: Pairing, known: Map<LotId, LotId>) {
  if not known.is_empty() { pairing.pair((was, now) => known.get(was.id) == now.id) }
}

// A copy with no pin isn't paired yet, since a waiting pin's lot may have come back in its place.
fn pair_pinned_and_revalued_in_place(edit pairing: Pairing, pins: Pins) {
  (lone, pinned) = (lone_conditions_keys(pairing), Set.of(pins.all.map(pin => pin.lot)))
  pairing.pair_in_place((was, now) => is_revalued(was, now, lone) and pinned.has(was.id))
}

fn pair_revalued(edit pairing: Pairing) {
  lone = lone_conditions_keys(pairing)
  pairing.pair((was, now) => is_revalued(was, now, lone))
}

// If just one copy in a condition has gone and just one has come, it's taken to have been revalued.
fn is_revalued(was: Look, now: Look, lone: Set<Text>) -> Bool {
  was.conditions_key == now.conditions_key and lone.has(was.conditions_key)
}

// The keys that just one lot has on each side, of those that are still to be paired.
fn lone_conditions_keys(pairing: Pairing) -> Set<Text> {
  var counts = Map<Text, (Int, Int)>()
  for look in pairing.before { counts.get_or_insert(look.conditions_key, (0, 0)).0 += 1 }
  for look in pairing.after { counts.get_or_insert(look.conditions_key, (0, 0)).1 += 1 }

  Set.of(counts.filter((_, count) => count == (1, 1)).keys())
}

// Another copy may have been retyped to look like a waiting pin's, so it takes only its old place.
fn bring_back_in_place(edit pairing: Pairing, pins: Pins, retyping: Retyping) {
  bring_back(edit pairing, pins, (pin, now) => pin.place == now.place and retyping.touches(now))
}

// Any place will do if no copy was retyped, or if an earlier build saved the pin with no place.
fn bring_back_anywhere(edit pairing: Pairing, pins: Pins, retyping: Retyping) {
  bring_back(edit pairing, pins, (pin, now) => pin.place is none or not retyping.touches(now))
}

// A pin that's waiting takes a lot that has come back just as it was.
fn bring_back(edit pairing: Pairing, pins: Pins, may_take: fn(Pin, Look) -> Bool) {
  for pin in pins.all {
    :gone(values_key, _) = pin.lot else continue
    if pairing.new_ids.has(pin.lot) { continue }
    found = pairing.after.find_where(now => now.values_key == values_key and may_take(pin, now))
      else continue
    pairing.new_ids[pin.lot] = pairing.after.remove(found).id
  }
}

fn are_identical_with_same_id(was: Look, now: Look) -> Bool {
  are_identical(was, now) and was.id == now.id
}

// This finds a pair or block that has changed under its label, or identical singles that were
// revalued together. A label alone isn't enough, since it may have been given to other stamps.
fn keeps_id_and_a_stamp(was: Look, now: Look) -> Bool {
  was.id == now.id
    and was.set == now.set
    and was.stamps.any(stamp => now.stamps.any(it => it.name == stamp.name))
}

// Each gets a number that no waiting pin has, so that identical lots keep their pins apart.
fn mark_rest_as_gone(edit pairing: Pairing, pins: Pins) {
  last_number =
    pins.all.map(pin => if pin.lot is :gone(_, number) { number } else { 0 }).max() else 0
  for i, look in pairing.before + pairing.astray {
    pairing.new_ids[look.id] = :gone(look.values_key, last_number + 1 + i)
  }
}

fn place_of(lot: LotId, looks: [Look]) -> Int? { looks.first_where(look => look.id == lot)?.place }
