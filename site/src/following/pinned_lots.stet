// Carries the pins across an edit of the lists.
import ../rules/club { Club }
import ../rules/lots { LotId }
import ../rules/pins { Pin, Pins }
import ./looks { Look, looks_of }
import ./members { spelling_in }
import ./old_stamps { pair_mended_conditions, with_old_stamps }
import ./pairing { Pairing }
import ./retyping { Retyping }

// `old_stamps` is the list that the pins were made on. If it has no lots to go by, they're left as
// they are. `known` has the new ids of the lots that have already been followed.
pub fn carry_over(
  pins: Pins,
  old_stamps: Str,
  after: Club,
  known: Map<LotId, LotId> = Map(),
) -> Pins {
  // No edit drops a pin, or turns a promise to a member into one to the leftover pile.
  claim result.all.size == pins.all.size
  claim every i, pin in pins.all { (result.all[i].member is none) == (pin.member is none) }

  old_club = with_old_stamps(after, old_stamps) catch _ { return pins }
  before = looks_of(old_club)
  new_ids = new_ids_for(pins, before, looks_of(after), known)
  var carried = Pins()
  for pin in pins.all {
    member = pin.member.map(name => spelling_in(after, name))
    lot = new_ids.get(pin.lot) else pin.lot
    place = if lot is :gone(_, _) { pin.place else place_of(pin.lot, before) } else { none }
    carried.add(Pin { ..pin, lot, member, place })
  }

  carried
}

// The surest likenesses come first.
fn new_ids_for(
  pins: Pins,
  before: [Look],
  after: [Look],
  known: Map<LotId, LotId>,
) -> Map<LotId, LotId> {
  retyping = Retyping(before, after)
  var pairing = Pairing { before, after, retyping }
  if not known.is_empty() { pairing.pair((was, now) => known.get(was.id) == now.id) }
  if not retyping.is_empty() { pair_in_place(edit pairing, pins, retyping) }
  pairing.pair((was, now) => was.values_key == now.values_key and was.id == now.id)
  pairing.pair((was, now) => was.values_key == now.values_key)
  bring_back(edit pairing, pins, (pin, now) => pin.place is none or not retyping.touches(now))
  pair_mended_conditions(edit pairing)
  revalued = lone_kinds(pairing)
  pairing.pair(
    (was, now) => was.conditions_key == now.conditions_key and revalued.has(was.conditions_key)
  )
  pairing.pair((was, now) => was.id == now.id and share_a_stamp(was, now))

  last_number =
    pins.all.map(pin => if pin.lot is :gone(_, number) { number } else { 0 }).max() else 0
  for i, look in pairing.before + pairing.astray {
    pairing.new_ids[look.id] = :gone(look.values_key, last_number + 1 + i)
  }

  pairing.new_ids
}

// Among retyped copies, each has first call on what stands in its own place. One that's revalued
// keeps its own pin, even if it now looks like the lot of a pin that's waiting.
fn pair_in_place(edit pairing: Pairing, pins: Pins, retyping: Retyping) {
  pairing.pair((was, now) => was.values_key == now.values_key and retyping.is_in_place(was, now))
  (revalued, pinned) = (lone_kinds(pairing), Set.of(pins.all.map(pin => pin.lot)))
  pairing.pair(
    (was, now) => was.conditions_key == now.conditions_key
      and revalued.has(was.conditions_key)
      and pinned.has(was.id)
      and retyping.is_in_place(was, now)
  )
  bring_back(edit pairing, pins, (pin, now) => pin.place == now.place and retyping.touches(now))
}

// A pin that's waiting takes a lot that has come back just as it was.
fn bring_back(edit pairing: Pairing, pins: Pins, may_take: fn(Pin, Look) -> Bool) {
  for pin in pins.all {
    :gone(description, _) = pin.lot else continue
    if pairing.new_ids.has(pin.lot) { continue }
    found = pairing.after.find_where(now => now.values_key == description and may_take(pin, now))
      else continue
    pairing.new_ids[pin.lot] = pairing.after.remove(found).id
  }
}

// If just one lot of a kind has gone and just one has come, it's taken to have been revalued.
fn lone_kinds(pairing: Pairing) -> Set<Text> {
  var counts = Map<Text, (Int, Int)>()
  for look in pairing.before { counts.get_or_insert(look.conditions_key, (0, 0)).0 += 1 }
  for look in pairing.after { counts.get_or_insert(look.conditions_key, (0, 0)).1 += 1 }

  Set.of(counts.filter((_, count) => count == (1, 1)).keys())
}

fn place_of(lot: LotId, looks: [Look]) -> Int? { looks.first_where(look => look.id == lot)?.place }

fn share_a_stamp(was: Look, now: Look) -> Bool {
  was.set == now.set and was.stamps.any(stamp => now.stamps.any(it => it.name == stamp.name))
}
