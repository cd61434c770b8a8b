// Carries the pins across an edit of the lists. A lot's id depends on its label or on its fellow
// copies, so after an edit the same id may name other stamps, or none.
import ../rules/club { Club, StampSet }
import ../rules/lots { Lot, LotId, bundle }
import ../rules/pins { Pin, Pins }
import ./cells { is_same_name, name_key, says_both_kinds }
import ./draft { ClubDraft }
import ./entries { entries_of }
import ./retyping { Retyping }
import ./rows { read_row }
import ./singles { tell_apart }

// What a lot can be known by. `name` has its set and stamps, `kind` has its conditions too, and
// `description` has its values as well. `outline` has just grades in place of the description's
// conditions. `place` counts the lots of the same name that come before it.
pub data Look {
  id: LotId,
  set: Text,
  stamps: List<Text>,
  name: Text,
  place: Int,
  kind: Text,
  description: Text,
  outline: Text,
  says_mint_and_used: Bool,
}

// The lots that are still to be paired, and the new id of each that has been. `astray` has the
// retyped copies whose match was in another's place, so that there's no telling where they are.
pub data Pairing {
  before: List<Look>,
  after: List<Look>,
  retyping: read Retyping,
  new_ids: Map<LotId, LotId> = Map(),
  astray: List<Look> = [],
}

// `old_stamps` is the list that the pins were made on. If it has no lots to go by, they're left as
// they are. `known` has the new ids of the lots that have already been followed.
pub fn carry_over(
  pins: Pins,
  old_stamps: Str,
  after: Club,
  known: Map<LotId, LotId> = Map(),
) -> Pins {
  // No edit drops a pin, or turns a promise to a member into one to the leftover pile.
  claim result.all.size == pins.all.size
  claim every i, pin in pins.all { (result.all[i].member is none) == (pin.member is none) }

  old_club = with_stamps(after, old_stamps) catch _ { return pins }
  before = looks_of(old_club)
  new_ids = new_ids_for(pins, before, looks_of(after), known)
  var carried = Pins()
  for pin in pins.all {
    member = pin.member.map(name => spelling_in(after, name))
    lot = new_ids.get(pin.lot) else pin.lot
    place = if lot is :gone(_, _) { pin.place else place_of(pin.lot, before) } else { none }
    carried.add(Pin { ..pin, lot, member, place })
  }

  carried
}

// The club's members, with these stamps and no gaps. An earlier build accepted a condition that
// says both mint and used, so this doesn't read kinds.
pub fn with_stamps(club: Club, stamps: Str) -> Club {
  var draft = ClubDraft()
  for entry in entries_of(stamps, :stamps) { draft.add_stamp_of_kind(read_row(entry.text), none) }

  Club {
    members: club.members,
    sets: draft.sets,
    lots: bundle(tell_apart(draft.stamps)),
    pages: [],
  }
}

pub fn looks_of(club: Club) -> List<Look> {
  var looks = club.lots.map(lot => look_of(club.sets, lot)), counts = Map<Text, Int>()
  for edit look in looks {
    edit count = counts.get_or_insert(look.name, 0)
    look.place = count
    count += 1
  }

  looks
}

pub fn spelling_in(club: Club, name: Str) -> Text {
  club.members.first_where(member => is_same_name(member.name, name))?.name else name
}

// The surest likenesses come first.
fn new_ids_for(
  pins: Pins,
  before: [Look],
  after: [Look],
  known: Map<LotId, LotId>,
) -> Map<LotId, LotId> {
  retyping = Retyping(before, after)
  var pairing = Pairing { before, after, retyping }
  if not known.is_empty() { pairing.pair((was, now) => known.get(was.id) == now.id) }
  if not retyping.is_empty() { pairing.pair_in_place(pins, retyping) }
  pairing.pair((was, now) => was.description == now.description and was.id == now.id)
  pairing.pair((was, now) => was.description == now.description)
  pairing.bring_back(pins, (pin, now) => pin.place is none or not retyping.touches(now))
  pairing.pair((was, now) => was.says_mint_and_used and was.outline == now.outline)
  revalued = pairing.lone_kinds()
  pairing.pair((was, now) => was.kind == now.kind and revalued.has(was.kind))
  pairing.pair((was, now) => was.id == now.id and share_a_stamp(was, now))

  last_number =
    pins.all.map(pin => if pin.lot is :gone(_, number) { number } else { 0 }).max() else 0
  for i, look in pairing.before + pairing.astray {
    pairing.new_ids[look.id] = :gone(look.description, last_number + 1 + i)
  }

  pairing.new_ids
}

pub fn Pairing.pair(edit self, is_match: fn(Look, Look) -> Bool) {
  for was in replace(edit @before, []) {
    found = @after.find_where(now => is_match(was, now)) else {
      @before.push(was)
      continue
    }

    matched = @after.remove(found)
    if @retyping.touches(was) and not @retyping.is_in_place(was, matched) {
      @astray.push(was)
    } else {
      @new_ids[was.id] = matched.id
    }
  }
}

// Among retyped copies, each has first call on what stands in its own place. One that's revalued
// keeps its own pin, even if it now looks like the lot of a pin that's waiting.
fn Pairing.pair_in_place(edit self, pins: Pins, retyping: Retyping) {
  @pair((was, now) => was.description == now.description and retyping.is_in_place(was, now))
  (revalued, pinned) = (@lone_kinds(), Set.of(pins.all.map(pin => pin.lot)))
  @pair(
    (was, now) => was.kind == now.kind
      and revalued.has(was.kind)
      and pinned.has(was.id)
      and retyping.is_in_place(was, now)
  )
  @bring_back(pins, (pin, now) => pin.place == now.place and retyping.touches(now))
}

// A pin that's waiting takes a lot that has come back just as it was.
fn Pairing.bring_back(edit self, pins: Pins, may_take: fn(Pin, Look) -> Bool) {
  for pin in pins.all {
    :gone(description, _) = pin.lot else continue
    if @new_ids.has(pin.lot) { continue }
    found =
      @after.find_where(now => now.description == description and may_take(pin, now)) else continue
    @new_ids[pin.lot] = @after.remove(found).id
  }
}

// If just one lot of a kind has gone and just one has come, it's taken to have been revalued.
fn Pairing.lone_kinds(self) -> Set<Text> {
  var counts = Map<Text, (Int, Int)>()
  for look in @before { counts.get_or_insert(look.kind, (0, 0)).0 += 1 }
  for look in @after { counts.get_or_insert(look.kind, (0, 0)).1 += 1 }

  Set.of(counts.filter((_, count) => count == (1, 1)).keys())
}

fn place_of(lot: LotId, looks: [Look]) -> Int? { looks.first_where(look => look.id == lot)?.place }

fn share_a_stamp(was: Look, now: Look) -> Bool {
  was.set == now.set and was.stamps.any(stamp => now.stamps.has(stamp))
}

fn look_of(sets: [StampSet], lot: Lot) -> Look {
  (set, spaces) = (name_key(sets[lot.set()].name), sets[lot.set()].spaces)
  stamps = lot.stamps
    .map(it => (name_key(spaces[it.space]), name_key(it.condition), Int(it.value)))
    .sorted()

  // No cell holds a line break, so different lots can't share a description.
  kind = ([set] + stamps.map(((name, condition, _)) => "{name}\n{condition}")).join("\n")
  description = ([kind] + stamps.map(((_, _, value)) => "{value}")).join("\n")
  names = stamps.map(((name, _, _)) => name)
  graded = lot.stamps.map(it => "{name_key(spaces[it.space])}\n{it.grade.label}\n{it.value}")
  Look {
    id: lot.id,
    set,
    stamps: names,
    name: ([set] + names).join("\n"),
    place: 0,
    kind,
    description,
    outline: ([set] + graded.sorted()).join("\n"),
    says_mint_and_used: lot.stamps.any(it => says_both_kinds(it.condition)),
  }
}
