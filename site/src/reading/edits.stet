// Carries the pins across an edit of the lists. A lot's id depends on its label or on its fellow
// copies, so after an edit the same id may name other stamps, or none.
import ../rules/club { Club, StampSet }
import ../rules/lots { Lot, LotId, bundle }
import ../rules/pins { Pin, Pins }
import ./cells { is_same_name, name_key, says_both_kinds }
import ./draft { ClubDraft }
import ./entries { entries_of }
import ./rows { read_row }
import ./singles { tell_apart }

// What a lot can be known by. `kind` has its set, stamps and conditions, and `description` has its
// values too. `outline` has just grades in place of the description's conditions.
pub data Look {
  id: LotId,
  set: Text,
  stamps: List<Text>,
  kind: Text,
  description: Text,
  outline: Text,
  says_mint_and_used: Bool,
}

// The lots that are still to be paired, and the new id of each that has been.
pub data Pairing { before: List<Look>, after: List<Look>, new_ids: Map<LotId, LotId> = Map() }

// `old_stamps` is the list that the pins were made on. If it has no lots to go by, they're left as
// they are. `known` has the new ids of the lots that have already been followed.
pub fn carry_over(
  pins: Pins,
  old_stamps: Str,
  after: Club,
  known: Map<LotId, LotId> = Map(),
) -> Pins {
  // No edit drops a pin, or turns a promise to a member into one to the leftover pile.
  claim result.all.size == pins.all.size
  claim every i, pin in pins.all { (result.all[i].member is none) == (pin.member is none) }

  before = with_stamps(after, old_stamps) catch _ { return pins }
  new_ids = new_ids_for(pins, before, after, known)
  var carried = Pins()
  for pin in pins.all {
    member = pin.member.map(name => spelling_in(after, name))
    carried.add(Pin { ..pin, lot: new_ids.get(pin.lot) else pin.lot, member })
  }

  carried
}

// The club's members, with these stamps and no gaps. An earlier build accepted a condition that
// says both mint and used, so this doesn't read kinds.
pub fn with_stamps(club: Club, stamps: Str) -> Club {
  var draft = ClubDraft()
  for entry in entries_of(stamps, :stamps) { draft.add_stamp_of_kind(read_row(entry.text), none) }

  Club {
    members: club.members,
    sets: draft.sets,
    lots: bundle(tell_apart(draft.stamps)),
    pages: [],
  }
}

pub fn looks_of(club: Club) -> List<Look> { club.lots.map(lot => look_of(club.sets, lot)) }

pub fn spelling_in(club: Club, name: Str) -> Text {
  club.members.first_where(member => is_same_name(member.name, name))?.name else name
}

// The surest likenesses come first.
fn new_ids_for(
  pins: Pins,
  before: Club,
  after: Club,
  known: Map<LotId, LotId>,
) -> Map<LotId, LotId> {
  var pairing = Pairing { before: looks_of(before), after: looks_of(after) }
  if not known.is_empty() { pairing.pair((was, now) => known.get(was.id) == now.id) }
  pairing.pair((was, now) => was.description == now.description and was.id == now.id)
  pairing.pair((was, now) => was.description == now.description)
  pairing.bring_back(pins)
  pairing.pair((was, now) => was.says_mint_and_used and was.outline == now.outline)
  revalued = pairing.lone_kinds()
  pairing.pair((was, now) => was.kind == now.kind and revalued.has(was.kind))
  pairing.pair((was, now) => was.id == now.id and share_a_stamp(was, now))

  last_number =
    pins.all.map(pin => if pin.lot is :gone(_, number) { number } else { 0 }).max() else 0
  for i, look in copy pairing.before {
    pairing.new_ids[look.id] = :gone(look.description, last_number + 1 + i)
  }

  pairing.new_ids
}

pub fn Pairing.pair(edit self, is_match: fn(Look, Look) -> Bool) {
  for was in replace(edit @before, []) {
    match @after.find_where(now => is_match(was, now)) {
      some(found) => @new_ids[was.id] = @after.remove(found).id
      none => @before.push(was)
    }
  }
}

// A pin that's waiting takes a lot that has come back just as it was.
fn Pairing.bring_back(edit self, pins: Pins) {
  for pin in pins.all {
    :gone(description, _) = pin.lot else continue
    if @new_ids.has(pin.lot) { continue }
    found = @after.find_where(now => now.description == description) else continue
    @new_ids[pin.lot] = @after.remove(found).id
  }
}

// If just one lot of a kind has gone and just one has come, it's taken to have been revalued.
fn Pairing.lone_kinds(self) -> Set<Text> {
  var counts = Map<Text, (Int, Int)>()
  for look in @before { counts.get_or_insert(look.kind, (0, 0)).0 += 1 }
  for look in @after { counts.get_or_insert(look.kind, (0, 0)).1 += 1 }

  Set.of(counts.filter((_, count) => count == (1, 1)).keys())
}

fn share_a_stamp(was: Look, now: Look) -> Bool {
  was.set == now.set and was.stamps.any(stamp => now.stamps.has(stamp))
}

fn look_of(sets: [StampSet], lot: Lot) -> Look {
  (set, spaces) = (name_key(sets[lot.set()].name), sets[lot.set()].spaces)
  stamps = lot.stamps
    .map(it => (name_key(spaces[it.space]), name_key(it.condition), Int(it.value)))
    .sorted()

  // No cell holds a line break, so different lots can't share a description.
  kind = ([set] + stamps.map(((name, condition, _)) => "{name}\n{condition}")).join("\n")
  description = ([kind] + stamps.map(((_, _, value)) => "{value}")).join("\n")
  graded = lot.stamps.map(it => "{name_key(spaces[it.space])}\n{it.grade.label}\n{it.value}")
  Look {
    id: lot.id,
    set,
    stamps: stamps.map(((name, _, _)) => name),
    kind,
    description,
    outline: ([set] + graded.sorted()).join("\n"),
    says_mint_and_used: lot.stamps.any(it => says_both_kinds(it.condition)),
  }
}
