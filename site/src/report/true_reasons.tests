// Reads each reason on drawn clubs, and checks by hand that what it says is so.
import random
import ../fixtures/clubs { club_of, crowded_club, small_club }
import ../fixtures/requests { pin_on, request_for }
import ../matcher/runs { Outcome, divide }
import ../rules/cash { fair_shares }
import ../rules/club { AlbumPage, Club, Owner }
import ../rules/hand_outs { bound_owner }
import ./by_hand {
  excess, fills, full_pages, is_within_limit, lots_of, nobody_needs, open_gaps, values_held,
}
import ./reasons { reasons_for }

test "every reason is true, on any club and after any pins" (seed: u32) {
  set_time_limit(5m)
  _ = check_session(seed)
}

test "between them, a few sessions give every kind of reason" {
  set_time_limit(2m)

  // Sessions 709 and 1454 once blamed the cash limit when there was room.
  said = [0, 1, 2, 4, 8, 89, 255, 303, 709, 1454, 2726].flat_map(seed => check_session(seed))
  kinds = [
    "Pinned to Ann", "Pinned to the leftover", "worth more than", "room now", "poor copy",
    "It finishes", "It fills", "It makes up", "goes without", "would still be", "already finished",
    "would then have", "fewer gaps", "set, but that would break", "it, but that would break",
    "nobody needs", "set, but a pin that moves no", "it, but a pin that moves no", "tie-break",
  ]
  for kind in kinds { expect said.any(sentence => sentence.contains(kind)) }
}

test "every reason is true when pins of poor copies make room for dear lots" (seed: u32) {
  set_time_limit(3m)
  var rng = random.new(seed)
  poor = List.filled_by(2, _ => "A, 1d, poor, {1 + rng.below(30)}")
  dear = [8, 80, 160].map(most => "A, 2d, fine, {rng.between(most / 4, most)}")
  club = club_of(["Ann, 1", "Ben, 1"], [poor.join("\n"), dear.join("\n")], [])
  pins = List.filled_by(1 + rng.below(2), lot => pin_on(club, lot, club.members[rng.below(2)].name))
  _ = check_reasons(divide(request_for(club, pins), none))
}

test "every reason is true as lots are handed out and taken back" (seed: u32) {
  set_time_limit(5m)
  _ = check_handing_out(seed)
}

test "between them, a few sessions give every reason that's about handing out" {
  set_time_limit(2m)
  said = [248, 252, 263].flat_map(seed => check_handing_out(seed))
  kinds = ["been handed out", "set, but handing out", "it, but handing out", "room for it earlier"]
  for kind in kinds { expect said.any(sentence => sentence.contains(kind)) }
}

// Starts with some lots out to anyone at all, and then takes lots back, hands them out or pins
// them.
fn check_handing_out(seed: Int) -> List<Text> {
  var rng = random.new(seed), said = List<Text>()
  club = if seed % 2 == 0 { small_club(seed) } else { crowded_club(seed, 2 + rng.below(4)) }
  var request = request_for(club, [], cash_limit: rng.between(100, 600))
  for _ in 0..4 {
    request.hand_outs.mark(club.lots[rng.below(5)].id, club.members[rng.below(3)].name, 0)
  }

  request.hand_outs = request.hand_outs.from_the_start()
  var outcome = divide(request, none)
  for _ in 0..6 {
    (lot, count) = (rng.below(5), request.pins.all.size)
    if outcome.division.is_handed_out(lot) {
      request.hand_outs.mark(club.lots[lot].id, none, count)
    } else if rng.below(3) > 0 and outcome.division.owners[lot] is :member(member) {
      request.hand_outs.mark(club.lots[lot].id, club.members[member].name, count)
    } else {
      request.pins.add(pin_on(club, lot, club.members.get(rng.below(4))?.name))
    }

    outcome = divide(request, outcome)
    said += check_reasons(outcome)
  }

  said
}

// Makes a few pins, some of them where the lot already is, and returns every sentence checked.
fn check_session(seed: Int) -> List<Text> {
  var rng = random.new(seed)
  club = if seed % 2 == 0 { small_club(seed) } else { crowded_club(seed, 2 + rng.below(4)) }
  var request = request_for(club, [], cash_limit: rng.between(100, 600))
  var outcome = divide(request, none)
  var said = check_reasons(outcome)
  names: List<Text> = ["Ann", "Ben", "Cy", "Zoe"]
  for _ in 0..4 {
    lot = rng.below(club.lots.size)
    stays = rng.below(3) == 0
    member = if stays and outcome.division.owners[lot] is :member(it) { it } else { rng.below(5) }
    request.pins.add(pin_on(club, lot, names.get(member)))
    outcome = divide(request, outcome)
    said += check_reasons(outcome)
  }

  said
}

fn check_reasons(outcome: Outcome) -> List<Text> {
  (club, owners) = (outcome.division.club, outcome.division.owners)
  var said = List<Text>()
  for lot, reason in reasons_for(outcome) {
    expect true_of_lot(outcome, lot).has(reason.why)
    said.push(reason.why)

    wanting = club.pages
      .filter(page => open_gaps(club, owners, page).any(space => fills(club, lot, page, space)))
      .sorted_by(page => page.member)
    expect reason.rivals.map(rival => rival.member) == wanting.map(page => page.member)
    for i, rival in reason.rivals {
      expect true_of_rival(outcome, lot, wanting[i]).has(rival.why_not)
      said.push(rival.why_not)
    }
  }

  said
}

// All that could truly be said of where a lot went.
fn true_of_lot(outcome: Outcome, lot: Int) -> List<Text> {
  (club, owners) = (outcome.division.club, outcome.division.owners)
  :member(holder) = owners[lot] else return true_of_leftover(outcome, lot)
  name = club.members[holder].name
  if outcome.division.is_handed_out(lot) { return ["It's been handed out to {name}."] }
  if outcome.division.is_pinned(lot) { return ["Pinned to {name}."] }

  var truths = List<Text>()
  if all_open_gaps(outcome, moved(owners, [lot], :leftover)) == all_open_gaps(outcome, owners) {
    truths.push("It makes up {name}'s share.")
  }

  for page in club.pages {
    if page.member != holder or not page.gaps.any(it => fills(club, lot, page, it)) { continue }
    is_full = open_gaps(club, owners, page).is_empty()
    truths.push(if is_full { "It finishes {name}'s set." } else { "It fills a gap for {name}." })
  }

  truths
}

fn true_of_leftover(outcome: Outcome, lot: Int) -> List<Text> {
  if outcome.division.is_pinned(lot) { return ["Pinned to the leftover pile."] }
  if is_too_poor(outcome.division.club, lot) {
    return ["It's a poor copy that nobody would mount."]
  }

  var truths = List<Text>()
  had_room = List.filled_by(outcome.runs.size + 1, run => has_room(outcome, run, lot, [lot]))
  if had_room.last() == false { truths.push("It's worth more than any share has room for.") }

  is_any_back = outcome.division.hand_outs.marks.any(mark => mark.holder is none)
  if (the_pin(outcome) is none and not is_any_back) or not had_room.has(false) { return truths }

  when = if is_any_back { "earlier" } else { "before the pin" }
  if had_room.last() == true {
    truths.push(
      "No share had room for it {when}. There's room now, and pinning it to a member will bring it into their share."
    )
  } else if leftovers_with_room(outcome).has(lot) {
    truths.push(
      "No share had room for it {when}. There's room now only if other leftovers come in too, and pinning each to a member will bring it into their share."
    )
  }

  truths
}

// Each leftover that comes in makes the shares larger, so these have room if they all come in.
fn leftovers_with_room(outcome: Outcome) -> List<Int> {
  (division, run) = (outcome.division, outcome.runs.size)
  var lots = division.pile(:leftover)
    .filter(lot => not division.is_pinned(lot) and not is_too_poor(division.club, lot))
  for _ in division.owners { lots = lots.filter(lot => has_room(outcome, run, lot, lots)) }

  lots
}

fn is_too_poor(club: Club, lot: Int) -> Bool {
  club.lots[lot].stamps.all(stamp => stamp.grade == :poor) and nobody_needs(club, lot)
}

// The run after the last stands for the page as it is, with the latest marks.
fn has_room(outcome: Outcome, run: Int, lot: Int, incoming: [Int]) -> Bool {
  (division, made) = (outcome.division, min(run, outcome.runs.size - 1))
  (club, owners, pins) = (division.club, outcome.runs[made], division.pins.all[..made])
  marks = division.hand_outs.heeded_by(run)
  pinned =
    values_held(club, club.lots.map(it => bound_owner(pins, marks, club, it.id) else :leftover))
  shares = fair_shares(values_held(club, moved(owners, incoming, :member(0))).sum(), club.stakes())
  bills = List.filled_by(shares.size, i => pinned[i] + club.lots[lot].value() - shares[i])
  bills.any(bill => bill <= outcome.cash_limit)
}

// All that could truly be said of why the member whose page this is didn't get the lot.
fn true_of_rival(outcome: Outcome, lot: Int, page: AlbumPage) -> List<Text> {
  (club, owners) = (outcome.division.club, outcome.division.owners)
  rival = club.members[page.member].name
  :member(holder) = owners[lot] else return ["{rival} goes without."]
  if is_tied_down(outcome, lot) { return ["{rival} goes without."] }

  ways_to_give(outcome, lot, page).flat_map(given => true_of_giving(outcome, given, page, holder))
}

// The rival could be given the lot alone, or with any others that they need to finish the set.
fn ways_to_give(outcome: Outcome, lot: Int, page: AlbumPage) -> List<List<Owner>> {
  (club, rival) = (outcome.division.club, Owner.member(page.member))
  alone = moved(outcome.division.owners, [lot], rival)
  var ways: List<List<Owner>> = [alone]
  for space in open_gaps(club, alone, page) {
    copies = club.lot_positions()
      .filter(it => fills(club, it, page, space) and not is_tied_down(outcome, it))
    ways = ways.flat_map(way => copies.map(it => moved(way, [it], rival)))
  }

  ways + [alone]
}

fn true_of_giving(outcome: Outcome, given: [Owner], page: AlbumPage, holder: Int) -> List<Text> {
  (club, owners) = (outcome.division.club, outcome.division.owners)
  (rival, name) = (club.members[page.member].name, club.members[holder].name)
  (now, then) = (full_pages(club, owners), full_pages(club, given))
  (short, broken) = (open_gaps(club, given, page).size, now.filter(it => not then.has(it)))
  breaks_holders = broken.any(it => it.member == holder)
  (theirs, holders) =
    (then.count(it => it.member == page.member), then.count(it => it.member == holder))
  (rank_now, rank_then) = (rank(outcome, owners), rank(outcome, given))

  var truths = List<Text>()
  if rank_then == rank_now {
    truths.push("{rival} has an equal claim, and lost the tie-break.")
  }

  if rank_then < rank_now {
    plea = if short == 0 { "{rival} could finish the set" } else { "{rival} has more use for it" }
    if breaks_limit(outcome, given) {
      truths.push("{plea}, but that would break the cash limit.")
    } else if outcome.division.hand_outs.marks.any(it => it.first_run == outcome.runs.size) {
      truths.push("{plea}, but handing out or taking back leaves the rest as it was.")
    } else if outcome.runs.get(outcome.runs.size - 2) == owners {
      truths.push("{plea}, but a pin that moves no lot leaves the rest as it was.")
    }

    is_unneeded = the_pin(outcome) is some((pinned, _)) and nobody_needs(club, pinned)
    if short == 0 and is_unneeded and now == full_before_pin(outcome) {
      truths.push(
        "{plea}, but pinning a lot that nobody needs leaves the finished sets as they were."
      )
    }
  }

  if short > 0 and breaks_holders {
    truths.push("{rival} would still be {short.with_noun("stamp", "stamps")} short.")
  }

  if short == 0 and breaks_holders {
    instead = "{rival} could finish it instead, but"
    if theirs > holders + 1 {
      truths.push(
        "{instead} would then have {theirs.with_noun("set", "sets")} to {name}'s {holders}."
      )
    }

    if broken.any(it => it.member == holder and full_before_pin(outcome).has(it)) {
      truths.push("{instead} {name}'s set was already finished before the pin.")
    }
  }

  if then.size == now.size and all_open_gaps(outcome, given) > all_open_gaps(outcome, owners) {
    truths.push("{rival} would fill fewer gaps.")
  }

  truths
}

// Ranks the albums in the order that "How it decides" gives. The lower is the better.
fn rank(outcome: Outcome, owners: [Owner]) -> (Int, Int, Int, Int) {
  full = full_pages(outcome.division.club, owners)
  lost = full_before_pin(outcome).count(page => not full.has(page))
  crowding = full.sum(page => Int(full.count(other => other.member == page.member)))
  (-Int(full.size), lost, crowding, all_open_gaps(outcome, owners))
}

// A share that pins have overfilled counts as just those, and the others split the rest.
fn breaks_limit(outcome: Outcome, given: [Owner]) -> Bool {
  (club, owners, limit) = (outcome.division.club, outcome.division.owners, outcome.cash_limit)
  loose = club.lot_positions().filter(lot => not is_tied_down(outcome, lot))
  (held, pinned) = (values_held(club, owners), values_held(club, moved(owners, loose, :leftover)))
  var shares = copy pinned, sharing = List.filled_by(held.size, member => Int(member))
  for _ in club.members {
    rest = held.sum() - pinned.sum() + sharing.sum(member => pinned[member])
    split = fair_shares(rest, sharing.map(member => club.members[member].stake))
    shares = copy pinned
    for i, member in sharing { shares[member] = split[i] }
    sharing.retain(member => pinned[member] <= shares[member] + limit)
  }

  not is_within_limit(club, given, limit)
    and excess(values_held(club, given), shares, limit) > excess(held, shares, limit)
}

// The lot of the latest pin that moved anything, and the owners just before that pin.
fn the_pin(outcome: Outcome) -> (Int, List<Owner>)? {
  for i, each_pin in reverse outcome.division.pins.all {
    if outcome.runs[i] != outcome.runs[i + 1] {
      return (try outcome.division.club.position_of(each_pin.lot), outcome.runs[i])
    }
  }

  none
}

fn full_before_pin(outcome: Outcome) -> List<AlbumPage> {
  (_, owners) = the_pin(outcome) else return []
  full_pages(outcome.division.club, owners)
}

fn is_tied_down(outcome: Outcome, lot: Int) -> Bool {
  outcome.division.is_pinned(lot) or outcome.division.is_handed_out(lot)
}

fn all_open_gaps(outcome: Outcome, owners: [Owner]) -> Int {
  outcome.division.club.pages.sum(page => Int(open_gaps(outcome.division.club, owners, page).size))
}

fn moved(owners: [Owner], lots: [Int], owner: Owner) -> List<Owner> {
  List.filled_by(owners.size, lot => if lots.has(lot) { owner } else { owners[lot] })
}
