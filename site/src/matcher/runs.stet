// The matcher runs once with no pins, and then once more for each pin in turn. What a pin cost is
// the difference between its run and the one before.
import ../rules/club { Club, Owner }
import ../rules/division { Division }
import ../rules/hand_outs { HandOuts, bound_owner, have_same_holders }
import ../rules/pins { Pin, Pins }
import ./givens { Givens }
import ./promise { loses_no_set, promise_for }
import ./puzzle { Puzzle }
import ./search { search }
import ./terms { terms_around, terms_for }

// `draw` seeds the search, and so settles the ties.
pub data Request {
  club: Club,
  pins: Pins,
  hand_outs: HandOuts = HandOuts {},
  cash_limit: Int,
  draw: Int,
}

fn Request.givens(self) -> Givens {
  Givens { club: @club, pins: @pins.all, hand_outs: @hand_outs, cash_limit: @cash_limit }
}

// `runs[n]` has the owners under the first n pins.
pub type Outcome {
  pub readonly division: Division,
  pub readonly cash_limit: Int,
  pub readonly draw: Int,
  pub readonly runs: List<List<Owner>>,
}
  // Each run starts from the one before it, and the last is the division that's shown.
  claim @runs.size == @division.pins.all.size + 1
  claim follow_on(givens_of(@division, @cash_limit), @draw, @runs)
  claim @runs[@runs.size - 1] == @division.owners
  claim obeys(givens_of(@division, @cash_limit), @division.owners)

pub fn givens_of(division: Division, cash_limit: Int) -> Givens {
  Givens { club: division.club, pins: division.pins.all, hand_outs: division.hand_outs, cash_limit }
}

spec fn follow_on(givens: Givens, draw: Int, runs: [List<Owner>]) -> Bool {
  runs.size <= givens.pins.size + 1 and every n in 0..runs.size {
    previous = if n == 0 { List<Owner>() } else { runs[n - 1] }
    so_far = Givens { ..givens, pins: givens.pins[..n], hand_outs: givens.hand_outs.heeded_by(n) }
    run(so_far, draw, previous) returns _ and runs[n] == run(so_far, draw, previous)
  }
}

// An earlier outcome saves time, and makes no difference to the answer.
pub fn divide(request: Request, earlier: Outcome?) -> Outcome {
  // No rerun drops a pin or a lot.
  claim result.division.pins == request.pins and result.division.club == request.club
  claim result.cash_limit == request.cash_limit and result.draw == request.draw
  claim have_same_holders(result.division.hand_outs, request.hand_outs)

  Request { club, pins, cash_limit, draw, .. } = request
  var hand_outs = copy request.hand_outs, runs = runs_for(request, earlier)

  // Marks are made on the division that the runs come to, so the two agree, unless another build
  // made them. Then it's the lots that are still here that have to move.
  if request.givens().imposed_on(runs[runs.size - 1]) != runs[runs.size - 1] {
    hand_outs = hand_outs.from_the_start()
    runs = runs_for(Request { ..request, hand_outs }, earlier)
  }

  Outcome {
    division: Division(club, pins, runs[runs.size - 1], hand_outs: hand_outs),
    cash_limit,
    draw,
    runs,
  }
}

fn runs_for(request: Request, earlier: Outcome?) -> List<List<Owner>> {
  claim result.size == request.pins.all.size + 1
  claim follow_on(request.givens(), request.draw, result)

  (givens, draw) = (request.givens(), request.draw)
  var runs = if earlier is some(outcome) {
    runs_still_good(outcome, request)
  } else {
    List<List<Owner>>()
  }

  for count in runs.size..givens.pins.size + 1 {
    invariant runs.size == count and follow_on(givens, draw, runs)

    runs.push(run(givens.for_run(count), draw, runs.last() else []))
  }

  runs
}

// Whether the only difference in what was asked for is one more pin, on a lot that isn't out.
pub spec fn is_one_pin_later(before: Outcome, pin: Pin, after: Outcome) -> Bool {
  after.division.pins.all == before.division.pins.all + [pin]
    and after.division.hand_outs == before.division.hand_outs
    and after.division.hand_outs.heeded_by(after.division.pins.all.size) == after.division.hand_outs
    and after.division.hand_outs.holder_of(pin.lot) is none
    and after.division.club == before.division.club
    and after.cash_limit == before.cash_limit
    and after.draw == before.draw
}

// A pin adds one run, which starts from the division that was shown and keeps the pin's promise.
pub proof fn a_pin_adds_one_run(before: Outcome, pin: Pin, after: Outcome) {
  require is_one_pin_later(before, pin, after)

  spec club = after.division.club
  spec givens = givens_of(after.division, after.cash_limit)
  spec was = before.division.owners
  spec now = after.division.owners
  spec promised = promise_for(givens, was)
  claim after.runs == before.runs + [now]
  claim if promised != :nothing { loses_no_set(club, was, now) }
  claim if promised == :changes_no_set and loses_no_set(club, givens.imposed_on(was), was) {
    loses_no_set(club, now, was)
  }

  // The same pins give the same runs, by induction from the run with no pins.
  prove every n in 0..before.runs.size { after.runs[n] == before.runs[n] }
}

// Whether the only difference in what was asked for is in marks that no run heeds.
pub spec fn differ_only_in_new_marks(before: Outcome, after: Outcome) -> Bool {
  after.division.club == before.division.club
    and after.division.pins == before.division.pins
    and after.cash_limit == before.cash_limit
    and after.draw == before.draw
    and every run in 0..=before.division.pins.all.size {
      after.division.hand_outs.heeded_by(run) == before.division.hand_outs.heeded_by(run)
    }
}

pub proof fn new_marks_change_no_run(before: Outcome, after: Outcome) {
  require differ_only_in_new_marks(before, after)
  claim after.runs == before.runs

  prove every n in 0..before.runs.size { after.runs[n] == before.runs[n] }
}

// The puzzle that this division answers. A pin that moved nothing has no search of its own, so the
// sets to keep and the promise are those of the last pin that did.
pub fn Outcome.puzzle(self) -> Puzzle {
  (club, givens) = (@division.club, givens_of(@division, @cash_limit))
  terms = terms_around(givens, @division.owners)
  before =
    @runs.find_last_where(owners => owners != @division.owners) else return Puzzle(club, terms, [])
  promise = promise_for(givens.for_run(before + 1), @runs[before])
  Puzzle(club, terms, @runs[before], promise: promise)
}

// `previous` has the owners from the run before, or is empty if this is the one with no pins.
fn run(givens: Givens, draw: Int, previous: [Owner]) -> List<Owner> {
  claim obeys(givens, result)

  // A harmless pin never costs anyone a finished set, and wins none if nobody needs its lot.
  spec promised = promise_for(givens, previous)
  claim if promised != :nothing { loses_no_set(givens.club, previous, result) }
  claim if promised == :changes_no_set
      and loses_no_set(givens.club, givens.imposed_on(previous), previous) {
    loses_no_set(givens.club, result, previous)
  }

  (club, promise) = (givens.club, promise_for(givens, previous))
  if not needs_search(givens, previous) { return givens.imposed_on(previous) }
  if promise == :nothing {
    return solve(givens, Puzzle(club, terms_for(givens), previous), draw)
  }

  // The search isn't proved, so if it breaks the promise, the pin moves just its own lot.
  just_pinned = givens.imposed_on(previous)
  terms = terms_around(givens, just_pinned)
  found = solve(givens, Puzzle(club, terms, previous, promise: promise), draw)
  if promise.is_kept(club, previous, found) { found } else { just_pinned }
}

// The pins and hand-outs overrule whatever the search finds.
fn solve(givens: Givens, puzzle: Puzzle, draw: Int) -> List<Owner> {
  givens.imposed_on(search(puzzle, draw))
}

spec fn obeys(givens: Givens, owners: [Owner]) -> Bool {
  owners.size == givens.club.lots.size and every i, lot in givens.club.lots {
    owners[i] == (bound_owner(givens.pins, givens.hand_outs, givens.club, lot.id) else owners[i])
  }
}

// A pin whose member has gone binds nothing, but it does free its lot from an earlier pin.
fn needs_search(givens: Givens, previous: [Owner]) -> Bool {
  newest = givens.pins.last() else return true
  lot = givens.club.position_of(newest.lot) else return false
  if givens.bound_owner(newest.lot) is some(owner) { return previous[lot] != owner }

  earlier_pins = givens.pins[..givens.pins.size - 1]
  bound_owner(earlier_pins, givens.hand_outs, givens.club, newest.lot) is not none
}

fn runs_still_good(earlier: Outcome, request: Request) -> List<List<Owner>> {
  claim follow_on(request.givens(), request.draw, result)

  if earlier.cash_limit != request.cash_limit or earlier.draw != request.draw { return [] }
  if earlier.division.club != request.club { return [] }

  (was, now) = (earlier.division.hand_outs, request.hand_outs)
  if was.heeded_by(0) != now.heeded_by(0) { return [] }

  var shared = 0
  for at, pin in earlier.division.pins.all {
    invariant shared == at and shared <= request.pins.all.size
    invariant every i in 0..shared { request.pins.all[i] == earlier.division.pins.all[i] }

    if request.pins.all.get(shared) != pin { break }
    if was.heeded_by(shared + 1) != now.heeded_by(shared + 1) { break }
    shared += 1
  }

  earlier.runs[..shared + 1]
}
