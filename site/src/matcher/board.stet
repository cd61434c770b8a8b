// A division that's being tried out. It keeps its score up to date as lots move, and can take moves
// back.
import ../rules/club { Owner }
import ./puzzle { Puzzle }

// A rerun moves a lot only if that saves this many pence in payments, or gains something better.
const cost_of_moving = 100

// What the matcher cares about, from most to least. The lower score is the better.
pub data Score {
  // A harmless pin's run starts with its lot handed over, so it never has to break its promise.
  breaks_promise: Bool,
  // How far the shares stray beyond the cash limit, in pence.
  overshoot: Int,
  unfinished_sets: Int,
  // The sets that were finished just before the pin, and now aren't.
  lost_sets: Int,
  // This is least when the finished sets are spread evenly among the members.
  crowding: Int,
  open_gaps: Int,
  // The cash that changes hands, and the lots that a rerun has moved.
  bother: Int,
}

pub Score is Ordered

// exact.stet relies on each count being a sum of one part for each member.
pub fn Score.plus(self, other: Score) -> Score {
  Score {
    breaks_promise: @breaks_promise or other.breaks_promise,
    overshoot: @overshoot + other.overshoot,
    unfinished_sets: @unfinished_sets + other.unfinished_sets,
    lost_sets: @lost_sets + other.lost_sets,
    crowding: @crowding + other.crowding,
    open_gaps: @open_gaps + other.open_gaps,
    bother: @bother + other.bother,
  }
}

data Move { lot: Int, from: Owner }

pub type Board {
  pub readonly puzzle: Puzzle,
  pub readonly owners: List<Owner>,
  // These two have an entry for each member. A surplus is what they hold beyond their target.
  pub readonly surpluses: List<Int>,
  pub readonly finished_sets: List<Int>,
  // How many of its member's lots fill each gap.
  pub readonly fillers: List<Int>,
  // How many gaps are still open on each page.
  pub readonly missing: List<Int>,
  finished_before: Int,
  lost_sets: Int,
  open_gaps: Int,
  moved_lots: Int,
  moves: List<Move> = [],
}

// Every lot starts in the leftover pile.
pub fn Board.new(take puzzle: Puzzle) -> Board {
  finished_before = puzzle.was_finished.count(it => it)
  Board {
    owners: List.filled(puzzle.values.size, Owner.leftover),
    surpluses: puzzle.terms.targets.map(target => -target),
    finished_sets: List.filled(puzzle.terms.targets.size, 0),
    fillers: List.filled(puzzle.gaps.size, 0),
    missing: puzzle.gaps_of_page.map(gaps => Int(gaps.size)),
    finished_before,
    lost_sets: finished_before,
    open_gaps: puzzle.gaps.size,
    moved_lots: puzzle.previous.count(owner => owner != :leftover),
    puzzle,
  }
}

pub fn Board.score(self) -> Score {
  Score {
    breaks_promise: @breaks_promise(),
    overshoot: @overshoot(),
    unfinished_sets: @missing.size - @finished_sets.sum(),
    lost_sets: @lost_sets,
    crowding: @finished_sets.sum(sets => sets * sets),
    open_gaps: @open_gaps,
    bother: @surpluses.sum(surplus => max(0, surplus)) + @moved_lots * cost_of_moving,
  }
}

fn Board.breaks_promise(self) -> Bool {
  match @puzzle.promise {
    :nothing => false
    :loses_no_set => @lost_sets > 0
    :changes_no_set => @lost_sets > 0 or @finished_sets.sum() > @finished_before
  }
}

pub fn Board.overshoot(self) -> Int {
  @surpluses.sum(surplus => max(0, surplus.abs() - @puzzle.terms.cash_limit))
}

pub fn Board.give(edit self, lot: Int, owner: Owner) {
  @moves.push(Move { lot, from: @owners[lot] })
  @place(lot, owner)
}

pub fn Board.arrange(edit self, owners: [Owner]) {
  for lot, owner in owners { @place(lot, owner) }
  @keep_moves()
}

pub fn Board.move_count(self) -> Int { @moves.size }

pub fn Board.take_back_to(edit self, move_count: Int) {
  while @moves.size > move_count and @moves.pop() is some(last) { @place(last.lot, last.from) }
}

pub fn Board.keep_moves(edit self) { @moves.clear() }

fn Board.place(edit self, lot: Int, owner: Owner) {
  if @puzzle.previous.get(lot) is some(previous) {
    if @owners[lot] == previous { @moved_lots += 1 }
    if owner == previous { @moved_lots -= 1 }
  }

  if @owners[lot] is :member(member) { @withdraw(lot, member) }
  @owners[lot] = owner
  if owner is :member(member) { @deposit(lot, member) }
}

fn Board.withdraw(edit self, lot: Int, member: Int) {
  @surpluses[member] -= @puzzle.values[lot]
  for gap in @puzzle.fills[lot][member] {
    @fillers[gap] -= 1
    if @fillers[gap] > 0 { continue }

    page = @puzzle.gaps[gap].page
    if @missing[page] == 0 { @finished_sets[member] -= 1 }
    if @missing[page] == 0 and @puzzle.was_finished[page] { @lost_sets += 1 }
    @missing[page] += 1
    @open_gaps += 1
  }
}

fn Board.deposit(edit self, lot: Int, member: Int) {
  @surpluses[member] += @puzzle.values[lot]
  for gap in @puzzle.fills[lot][member] {
    @fillers[gap] += 1
    if @fillers[gap] > 1 { continue }

    page = @puzzle.gaps[gap].page
    @open_gaps -= 1
    @missing[page] -= 1
    if @missing[page] == 0 { @finished_sets[member] += 1 }
    if @missing[page] == 0 and @puzzle.was_finished[page] { @lost_sets -= 1 }
  }
}
