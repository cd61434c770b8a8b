// Looks for the division with the best score. The same puzzle and draw always give the same answer.
import random { Rng }
import ../rules/cash { position_of_smallest }
import ../rules/club { Owner }
import ./board { Board, Score }
import ./exact { best_within_limit }
import ./moves { bid_for, rebalance, shake }
import ./puzzle { Puzzle }
import ./terms { fixed_owner }

// These were tuned until different draws agreed on how many sets could be finished.
const attempts = 4
const steps_per_lot = 80
const first_heat = 0.3
const last_heat = 0.003

// This is how hard the cash limit pushes back while the search is hot.
const stiffness = 0.015

data Found { score: Score, owners: List<Owner> }

// This is exported so that it runs as Wasm, which app.stet asks for.
export fn search(puzzle: Puzzle, draw: Int) -> List<Owner> {
  var board = Board(puzzle), rng = random.new(draw)

  var best = attempt(edit board, puzzle.previous, edit rng)
  for _ in 1..attempts {
    // After a pin, the divisions within the cash limit may all be far from the last run's.
    start = if best.score.overshoot > 0 { List<Owner>() } else { puzzle.previous }
    found = attempt(edit board, start, edit rng)
    if found.score < best.score { best = found }
  }

  // A harmless pin's search starts within the limit, so it always ends here.
  if best.score.overshoot == 0 { return best.owners }
  best_within_limit(puzzle, edit rng) else best.owners
}

fn attempt(edit board: Board, start: [Owner], edit rng: Rng) -> Found {
  deal(edit board, start)
  anneal(edit board, edit rng)
  polish(edit board)
  Found { score: board.score(), owners: board.owners }
}

// A free lot goes to its member in `start`, or else to whoever is furthest below their target.
fn deal(edit board: Board, start: [Owner]) {
  board.arrange(List.filled_by(board.owners.size, lot => {
    fixed_owner(board.puzzle.terms.standings[lot]) else start.get(lot) else Owner.leftover
  }))

  for lot in copy board.puzzle.free_lots {
    if board.owners[lot] == :leftover {
      board.give(lot, :member(position_of_smallest(board.surpluses)))
    }
  }
}

// This is simulated annealing. While it's hot, the search accepts changes for the worse and bends
// the cash limit, which lets it cross from one good division to another. It ends on the best that
// it saw.
fn anneal(edit board: Board, edit rng: Rng) {
  steps = steps_per_lot * (30 + board.puzzle.free_lots.size)
  typical_value = F64(board.puzzle.free_lots.sum(lot => board.puzzle.values[lot]) + 1)
    / F64(board.puzzle.free_lots.size + 1)
  var current = board.score(), best = Found { score: current, owners: board.owners }
  for step in 0..steps {
    board.keep_moves()
    for _ in 0..=rng.below(3) { shake(edit board, edit rng) }
    rebalance(edit board, edit rng)

    score = board.score()
    if score < best.score { best = Found { score, owners: board.owners } }

    heat = first_heat * (last_heat / first_heat).pow(F64(step) / F64(steps))
    harm = energy(score, heat, typical_value) - energy(current, heat, typical_value)
    is_accepted = if board.puzzle.promise == :changes_no_set {
      // The sets are settled, so a change for the worse would only shuffle lots about.
      score <= current
    } else {
      not score.breaks_promise and (harm <= 0.0 or rng.float() < (-harm / heat).exp())
    }

    if is_accepted { current = score } else { board.take_back_to(0) }
  }

  board.arrange(best.owners)
}

// A score as one number, in which a finished set counts 1. These weights only steer the search.
// One more set adds at most 1 to the root of the crowding, so it's always worth finishing. A lost
// set weighs little, so that the search will still give up one to finish two.
fn energy(score: Score, heat: F64, typical_value: F64) -> F64 {
  F64(score.overshoot) / typical_value * stiffness / heat
    + F64(score.unfinished_sets)
    + F64(score.lost_sets) * 0.2
    + F64(score.crowding).sqrt() * 0.7
    + F64(score.open_gaps) * 0.02
    + F64(score.bother) / typical_value * 0.005
}

// Hears every bid until none improves the score. The reasons that are given for contested lots
// rely on this.
fn polish(edit board: Board) {
  loop {
    before = board.score()
    for position, gap in copy board.puzzle.gaps {
      for lot in gap.lots {
        if board.fillers[position] == 0 {
          keep_if_better(edit board, it => bid_for(edit it, lot, gap.page))
        }
      }
    }

    if board.score() == before { return }
  }
}

fn keep_if_better(edit board: Board, change: fn(edit Board)) {
  before = board.score()
  board.keep_moves()
  change(edit board)
  if board.score() >= before { board.take_back_to(0) }
}
