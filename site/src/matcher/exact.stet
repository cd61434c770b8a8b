// Weighs every division of a small club that's within the cash limit. With a few dear lots, those
// can be too rare for a random search to meet.
//
// The members take their hands in turn. A hand has a bit for each free lot. What one member's hand
// adds to the score doesn't depend on the others', so of all the ways to deal the same lots to the
// members so far, only the best has to be kept.
import random { Rng }
import ../rules/club { Owner }
import ./board { Board, Score }
import ./puzzle { Puzzle }
import ./terms { fixed_owner }

// README.md gives these bounds. Each further lot could triple the work.
const most_members = 5
const most_lots = 15

// `score` is only good for comparing deals to the same members.
data Deal { hands: List<Int>, score: Score }

// This is none if no division is within the limit, or if the club is too large.
pub fn best_within_limit(puzzle: Puzzle, edit rng: Rng) -> List<Owner>? {
  var lots = copy puzzle.free_lots
  var members = List.filled_by(puzzle.terms.targets.size, member => Int(member))
  if members.size > most_members or lots.size > most_lots { return none }

  // The order settles the ties.
  rng.shuffle(edit lots)
  rng.shuffle(edit members)

  var board = Board(puzzle), deals = List<Deal?>.filled(1 << lots.size, none)
  board.arrange(puzzle.terms.standings.map(standing => fixed_owner(standing) else Owner.leftover))
  deals[0] = Deal { hands: [], score: board.score() }
  for member in members {
    deals = deal_one_more(deals, hand_scores(edit board, lots, member))
  }

  whole = try deals[deals.size - 1]
  for turn, hand in whole.hands { give_hand(edit board, lots, hand, members[turn]) }

  board.owners
}

// The score if the member takes each hand, or none if that would leave them beyond the limit.
fn hand_scores(edit board: Board, lots: [Int], member: Int) -> List<Score?> {
  var surpluses: List<Int> = [board.surpluses[member]]
  for lot in lots {
    surpluses += surpluses.map(surplus => surplus + board.puzzle.values[lot])
  }

  var scores = List<Score?>.filled(surpluses.size, none)
  for hand, surplus in surpluses {
    if surplus.abs() > board.puzzle.terms.cash_limit { continue }
    give_hand(edit board, lots, hand, member)
    scores[hand] = board.score()
    board.take_back_to(0)
  }

  scores
}

// `deals[taken]` is the best deal of just the lots in `taken`, and so is each entry of the result.
fn deal_one_more(deals: [Deal?], scores: [Score?]) -> List<Deal?> {
  var next = List<Deal?>.filled(deals.size, none)
  for taken, entry in deals {
    deal = entry else continue
    rest = (deals.size - 1) ^ taken

    // This counts down through every hand that can be made from the rest.
    var hand = rest + 1
    while hand > 0 {
      hand = (hand - 1) & rest
      hand_score = scores[hand] else continue
      score = deal.score.plus(hand_score)
      if next[taken | hand] is some(rival) and rival.score <= score { continue }
      next[taken | hand] = Deal { hands: deal.hands + [hand], score }
    }
  }

  next
}

fn give_hand(edit board: Board, lots: [Int], hand: Int, member: Int) {
  for bit, lot in lots {
    if (hand >> bit) & 1 == 1 { board.give(lot, :member(member)) }
  }
}
