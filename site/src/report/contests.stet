// Why a member who needs a lot didn't get it. The answer comes from handing them the lot and seeing
// which part of the matcher's own score gets worse.
import ../matcher/board { Board, Score }
import ../matcher/moves { bid_for, is_in_finished_set }

pub type Defeat =
  // The lot finishes the holder's set, and would leave the rival with this many gaps.
  | still_short(gaps: Int)
  // It would finish either set, and only the holder's was finished before the pin.
  | already_finished
  // It would finish either set. These are the sets that each would then have finished.
  | has_more_sets(rival: Int, holder: Int)
  | fills_fewer_gaps
  // The rival has the better claim, but the shares would stray further beyond the cash limit.
  | no_room(would_finish: Bool)
  // It would finish the rival's set, but the pin was of a lot that nobody needs.
  | pin_changes_no_set
  // The rival has the better claim, and a pin or a mark has made room without moving any lot.
  | not_rerun(would_finish: Bool)
  | tie

// `page` is the rival's. This leaves the board as it was.
pub fn defeat_of(edit board: Board, lot: Int, page: Int) -> Defeat {
  :member(holder) = board.owners[lot] else panic("only a member can win a contest")
  before = board.score()
  bid_for(edit board, lot, page)
  var defeat = judge(board, before, page, holder)

  // Being short isn't what stops a rival who could have the rest of the set as well.
  if defeat is :still_short(_) and board.score().lost_sets > before.lost_sets {
    gather_loose_lots(edit board, page)
    if board.missing[page] == 0 and not board.puzzle.was_finished[page] {
      defeat = :already_finished
    }
  }

  board.take_back_to(0)
  defeat
}

// Fills what it can of a page with lots that are in nobody's finished set.
fn gather_loose_lots(edit board: Board, page: Int) {
  for gap in copy board.puzzle.gaps_of_page[page] {
    if board.fillers[gap] > 0 { continue }
    loose = board.puzzle.gaps[gap].lots.first_where(lot => {
      board.owners[lot] is :member(holder) and not is_in_finished_set(board, lot, holder)
    })

    if loose is some(lot) { board.give(lot, :member(board.puzzle.member_of(page))) }
  }
}

fn judge(board: Board, before: Score, page: Int, holder: Int) -> Defeat {
  after = board.score()
  if merit(after) < merit(before) {
    if after.overshoot > before.overshoot { return :no_room(board.missing[page] == 0) }
    if after.breaks_promise { return :pin_changes_no_set }

    // A search would have taken this bid, so the terms have changed since the last one.
    return :not_rerun(board.missing[page] == 0)
  }

  if after.unfinished_sets > before.unfinished_sets { return :still_short(board.missing[page]) }
  if after.lost_sets > before.lost_sets { return :already_finished }
  if after.crowding > before.crowding {
    rival = board.puzzle.member_of(page)
    return :has_more_sets(board.finished_sets[rival], board.finished_sets[holder])
  }

  if after.open_gaps > before.open_gaps { :fills_fewer_gaps } else { :tie }
}

// The parts of a score that are about albums and not about money.
fn merit(score: Score) -> (Int, Int, Int, Int) {
  (score.unfinished_sets, score.lost_sets, score.crowding, score.open_gaps)
}
