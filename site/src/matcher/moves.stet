// The changes that the search tries. None of them touches a lot that's handed out, pinned or left
// over.
import random { Rng }
import ../rules/cash { position_of_smallest }
import ./board { Board }

// In a large collection, `rebalance` looks at only about this many lots, so that it stays quick.
const lots_to_weigh = 100

// Makes one change at random, which may well be for the worse.
pub fn shake(edit board: Board, edit rng: Rng) {
  lot = rng.choice(board.puzzle.free_lots) else return

  // Two changes in ten move any lot at all, and the rest are aimed at somebody's gap.
  kind = rng.below(10)
  if kind == 0 and restore(edit board, edit rng) { return }
  if kind < 2 or board.puzzle.gaps.is_empty() {
    return board.give(lot, :member(rng.below(board.surpluses.size)))
  }

  gap = rng.below(board.puzzle.gaps.size)
  page = board.puzzle.gaps[gap].page
  match kind {
    2..=3 => fill_gap(edit board, gap, edit rng)
    4..=7 => finish_page(edit board, page, edit rng)
    else => give_up_page(edit board, page, edit rng)
  }
}

// Passes lots to whoever is furthest below their target, wherever that narrows the difference.
pub fn rebalance(edit board: Board, edit rng: Rng) {
  pass_down(edit board, edit rng, may_open_gaps: false)
  if board.overshoot() > 0 { pass_down(edit board, edit rng, may_open_gaps: true) }
}

// Gives a lot to the member whose page this is. If that breaks up its holder's set, and more of the
// holder's lots would finish the bidder's instead, it gives those too.
pub fn bid_for(edit board: Board, lot: Int, page: Int) {
  (holder, gaps) = (board.owners[lot], board.puzzle.gaps_of_page[page])
  bidder = board.puzzle.member_of(page)
  finished_before = board.finished_sets.sum()
  board.give(lot, :member(bidder))
  if board.finished_sets.sum() >= finished_before { return }

  after_first = board.move_count()
  for gap in gaps {
    if board.fillers[gap] > 0 { continue }
    other = board.puzzle.gaps[gap].lots.first_where(it => board.owners[it] == holder) else break
    board.give(other, :member(bidder))
  }

  if board.missing[page] > 0 { board.take_back_to(after_first) }
}

// Puts one lot back where the last run had it. Returns false if none has moved.
fn restore(edit board: Board, edit rng: Rng) -> Bool {
  moved = board.puzzle.free_lots.filter(lot => {
    board.puzzle.previous.get(lot) is some(:member(member)) and board.owners[lot] != :member(member)
  })

  lot = rng.choice(moved) else return false
  board.give(lot, board.puzzle.previous[lot])
  true
}

fn fill_gap(edit board: Board, gap: Int, edit rng: Rng) {
  lot = rng.choice(board.puzzle.gaps[gap].lots) else return
  board.give(lot, :member(board.puzzle.gaps[gap].member))
}

fn finish_page(edit board: Board, page: Int, edit rng: Rng) {
  for gap in copy board.puzzle.gaps_of_page[page] {
    if board.fillers[gap] == 0 { fill_gap(edit board, gap, edit rng) }
  }
}

// Offers each of a page's lots to another member, who tries to finish their own page with it.
fn give_up_page(edit board: Board, page: Int, edit rng: Rng) {
  for gap in copy board.puzzle.gaps_of_page[page] {
    holder = board.puzzle.gaps[gap].member
    lot = board.puzzle.gaps[gap].lots.first_where(it => board.owners[it] == :member(holder))
      else continue
    wanted = board.puzzle.fills[lot].flat_map(gaps => gaps).filter(it => board.fillers[it] == 0)
    other = rng.choice(wanted) else continue
    board.give(lot, :member(board.puzzle.gaps[other].member))
    finish_page(edit board, board.puzzle.gaps[other].page, edit rng)
  }
}

fn pass_down(edit board: Board, edit rng: Rng, may_open_gaps: Bool = false) {
  count = board.puzzle.free_lots.size
  stride = 1 + count / lots_to_weigh + rng.below(2)
  var neediest = position_of_smallest(board.surpluses)
  for position in rng.below(stride)..count by stride {
    lot = board.puzzle.free_lots[position]
    :member(holder) = board.owners[lot] else continue
    if board.surpluses[holder] - board.surpluses[neediest] <= board.puzzle.values[lot] { continue }

    can_go = if may_open_gaps {
      board.overshoot() > 0 and not is_in_finished_set(board, lot, holder)
    } else {
      is_spare(board, lot, holder)
    }

    if can_go {
      board.give(lot, :member(neediest))
      neediest = position_of_smallest(board.surpluses)
    }
  }
}

fn is_spare(board: Board, lot: Int, holder: Int) -> Bool {
  board.puzzle.fills[lot][holder].all(gap => board.fillers[gap] > 1)
}

pub fn is_in_finished_set(board: Board, lot: Int, holder: Int) -> Bool {
  board.puzzle.fills[lot][holder].any(gap => board.missing[board.puzzle.gaps[gap].page] == 0)
}
