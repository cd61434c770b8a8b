import ../fixtures/clubs { small_club }
import ../rules/album { finished_pages, is_finished }
import ../rules/club { Club }
import ./givens { Givens }
import ./promise { Promise }
import ./terms { Terms, terms_for }

type SmallLot = Int where 0 <= it < 7
type SmallMember = Int where 0 <= it < 3

// Works a score out from nothing, without the board's running counts.
fn plain_score(
  club: Club,
  terms: Terms,
  promise: Promise,
  previous: [Owner],
  owners: [Owner],
) -> Score {
  var score = Score {
    breaks_promise: false,
    overshoot: 0,
    unfinished_sets: 0,
    lost_sets: 0,
    crowding: 0,
    open_gaps: 0,
    bother: 0,
  }

  lots = List.filled_by(owners.size, lot => lot)
  for position, member in club.members {
    held =
      lots.filter(lot => owners[lot] == :member(position)).flat_map(lot => club.lots[lot].stamps)
    surplus = held.sum(stamp => Int(stamp.value)) - terms.targets[position]
    score.overshoot += max(0, surplus.abs() - terms.cash_limit)
    score.bother += max(0, surplus)

    usable = held
      .filter(stamp => Int(stamp.grade) >= Int(member.lowest_grade))
      .filter(stamp => member.kind is none or member.kind == stamp.kind)
    open = club.pages.filter(page => page.member == position).map(page => {
      page.gaps.count(space => not usable.any(it => it.set == page.set and it.space == space))
    })

    score.open_gaps += open.sum()
    score.unfinished_sets += open.count(gaps => gaps > 0)
    score.crowding += Int(open.count(gaps => gaps == 0)).pow(2)
  }

  score.lost_sets =
    finished_pages(club, previous).count(page => not is_finished(club, owners, page))
  score.breaks_promise = match promise {
    :nothing => false
    :loses_no_set => score.lost_sets > 0
    :changes_no_set => finished_pages(club, owners) != finished_pages(club, previous)
  }

  score.bother += 100 * lots.count(lot => owners[lot] != previous[lot])
  score
}

test "the running score matches a plain count, and moves can be taken back" (
  seed: u16,
  promise: Promise,
  moves: List<(SmallLot, SmallMember)>,
) {
  club = small_club(seed)
  terms = terms_for(Givens { club, cash_limit: 300 })
  previous = List.filled_by(7, lot => Owner.member(lot % 3))
  var board = Board(Puzzle(club, terms, previous, promise: promise))
  start = board.score()
  for (lot, member) in moves {
    board.give(lot, :member(member))
    expect board.score() == plain_score(club, terms, promise, previous, board.owners)
  }

  board.take_back_to(0)
  expect board.score() == start and board.owners.all(owner => owner == :leftover)
}
