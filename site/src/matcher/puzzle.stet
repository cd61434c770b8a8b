// The club and its terms, indexed so that the search can look anything up at once.
import ../rules/album { is_finished }
import ../rules/club { Club, Owner }
import ./promise { Promise }
import ./terms { Terms, dearest_first }

// `lots` has those that would fill the gap and are free to move.
pub data Gap { page: Int, member: Int, lots: List<Int> }

pub data Puzzle {
  terms: Terms,
  promise: Promise,
  // The value of each lot.
  values: List<Int>,
  // The lots that the search may move, dearest first.
  free_lots: List<Int>,
  // The owners in the run before this one, or an empty list if this is the first.
  previous: List<Owner>,
  gaps: List<Gap> = [],
  gaps_of_page: List<List<Int>> = [],
  // Whether the run before this one finished each page.
  was_finished: List<Bool> = [],
  // `fills[lot][member]` has the member's gaps that the lot would fill.
  fills: List<List<List<Int>>>,
}

pub fn Puzzle.new(
  club: Club,
  terms: Terms,
  previous: [Owner],
  promise: Promise = :nothing,
) -> Puzzle {
  var puzzle = Puzzle {
    terms,
    promise,
    values: club.lots.map(lot => lot.value()),
    free_lots: dearest_first(club).filter(lot => terms.standings[lot] == :free),
    previous,
    fills: List.filled(club.lots.size, List.filled(club.members.size, List<Int>())),
  }

  for position, page in club.pages {
    puzzle.gaps_of_page.push([])
    for space in page.gaps { puzzle.add_gap(club, position, space) }
    puzzle.was_finished.push(not previous.is_empty() and is_finished(club, previous, page))
  }

  puzzle
}

// Every page has at least one gap.
pub fn Puzzle.member_of(self, page: Int) -> Int { @gaps[@gaps_of_page[page][0]].member }

fn Puzzle.add_gap(edit self, club: Club, position: Int, space: Int) {
  page = club.pages[position]
  var lots = List<Int>()
  for lot, candidate in club.lots {
    if not club.fits(candidate, page, space) { continue }
    @fills[lot][page.member].push(@gaps.size)
    if @terms.standings[lot] == :free { lots.push(lot) }
  }

  @gaps_of_page[position].push(@gaps.size)
  @gaps.push(Gap { page: position, member: page.member, lots })
}
