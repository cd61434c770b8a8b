import ../fixtures/clubs { club_of, read_club, small_club }
import ../fixtures/requests { pin_on }
import ../reading/lists { Lists }
import ../rules/club { Club }
import ../sample/sample { sample_lists }
import ./givens { Givens }
import ./terms { terms_for }

fn score_of(puzzle: Puzzle, owners: [Owner]) -> Score {
  var board = Board(puzzle)
  board.arrange(owners)
  board.score()
}

// Tries every way to give the free lots to three members.
fn best_possible(puzzle: Puzzle) -> Score {
  var board = Board(puzzle)
  deal(edit board, [])
  var best = board.score()
  for way in 0..3.pow(puzzle.free_lots.size) {
    for digit, lot in puzzle.free_lots { board.give(lot, :member(way / 3.pow(digit) % 3)) }
    if board.score() < best { best = board.score() }
  }

  best
}

fn owners_for(club: Club, cash_limit: Int) -> List<Owner> {
  search(Puzzle(club, terms_for(Givens { club, cash_limit }), []), 1)
}

test "on small clubs it finishes as many sets as trying every division does" {
  set_time_limit(2m)
  club = small_club(each(0..40))
  puzzle = Puzzle(club, terms_for(Givens { club, cash_limit: each(200, 1000) }), [])
  (found, best) = (score_of(puzzle, search(puzzle, 1)), best_possible(puzzle))
  expect (found.overshoot, found.unfinished_sets) == (best.overshoot, best.unfinished_sets)
}

test "weighing a small club finds the best division within the limit, if there's one" (seed: u32) {
  set_time_limit(3m)
  var rng = random.new(seed)
  club = small_club(seed)
  pins = List.filled_by(
    rng.below(4),
    _ => pin_on(club, rng.below(7), club.members.get(rng.below(4))?.name),
  )
  choices: List<Owner> = [:member(0), :member(1), :member(2), :leftover]
  previous = List.filled_by(if pins.is_empty() { 0 } else { 7 }, _ => choices[rng.below(4)])
  puzzle = Puzzle(club, terms_for(Givens { club, pins, cash_limit: rng.between(0, 400) }), previous)
  best = best_possible(puzzle)
  match best_within_limit(puzzle, edit rng) {
    some(owners) => expect best.overshoot == 0 and score_of(puzzle, owners) == best
    none => expect best.overshoot > 0
  }
}

test "every draw finishes 31 of the sample's sets within the cash limit" {
  set_time_limit(2m)
  club = read_club(sample_lists())
  puzzle = Puzzle(club, terms_for(Givens { club, cash_limit: 1000 }), [])
  score = score_of(puzzle, search(puzzle, each(1..=6)))
  expect score.overshoot == 0 and club.pages.size - score.unfinished_sets == 31
}

test "a stamp goes to whoever it finishes a set for" {
  stamps = ["A, 1d, fine, 5", "B, 1d, fine, 5"]
  club = club_of(["Ann, 1", "Ben, 1"], stamps, ["Ann, A, 1d, 2d", "Ben, A, 1d"])
  expect owners_for(club, 1000) == [:member(1), :member(0)]
}

test "the cash limit comes before finishing a set" {
  stamps = ["A, 1d, fine, 30", "B, 1d, fine, 10"]
  club = club_of(["Ann, 3", "Ben, 1"], stamps, ["Ben, A, 1d"])
  expect owners_for(club, 1999) == [:member(0), :member(1)]
  expect owners_for(club, 2000) == [:member(1), :member(0)]
}

test "worthless stamps, a lone member and nothing to move are all handled" {
  expect owners_for(club_of(["Ann, 1"], ["A, 1d, fine, 0"], ["Ann, A, 1d"]), 100) == [:member(0)]
  expect owners_for(club_of(["Ann, 1", "Ben, 1"], ["A, 1d, fine, 90"], []), 100) == [:leftover]
}

test "a member with many finished sets is still given more" {
  set_time_limit(2m)
  var stamps = List<Text>(), gaps = List<Text>()
  for set in 0..80 {
    stamps += ["{set}, 1d, fine, 1", "{set}, 2d, fine, 1", "{set}, 3d, fine, 2"]
    gaps += ["Ann, {set}, 1d, 2d", "Ben, {set}, 1d, 2d, 9d"]
  }

  club =
    read_club(Lists { members: "Ann, 1\nBen, 1", stamps: stamps.join("\n"), gaps: gaps.join("\n") })
  puzzle = Puzzle(club, terms_for(Givens { club, cash_limit: 100 }), [])

  // There's no 9d, so Ben can finish none of his 80 sets, and Ann should finish all of hers.
  expect score_of(puzzle, search(puzzle, 1)).unfinished_sets == 80
}

test "it leaves pinned lots alone, so that a run has nothing to overrule" {
  club = small_club(each(0..12))
  pins = [pin_on(club, 0, "Ben"), pin_on(club, 1, none), pin_on(club, 2, "Cy")]
  terms = terms_for(Givens { club, pins, cash_limit: 300 })
  previous = each(List<Owner>(), owners_for(club, 300))
  expect search(Puzzle(club, terms, previous), 1)[..3] == [:member(1), :leftover, :member(2)]
}
