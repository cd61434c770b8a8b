import ./fixtures { club_with, singles }
import ./looks { looks_of }

// Says what becomes of each handed-out lot. `holders` has a letter for each lot, or a dash.
fn follow(holders: Str, before: Str, after: Str) -> List<Text> {
  clubs = [before, after].map(club_with)
  var hand_outs = HandOuts {}
  for i, lot in clubs[0].lots {
    if holders[i] != '-' { hand_outs.mark(lot.id, "{holders[i]}", 0) }
  }

  found = follow_hand_outs(hand_outs, looks_of(clubs[0]), looks_of(clubs[1]))
  hand_outs.marks.map(mark => {
    id = found.new_ids.get(mark.lot)
      else return if found.in_doubt.has(mark.lot) { "doubt" } else { "gone" }
    "lot {clubs[1].position_of(id) else panic("it was found in the new list")}"
  })
}

fn pair(label: Str, value: Int) -> Text {
  "A, 1d, fine, {value}, {label} / A, 2d, fine, 1, {label}"
}

fn pairs(p: Int, q: Int) -> Text { "{pair("P", p)} / {pair("Q", q)}" }

test "a single is followed as it's revalued or moved, and as other copies come and go" {
  expect follow("a", singles([5]), singles([6])) == ["lot 0"]
  expect follow("a", singles([5]), singles([4, 5])) == ["lot 1"]
  expect follow("ab", singles([5, 8]), singles([6, 8])) == ["lot 0", "lot 1"]
  expect follow("ab", singles([5, 8]), singles([8, 5])) == ["lot 1", "lot 0"]
  expect follow("-a", singles([5, 8]), singles([8])) == ["lot 0"]
  expect follow("a", singles([5]), "a,  1D, Fine, 5") == ["lot 0"]
}

test "a lot that's removed, or whose stamps or conditions change, is gone" {
  expect follow("a-", singles([5, 8]), singles([8])) == ["gone"]
  expect follow(
    "a",
    singles([5]),
    each("A, 1d, good, 5", "A, 1d, fine used, 5", "B, 1d, fine, 5", pair("P", 5)),
  ) == ["gone"]
  expect follow("a", pair("P", 5), "{pair("P", 5)} / A, 3d, fine, 1, P") == ["gone"]
  expect follow("a", pair("P", 5), pair("", 5)) == ["gone"]
  expect follow("a-", pairs(5, 5), pair("Q", 5)) == ["gone"]
}

test "there's no telling a copy that's revalued while another is revalued, added or removed" {
  expect follow("a-", singles([5, 8]), singles([6, 9])) == ["doubt"]
  expect follow("a", singles([5]), singles([4, 6])) == ["doubt"]
  expect follow("a-", singles([5, 8]), singles([6])) == ["doubt"]
}

test "there's no telling a copy that changes its place while any of them is retyped" {
  expect follow("ab", singles([5, 8]), singles([8, 6])) == ["doubt", "doubt"]
  expect follow("a-", singles([5, 8]), singles([4, 5, 9])) == ["doubt"]
  expect follow("a", singles([5]), "A, 1d, good, 5 / {singles([6])}") == ["doubt"]
  expect follow("-a", singles([5, 8]), "B, 1d, fine, 1 / {singles([6, 8])}") == ["lot 2"]
}

test "of copies that are just alike, the one that's out is the one that remains" {
  expect follow(each("a-", "-a"), singles([5, 5]), singles([5])) == ["lot 0"]
  expect follow("ab", singles([5, 5]), singles([5])) == ["lot 0", "gone"]
  expect follow("-a", singles([5, 5]), singles([9, 5, 5])) == ["lot 2"]
  expect follow("-a", singles([5, 5]), singles([6, 6])) == ["lot 1"]
}

test "there's no telling which of two such copies was revalued, unless one member has both" {
  expect follow(each("a-", "-a"), singles([5, 5]), singles([5, 6])) == ["doubt"]
  expect follow("ab", singles([5, 5]), singles([6, 5])) == ["doubt", "doubt"]
  expect follow("aa", singles([5, 5]), singles(each([5, 6], [6, 5]))) == ["lot 0", "lot 1"]
}

test "a pair is known by its label or its values, so long as they agree" {
  expect follow("a", pair("P", 5), pair("R", 6)) == ["lot 0"]
  expect follow("ab", pairs(5, 8), pairs(9, 6)) == ["lot 0", "lot 1"]
  expect follow("ab", pairs(5, 5), pairs(6, 5)) == ["lot 0", "lot 1"]
  expect follow("ab", pairs(5, 8), "{pair("R", 8)} / {pair("S", 5)}") == ["lot 1", "lot 0"]
  expect follow("a-", pairs(5, 8), pairs(8, 5)) == ["doubt"]
}

test "a retyped pair has to keep its label, or its place if the label is new" {
  expect follow("ab", pairs(5, 8), "{pair("Q", 8)} / {pair("P", 6)}") == ["lot 1", "lot 0"]
  expect follow("ab", pairs(5, 8), "{pair("R", 6)} / {pair("Q", 8)}") == ["lot 0", "lot 1"]
  expect follow("a-", pairs(5, 8), "{pair("Q", 9)} / {pair("R", 5)}") == ["doubt"]
  expect follow("a-", pairs(5, 8), "{pair("Q", 5)} / {pair("R", 9)}") == ["doubt"]
}
