import json
import ../fixtures/requests { pin_on, request_for }
import ./fixtures { as_lines, club_with, singles }

// Pins one lot of the first list, and gives its position once the list has become each of the rest.
fn follow(lot: Int, lists: [Str]) -> Int? {
  clubs = lists.map(club_with)
  var pins = request_for(clubs[0], [pin_on(clubs[0], lot, none), pin_on(clubs[0], lot, "Ann")]).pins
  for i in 1..clubs.size { pins = carry_over(pins, as_lines(lists[i - 1]), clubs[i]) }

  expect pins.all[0].lot == pins.all[1].lot
  clubs[clubs.size - 1].position_of(pins.all[1].lot)
}

const pair = "A, 1d, fine, 1, P / A, 2d, fine, 1, P"

test "of two lots that are alike, the pinned one stays pinned" {
  twins = "A, 1d, fine, 5 / A, 1d, fine, 5"
  expect follow(1, [twins, "A, 1d, fine, 9 / {twins}"]) == 2
  expect follow(1, [twins, twins.replace("5", "6")]) == 1

  other = pair.replace("P", "Q")
  expect follow(0, ["{pair} / {other}", "{other} / {pair}"]) == 1
}

test "a pin doesn't pass to other stamps that take over its pair's label" {
  other = each(pair.replace("A", "B"), pair.replace("d", "s"))
  expect follow(0, [pair, other]) is none
  expect follow(0, [pair, "C, 1d, fine, 1", other]) is none
  expect follow(0, [pair, other, "{other} / {pair.replace("P", "Q")}"]) == 1
}

test "a pin waits if there's no telling which copy it was on" {
  expect follow(0, ["A, 1d, fine, 5", "A, 1d, fine, 4 / A, 1d, fine, 6"]) is none
}

test "a pin waits if its copy is moved while any of them is retyped, and not if that's two edits" {
  expect follow(each(0, 1), [singles([4, 8]), singles([8, 5])]) is none
  expect follow(0, [singles([4, 8]), singles([8, 4]), singles([8, 5])]) == 1

  // These pairs have been sorted and doubled, so the second has the first's label.
  (cheap, dear) = (pair.replace("1,", "2,"), pair.replace("1, P", "4, Q"))
  doubled = "{dear.replace("4", "8")} / {cheap.replace("2,", "4,")}"
  expect follow(1, ["{cheap} / {dear}", doubled]) is none
}

test "a waiting pin takes its own copy when that's retyped back, and no other" {
  (start, regraded) = (singles([8, 4]), "A, 1d, good, 8 / {singles([4])}")
  expect follow(0, [start, regraded, start]) == 0
  expect follow(0, [start, regraded, regraded.replace("4", "8")]) is none
  expect follow(0, [start, regraded, regraded.replace("4", "8"), singles([8, 8])]) == 0
}

test "a pin that an earlier build left waiting still holds when its copy comes back" {
  saved = `{"all":[{"lot":{"gone":["a\n1d\nfine\n800",1]},"title":"A 1d","member":"Ann"}]}`
  club = club_with(singles([4, 8]))
  pins = carry_over(json.decode<Pins>(saved), "A, 1d, fine, 4\nA, 1d, good, 8", club)
  expect club.position_of(pins.all[0].lot) == 1
}
