import ../matcher/fixtures { club_of, pin, request_for }

// Pins one lot of the first list, and gives its position once the list has become each of the rest.
fn follow(lot: Int, lists: [Str]) -> Int? {
  texts = lists.map(stamps => stamps.replace(" / ", "\n"))
  clubs = texts.map(stamps => club_of(["Ann, 1"], [stamps], []))
  var pins = request_for(clubs[0], [pin(clubs[0], lot, none), pin(clubs[0], lot, "Ann")]).pins
  for i in 1..clubs.size { pins = carry_over(pins, texts[i - 1], clubs[i]) }

  expect pins.all[0].lot == pins.all[1].lot
  clubs[clubs.size - 1].position_of(pins.all[1].lot)
}

const pair = "A, 1d, fine, 1, P / A, 2d, fine, 1, P"

test "of two lots that are alike, the pinned one stays pinned" {
  twins = "A, 1d, fine, 5 / A, 1d, fine, 5"
  expect follow(1, [twins, "A, 1d, fine, 9 / {twins}"]) == 2
  expect follow(1, [twins, twins.replace("5", "6")]) == 1

  other = pair.replace("P", "Q")
  expect follow(0, ["{pair} / {other}", "{other} / {pair}"]) == 1
}

test "a pin doesn't pass to other stamps that take over its pair's label" {
  other = each(pair.replace("A", "B"), pair.replace("d", "s"))
  expect follow(0, [pair, other]) is none
  expect follow(0, [pair, "C, 1d, fine, 1", other]) is none
  expect follow(0, [pair, other, "{other} / {pair.replace("P", "Q")}"]) == 1
}

test "a pin waits if there's no telling which copy it was on" {
  expect follow(0, ["A, 1d, fine, 5", "A, 1d, fine, 4 / A, 1d, fine, 6"]) is none
}
