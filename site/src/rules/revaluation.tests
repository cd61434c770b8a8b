import ./money { read_pence }

fn stamp_worth(value: Pence, set: Int = 0) -> Stamp {
  Stamp { set, space: 0, condition: "fine", grade: :fine, value, lot: :joined("pair") }
}

test "a percentage is read with or without its sign" {
  expect read_percent(each("150", "150%", " 150 % ")) == 150
  expect read_percent("1") == 1 and read_percent("1000%") == 1000
}

test "anything but a whole percentage from 1 to 1000 is refused" {
  expect read_percent(each("0", "1001", "12.5", "-20", "half", "")) is none
  expect read_percent(each("%", "+50", "50%%", "%50", "5 0", "99999999999999999999")) is none
}

test "each value goes to the nearest penny, but never down to nothing" {
  stamps = [180, 55, 10, 1, 0, 110, 110].map(value => stamp_worth(value))
  revalued = Revaluation { set: none, percent: 25 }.applied_to(stamps)
  expect revalued.map(stamp => Int(stamp.value)) == [45, 14, 3, 1, 0, 28, 28]
  expect (worth_of(stamps, none), worth_of(revalued, none)) == (466, 119)
  expect percent_of(149, 1) == 1 and percent_of(150, 1) == 2
}

test "only the chosen set is revalued, and counted" {
  stamps = [stamp_worth(1200), stamp_worth(1000, set: 1), stamp_worth(600, set: 1)]
  revalued = Revaluation { set: 1, percent: 150 }.applied_to(stamps)
  expect revalued == [stamp_worth(1200), stamp_worth(1500, set: 1), stamp_worth(900, set: 1)]
  expect (worth_of(stamps, 1), worth_of(revalued, 1)) == (1600, 2400)
}

test "a value may reach the most that the list can hold, but not pass it" {
  doubling = Revaluation { set: 0, percent: 200 }
  expect doubling.applied_to([stamp_worth(50_000_000_000)])[0].value == read_pence("1000000000")
  expect doubling.applied_to([stamp_worth(50_000_000_001)]) fails TooLarge { .. }
  expect doubling.applied_to([stamp_worth(50_000_000_001, set: 1)])[0].value == 50_000_000_001
}
