fn stamp(value: Pence, lot: LotId) -> Stamp {
  Stamp { set: 0, space: 0, condition: "fine", grade: :fine, value, lot }
}

test "joined stamps make one lot, even when they're listed apart" {
  lots = bundle([
    stamp(100, :joined("a")),
    stamp(20, :single("1d", 1)),
    stamp(3, :joined("a")),
    stamp(20, :single("1d", 2)),
  ])
  expect lots.map(lot => (lot.stamps.size, lot.value())) == [(2, 103), (1, 20), (1, 20)]
}
