import ./fixtures { two_members }

const lot = LotId.joined("0")

test "a mark isn't heeded by the runs that have been made, and is by the next" {
  var hand_outs = HandOuts {}
  hand_outs.mark(lot, "Ann", 1)
  hand_outs.mark(lot, none, 3)
  holders = [0, 1, 2, 3, 4].map(run => hand_outs.heeded_by(run).holder_of(lot) else "nobody")
  expect holders == ["nobody", "nobody", "Ann", "Ann", "nobody"]
  expect hand_outs.from_the_start() == HandOuts {}
}

test "a lot that's taken straight back leaves no trace" {
  var hand_outs = HandOuts {}
  hand_outs.mark(lot, "Ann", 2)
  hand_outs.mark(lot, none, 2)
  expect hand_outs == HandOuts {}
}

test "a pin that disagrees with a hand-out waits until the division is made afresh without it" {
  (club, pins) = (two_members([5]), [Pin { lot, title: "", member: "Ben" }])
  var hand_outs = HandOuts { marks: [Mark { lot, holder: "Ann", first_run: 0 }] }
  expect bound_owner(pins, hand_outs, club, lot) == :member(0)
  hand_outs.mark(lot, none, 1)
  expect bound_owner(pins, hand_outs, club, lot) is none
  expect bound_owner(pins, hand_outs.from_the_start(), club, lot) == :member(1)
  expect bound_owner(pins[..] + pins, hand_outs, club, lot) == :member(1)
}

test "a mark is unheeded until the next pin, and counts as made since each pin before it" {
  var pins = Pins(), hand_outs = HandOuts {}
  pins.add(Pin { lot, title: "", member: none })
  hand_outs.mark(lot, "Ann", pins.latest_run())
  expect hand_outs.has_unheeded_marks(pins) and not hand_outs.has_marks_beyond_next_run(pins)
  expect hand_outs.has_marks_beyond_next_run(Pins())

  pins.add(Pin { lot: :joined("1"), title: "", member: none })
  expect not hand_outs.has_unheeded_marks(pins)
  expect hand_outs.has_marks_since_pin(0) and not hand_outs.has_marks_since_pin(1)
}
