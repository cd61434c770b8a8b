import ./fixtures { two_members }
import ./pins { Pin }

fn pin_on_label(label: Str, member: Text?) -> Pin {
  Pin { lot: :joined(label), title: label, member }
}

test "the latest pin on a lot overrules the proposal, and the rest follow it" {
  var pins = Pins()
  pins.add(pin_on_label("0", "Ann"))
  pins.add(pin_on_label("2", none))
  pins.add(pin_on_label("0", "Ben"))
  division = Division(two_members([1, 20, 300, 4000]), pins, List.filled(4, Owner.member(0)))
  expect division.owners == [:member(1), :member(0), :leftover, :member(0)]
  expect division.pile(:member(0)) == [1, 3]
  expect division.value_of(:member(0)) == 4020
}

test "a pin whose member or lot has gone is kept, and binds nothing" {
  var pins = Pins()
  pins.add(pin_on_label("0", "Zoe"))
  pins.add(pin_on_label("gone", "Ben"))
  division = Division(two_members([5]), pins, [:member(0)])
  expect division.owners == [:member(0)] and not division.is_pinned(0)
  expect division.pins.all.size == 2
}
