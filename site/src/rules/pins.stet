// The secretary's decisions, in the order that he made them.
import json { Json }
import ./club { Club, Owner }
import ./lots { LotId }

// `member` is a name, or none for the leftover pile. `title` is what the lot was called when it was
// pinned, so that the pin can still be shown if the lot leaves the list.
pub data Pin { lot: LotId, title: Text, member: Text? }
pub Pin is Json

pub type Pins { pub readonly all: List<Pin> }
  // No lot is pinned to two owners.
  // allow(slow-guard): Pins are made by hand, so there are few of them.
  claim every a in @all {
    every b in @all { a.lot != b.lot or a.member == b.member }
  }

pub Pins is Json

pub fn Pins.new() -> Pins { Pins { all: [] } }

// This replaces any earlier pin on the same lot.
pub fn Pins.add(edit self, pin: Pin) {
  claim @all == (old @all).filter(other => other.lot != pin.lot) + [pin]

  @remove(pin.lot)
  @all.push(pin)
}

pub fn Pins.remove(edit self, lot: LotId) {
  claim @all == (old @all).filter(pin => pin.lot != lot)

  @all.retain(pin => pin.lot != lot)
}

// This is none while the pin's member isn't in the club.
pub fn Pin.owner(self, club: Club) -> Owner? {
  claim match result {
    some(:member(i)) => 0 <= i < club.members.size and @member == club.members[i].name
    some(:leftover) => @member is none
    none => @member is not none and every member in club.members { @member != member.name }
  }

  name = @member else return :leftover
  :member(try club.members.find_where(member => member.name == name))
}

pub fn pinned_owner(pins: [Pin], club: Club, lot: LotId) -> Owner? {
  (try pins.first_where(pin => pin.lot == lot)).owner(club)
}
