// The secretary's decisions, in the order that he made them.
import json { Json }
import ./club { Club, Owner }
import ./lots { LotId }

// `member` is a name, or none for the leftover pile. `title` is what the lot was called when it was
// pinned, so that the pin can still be shown if the lot leaves the list. While it's gone, `place`
// is where it stood among its fellow copies, unless it went under an earlier build.
pub data Pin { lot: LotId, title: Text, member: Text?, place: Int? = none }
pub Pin is Json

// If a lot has several pins, the latest is the one that binds. The earlier ones are kept, since the
// division on the page grew out of them.
pub type Pins { pub readonly all: List<Pin> }
pub Pins is Json

pub fn Pins.new() -> Pins { Pins { all: [] } }

// The matcher's run 0 has no pins, and each pin adds a run. The latest gives the division on show.
pub fn Pins.latest_run(self) -> Size { @all.size }

pub fn Pins.add(edit self, pin: Pin) {
  claim @all == old @all + [pin]

  @all.push(pin)
}

// `shown` has the pins behind the division on the page. If he changes his mind about a lot before
// its pin has been shown, that pin is forgotten, so that the cost is measured from what he saw.
pub fn Pins.add_after(edit self, shown: Pins, pin: Pin) {
  claim if @all != old @all + [pin] {
    @all == shown.all + [pin]
      and any unseen in old @all { unseen.lot == pin.lot and old @all == shown.all + [unseen] }
  }

  if @all.last() is some(last) and last.lot == pin.lot and @all == shown.all + [last] {
    @all = shown.all
  }

  @add(pin)
}

pub fn Pins.remove(edit self, lot: LotId) {
  claim @all == (old @all).filter(pin => pin.lot != lot)

  @all.retain(pin => pin.lot != lot)
}

pub fn Pins.is_replaced(self, position: Size) -> Bool {
  require position < @all.size
  claim result == any later in position + 1..@all.size { @all[later].lot == @all[position].lot }

  @all.find_last_where(pin => pin.lot == @all[position].lot) != position
}

// This is none while the pin's member isn't in the club.
pub fn Pin.owner(self, club: Club) -> Owner? {
  claim match result {
    some(:member(i)) => 0 <= i < club.members.size and @member == club.members[i].name
    some(:leftover) => @member is none
    none => @member is not none and every member in club.members { @member != member.name }
  }

  name = @member else return :leftover
  :member(try club.members.find_where(member => member.name == name))
}

pub fn pinned_owner(pins: [Pin], club: Club, lot: LotId) -> Owner? {
  (try pins.last_where(pin => pin.lot == lot)).owner(club)
}
