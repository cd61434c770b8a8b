// Who gets each lot. The matcher only proposes, and this file decides, so no mistake in the matcher
// can drop a lot or undo a pin.
import ./club { Club, Owner }
import ./lots { Stamp }
import ./pins { Pins, pinned_owner }

pub type Division {
  pub readonly club: Club,
  pub readonly pins: Pins,
  pub readonly owners: List<Owner>,
}
  // Every lot has one owner, who is a member of the club or else the leftover pile.
  claim @owners.size == @club.lots.size
  claim every owner in @owners { @club.has_owner(owner) }
  // Each lot's latest pin is obeyed, as long as its lot and its member are in the lists.
  claim every position, pin in @pins.all {
    (any later in position + 1..@pins.all.size { @pins.all[later].lot == pin.lot })
      or every i in 0..@owners.size {
        if @club.lots[i].id == pin.lot and pin.owner(@club) is some(owner) { @owners[i] == owner }
      }
  }

pub fn Division.new(take club: Club, take pins: Pins, proposed: [Owner]) -> Division {
  require proposed.size == club.lots.size and proposed.all(owner => club.has_owner(owner))
  claim result.club == club and result.pins == pins
  claim every i, lot in result.club.lots {
    result.owners[i] == (pinned_owner(result.pins.all, result.club, lot.id) else proposed[i])
  }

  owners = List.filled_by(
    proposed.size,
    i => pinned_owner(pins.all, club, club.lots[i].id) else proposed[i],
  )
  Division { club, pins, owners }
}

pub fn Division.is_pinned(self, lot: Int) -> Bool {
  pinned_owner(@pins.all, @club, @club.lots[lot].id) is not none
}

// The positions of the lots that go to one owner.
pub fn Division.pile(self, owner: Owner) -> List<Int> {
  // A lot is in its owner's pile once, and in nobody else's.
  claim every lot: Int {
    result.has(lot) == (0 <= lot < @owners.size and @owners[lot] == owner)
  }

  claim every i in 1..result.size { result[i - 1] < result[i] }

  var pile = List<Int>()
  for lot, its_owner in @owners {
    if its_owner == owner { pile.push(lot) }
  }

  pile
}

pub fn Division.value_of(self, owner: Owner) -> Int {
  claim result == @pile(owner).sum(lot => worth(@club.lots[lot].stamps))

  @pile(owner).sum(lot => @club.lots[lot].value())
}

pub spec fn worth(stamps: [Stamp]) -> Int { stamps.sum(stamp => stamp.value) }
