// Who gets each lot. The matcher only proposes, and this file decides, so no mistake in the matcher
// can drop a lot, undo a pin or move a lot that has been handed out.
import ./club { Club, Owner }
import ./hand_outs { HandOuts, bound_owner }
import ./lots { Stamp }
import ./pins { Pin, Pins, pinned_owner }

pub type Division {
  pub readonly club: Club,
  pub readonly pins: Pins,
  pub readonly hand_outs: HandOuts,
  pub readonly owners: List<Owner>,
}
  // Every lot has one owner, who is a member of the club or else the leftover pile.
  claim @owners.size == @club.lots.size
  claim every owner in @owners { @club.has_owner(owner) }
  // A lot that has been handed out is with its holder.
  claim every i, lot in @club.lots {
    every member in @club.members {
      if @hand_outs.holder_of(lot.id) == member.name {
        @owners[i] is :member(owner) and @club.members[owner].name == member.name
      }
    }
  }
  // Each lot's latest pin is obeyed, as long as its lot and its member are in the lists, and the
  // lot hasn't been handed out to someone else.
  claim every position, pin in @pins.all {
    (any later in position + 1..@pins.all.size { @pins.all[later].lot == pin.lot })
      or is_out_to_another(@hand_outs, pin)
      or is_out_to_another(@hand_outs.heeded_by(position + 1), pin)
      or every i in 0..@owners.size {
        if @club.lots[i].id == pin.lot and pin.owner(@club) is some(owner) { @owners[i] == owner }
      }
  }

spec fn is_out_to_another(hand_outs: HandOuts, pin: Pin) -> Bool {
  hand_outs.holder_of(pin.lot) is some(holder) and pin.member != holder
}

pub fn Division.new(
  take club: Club,
  take pins: Pins,
  proposed: [Owner],
  take hand_outs: HandOuts = HandOuts {},
) -> Division {
  require proposed.size == club.lots.size and proposed.all(owner => club.has_owner(owner))
  claim result.club == club and result.pins == pins and result.hand_outs == hand_outs
  claim every i, lot in result.club.lots {
    result.owners[i]
      == (bound_owner(result.pins.all, result.hand_outs, result.club, lot.id) else proposed[i])
  }

  owners = List.filled_by(
    proposed.size,
    i => bound_owner(pins.all, hand_outs, club, club.lots[i].id) else proposed[i],
  )
  Division { club, pins, hand_outs, owners }
}

pub fn Division.is_pinned(self, lot: Int) -> Bool {
  id = @club.lots[lot].id
  pinned_owner(@pins.all, @club, id) == @owners[lot]
    and not @hand_outs.makes_pin_wait(@pins.all, id)
}

pub fn Division.is_handed_out(self, lot: Int) -> Bool {
  @hand_outs.holder_of(@club.lots[lot].id) is not none
}

// The positions of the lots that go to one owner.
pub fn Division.pile(self, owner: Owner) -> List<Int> {
  // A lot is in its owner's pile once, and in nobody else's.
  claim every lot: Int {
    result.has(lot) == (0 <= lot < @owners.size and @owners[lot] == owner)
  }

  claim every i in 1..result.size { result[i - 1] < result[i] }

  var pile = List<Int>()
  for lot, its_owner in @owners {
    if its_owner == owner { pile.push(lot) }
  }

  pile
}

// The part of a pile that has been handed out.
pub fn Division.handed_out_to(self, owner: Owner) -> List<Int> {
  @pile(owner).filter(lot => @is_handed_out(lot))
}

pub fn Division.value_of(self, owner: Owner) -> Int {
  claim result == @pile(owner).sum(lot => worth(@club.lots[lot].stamps))

  @pile(owner).sum(lot => @club.lots[lot].value())
}

pub spec fn worth(stamps: [Stamp]) -> Int { stamps.sum(stamp => stamp.value) }
