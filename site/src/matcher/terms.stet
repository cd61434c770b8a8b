// What's settled before the search begins: which lots it may move, and how large each share may be.
import ../rules/cash { fair_shares }
import ../rules/club { Club, Owner }
import ./givens { Givens }

// Lots that are too poor or too valuable go to the leftover pile. One is held back there if a
// harmless pin has made room for it, since sharing it out could break up sets.
pub type Standing = free | handed_out(Owner) | pinned(Owner) | too_poor | too_valuable | held_back

// `standings` has an entry for each lot. `targets` has the value that each member should get, give
// or take the cash limit.
pub data Terms { standings: List<Standing>, targets: List<Int>, cash_limit: Int }

pub table fixed_owner(standing: Standing) -> Owner? {
  :free                                    => none
  :handed_out(owner)                       => owner
  :pinned(owner)                           => owner
  :too_poor or :too_valuable or :held_back => :leftover
}

pub fn terms_for(givens: Givens) -> Terms {
  Givens { club, cash_limit, .. } = givens
  var standings = List.filled_by(club.lots.size, lot => first_standing(givens, lot))

  // Each lot that's set aside makes the shares smaller, so the dearest is judged first.
  for lot in dearest_first(club) {
    if standings[lot] != :free { continue }
    if has_room(club, standings, cash_limit, lot) { break }
    standings[lot] = :too_valuable
  }

  Terms { targets: targets_for(club, standings, cash_limit), standings, cash_limit }
}

// The terms that leave over just the lots that `owners` does.
pub fn terms_around(givens: Givens, owners: [Owner]) -> Terms {
  Givens { club, cash_limit, .. } = givens
  var standings = terms_for(givens).standings
  for lot, owner in owners {
    match (standings[lot], owner) {
      (:free, :leftover) => standings[lot] = :held_back
      (:too_valuable | :too_poor, :member(_)) => standings[lot] = :free
      else => {}
    }
  }

  Terms { targets: targets_for(club, standings, cash_limit), standings, cash_limit }
}

// Whether everyone is within the cash limit of their target.
pub fn Terms.are_met_by(self, club: Club, owners: [Owner]) -> Bool {
  var shortfalls = copy @targets
  for lot, owner in owners {
    if owner is :member(member) { shortfalls[member] -= club.lots[lot].value() }
  }

  shortfalls.all(shortfall => shortfall.abs() <= @cash_limit)
}

// Whether a share would have room for this leftover if it were the only one to come in.
pub fn Terms.have_room_for(self, club: Club, lot: Int) -> Bool {
  var standings = copy @standings
  standings[lot] = :free
  has_room(club, standings, @cash_limit, lot)
}

fn has_room(club: Club, standings: [Standing], cash_limit: Int, lot: Int) -> Bool {
  bound = bound_values(club, standings)
  shares = fair_shares(value_to_share(club, standings), club.stakes())
  rooms = List.filled_by(shares.size, member => shares[member] + cash_limit - bound[member])
  rooms.any(room => club.lots[lot].value() <= room)
}

pub fn dearest_first(club: Club) -> List<Int> {
  club.lot_positions().sorted_by(lot => -club.lots[lot].value())
}

fn first_standing(givens: Givens, position: Int) -> Standing {
  lot = givens.club.lots[position]
  if givens.hand_outs.owner_of(givens.club, lot.id) is some(holder) { return :handed_out(holder) }
  if givens.bound_owner(lot.id) is some(owner) { return :pinned(owner) }
  if lot.is_poor() and not givens.club.is_needed(lot) { :too_poor } else { :free }
}

fn value_to_share(club: Club, standings: [Standing]) -> Int {
  value_where(club, standings, standing => fixed_owner(standing) != :leftover)
}

// The worth of the lots that are pinned or handed out to each member.
fn bound_values(club: Club, standings: [Standing]) -> List<Int> {
  List.filled_by(club.members.size, member => {
    value_where(club, standings, standing => fixed_owner(standing) == :member(member))
  })
}

fn value_where(club: Club, standings: [Standing], counts: fn(Standing) -> Bool) -> Int {
  var total = 0
  for lot, standing in standings {
    if counts(standing) { total += club.lots[lot].value() }
  }

  total
}

// If a member's pins and hand-outs already take them past the limit, their target is just those.
// The others split what remains by their stakes, so that no one of them bears the whole shortfall.
fn targets_for(club: Club, standings: [Standing], cash_limit: Int) -> List<Int> {
  bound = bound_values(club, standings)
  var sharing = List.filled_by(club.members.size, member => Int(member))
  var remaining = value_to_share(club, standings), targets = List.filled(sharing.size, 0)
  loop {
    shares = fair_shares(remaining, sharing.map(member => club.members[member].stake))
    for i, member in sharing { targets[member] = shares[i] }

    full = sharing.first_where(member => bound[member] > targets[member] + cash_limit)
      else return targets
    targets[full] = bound[full]
    remaining -= bound[full]
    sharing.retain(member => member != full)
  }
}
