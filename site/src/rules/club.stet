// Everything that's known before the dividing starts. Members, sets, spaces and lots are referred
// to by their positions in these lists.
import ./grade { Grade, Kind }
import ./lots { Lot, LotId, Stamp }
import ./money { Stake }

// A copy fills a member's gap only if it's at least their `lowest_grade`, and is of their `kind` if
// they have one.
pub data Member { name: Text, stake: Stake, lowest_grade: Grade = :poor, kind: Kind? = none }

pub fn Member.takes_grade_of(self, stamp: Stamp) -> Bool { stamp.grade.is_at_least(@lowest_grade) }

pub fn Member.takes_kind_of(self, stamp: Stamp) -> Bool { @kind is none or stamp.kind == @kind }

pub data StampSet { name: Text, spaces: List<Text> }

// One member's page for one set. They already own every space that isn't among the `gaps`.
pub data AlbumPage { member: Int, set: Int, gaps: List<Int> }

pub data Club {
  members: List<Member>,
  sets: List<StampSet>,
  lots: List<Lot>,
  pages: List<AlbumPage>,
} where not members.is_empty()

pub type Owner = member(Int) | leftover

pub fn Club.stakes(self) -> List<Stake> {
  claim result.size == @members.size and every i, member in @members { result[i] == member.stake }

  @members.map(member => member.stake)
}

pub fn Club.has_owner(self, owner: Owner) -> Bool {
  :member(member) = owner else return true
  0 <= member < @members.size
}

pub fn Club.lot_positions(self) -> List<Int> { List.filled_by(@lots.size, lot => Int(lot)) }

pub fn Club.position_of(self, id: LotId) -> Int? { @lots.find_where(lot => lot.id == id) }

pub fn Club.page_of(self, member: Int, set: Int) -> AlbumPage? {
  @pages.first_where(page => page.member == member and page.set == set)
}

// The positions of the lots that have a stamp for this space.
pub fn Club.copies_of(self, set: Int, space: Int) -> List<Int> {
  @lot_positions().filter(lot => @lots[lot].stamps.any(stamp => stamp.is_for(set, space)))
}

// Whether the lot has a stamp for this space, in a condition that the page's member accepts.
pub spec fn Club.can_fill(self, lot: Lot, page: AlbumPage, space: Int) -> Bool {
  member = @members.get(page.member) else return false
  any stamp in lot.stamps {
    stamp.set == page.set
      and stamp.space == space
      and Int(stamp.grade) >= Int(member.lowest_grade)
      and if member.kind is some(kind) { stamp.kind == kind } else { true }
  }
}

pub fn Club.fits(self, lot: Lot, page: AlbumPage, space: Int) -> Bool {
  claim result == @can_fill(lot, page, space)

  member = @members[page.member]
  lot.stamps.any(stamp => {
    stamp.is_for(page.set, space) and member.takes_grade_of(stamp) and member.takes_kind_of(stamp)
  })
}

pub fn Club.is_of_use(self, lot: Lot, page: AlbumPage) -> Bool {
  page.gaps.any(space => @fits(lot, page, space))
}

pub fn Club.is_needed(self, lot: Lot) -> Bool {
  claim result == any page in @pages {
    any space in page.gaps { @can_fill(lot, page, space) }
  }

  @pages.any(page => @is_of_use(lot, page))
}
