// What a member could work out from the lists and the hand-out slips. It shares nothing with the
// matcher or the report, so that it can check them.
import ../rules/cash { fair_shares }
import ../rules/club { AlbumPage, Club, Owner }

pub fn fills(club: Club, lot: Int, page: AlbumPage, space: Int) -> Bool {
  member = club.members[page.member]
  club.lots[lot].stamps.any(it => {
    it.set == page.set
      and it.space == space
      and Int(it.grade) >= Int(member.lowest_grade)
      and (member.kind is none or member.kind == it.kind)
  })
}

pub fn nobody_needs(club: Club, lot: Int) -> Bool {
  not club.pages.any(page => page.gaps.any(space => fills(club, lot, page, space)))
}

pub fn lots_of(owners: [Owner], member: Int) -> List<Int> {
  List.filled_by(owners.size, lot => Int(lot)).filter(lot => owners[lot] == :member(member))
}

pub fn open_gaps(club: Club, owners: [Owner], page: AlbumPage) -> List<Int> {
  held = lots_of(owners, page.member)
  page.gaps.filter(space => not held.any(lot => fills(club, lot, page, space)))
}

pub fn full_pages(club: Club, owners: [Owner]) -> List<AlbumPage> {
  club.pages.filter(page => open_gaps(club, owners, page).is_empty())
}

pub fn values_held(club: Club, owners: [Owner]) -> List<Int> {
  List.filled_by(club.members.size, member => {
    lots_of(owners, member).flat_map(lot => club.lots[lot].stamps).sum(stamp => Int(stamp.value))
  })
}

// How far the members are beyond the cash limit, all told.
pub fn excess(held: [Int], shares: [Int], cash_limit: Int) -> Int {
  List.filled_by(held.size, i => max(0, (held[i] - shares[i]).abs() - cash_limit)).sum()
}

pub fn is_within_limit(club: Club, owners: [Owner], cash_limit: Int) -> Bool {
  held = values_held(club, owners)
  excess(held, fair_shares(held.sum(), club.stakes()), cash_limit) == 0
}
