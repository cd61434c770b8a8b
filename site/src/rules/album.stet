// What each member's album looks like once the lots have been handed out.
import ./club { AlbumPage, Club, Owner }

pub type Space = owned | gained(lot: Int) | missing

pub fn space_on(club: Club, owners: [Owner], page: AlbumPage, space: Int) -> Space {
  require owners.size == club.lots.size

  // A space is gained only by a lot that the member gets, and missing only if none of theirs fits.
  claim (result == :owned) == not page.gaps.has(space)
  claim if result is :gained(lot) {
    0 <= lot < owners.size
      and owners[lot] == :member(page.member)
      and club.fits(club.lots[lot], page, space)
  }

  claim if result == :missing {
    every lot in 0..owners.size {
      owners[lot] != :member(page.member) or not club.fits(club.lots[lot], page, space)
    }
  }

  if not page.gaps.has(space) { return :owned }
  for lot, owner in owners {
    if owner == :member(page.member) and club.fits(club.lots[lot], page, space) {
      return :gained(lot)
    }
  }

  :missing
}

pub fn gaps_left(club: Club, owners: [Owner], page: AlbumPage) -> List<Int> {
  page.gaps.filter(space => space_on(club, owners, page, space) == :missing)
}

pub fn is_finished(club: Club, owners: [Owner], page: AlbumPage) -> Bool {
  require owners.size == club.lots.size
  claim result == fills_page(club, owners, page)

  gaps_left(club, owners, page).is_empty()
}

pub fn finished_pages(club: Club, owners: [Owner]) -> List<AlbumPage> {
  claim are_finished_pages(result, club, owners)

  club.pages.filter(page => is_finished(club, owners, page))
}

// Whether the page's member gets a stamp that they accept for each of its gaps.
pub spec fn fills_page(club: Club, owners: [Owner], page: AlbumPage) -> Bool {
  every space in page.gaps {
    any lot in 0..min(owners.size, club.lots.size) {
      owners[lot] == :member(page.member) and club.can_fill(club.lots[lot], page, space)
    }
  }
}

pub spec fn are_finished_pages(pages: [AlbumPage], club: Club, owners: [Owner]) -> Bool {
  every page: AlbumPage {
    pages.has(page) == (club.pages.has(page) and fills_page(club, owners, page))
  }
}
