// A sentence or two about one space in one member's album.
import ../rules/album { space_on }
import ../rules/club { AlbumPage }
import ./report { Report }

pub fn note_on(report: Report, page: AlbumPage, space: Int) -> Text {
  match space_on(report.club(), report.division().owners, page, space) {
    :owned => "{report.club().members[page.member].name} already owns it."
    :gained(lot) => report.reasons[lot].in_full()
    :missing => why_missing(report, page, space)
  }
}

fn why_missing(report: Report, page: AlbumPage, space: Int) -> Text {
  (club, member) = (report.club(), report.club().members[page.member])
  copies = club.copies_of(page.set, space)
  if copies.is_empty() { return "The collection has no copy." }

  lot = copies.first_where(it => club.fits(club.lots[it], page, space))
    else return "{member.name} takes nothing below {member.lowest_grade.label}, and no copy is that good."
  reason = report.reasons[lot]
  rival = reason.rivals.first_where(it => it.member == page.member)
    else panic("whoever goes without is a rival")
  "{reason.why} {rival.why_not}"
}
