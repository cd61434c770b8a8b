// A sentence or two about one space in one member's album.
import ../rules/album { space_on }
import ../rules/club { AlbumPage, Member }
import ../rules/lots { Stamp }
import ./names { owner_name }
import ./report { Report }

pub fn note_on(report: Report, page: AlbumPage, space: Int) -> Text {
  match space_on(report.club(), report.division().owners, page, space) {
    :owned => "{report.club().members[page.member].name} already owns it."
    :gained(lot) => report.reasons[lot].in_full()
    :missing => why_missing(report, page, space)
  }
}

fn why_missing(report: Report, page: AlbumPage, space: Int) -> Text {
  (club, member) = (report.club(), report.club().members[page.member])
  copies = club.copies_of(page.set, space)
  if copies.is_empty() { return "The collection has no copy." }

  fitting = copies.filter(it => club.fits(club.lots[it], page, space))
  lot = fitting.first() else {
    stamps = copies.flat_map(it => club.lots[it].stamps).filter(it => it.is_for(page.set, space))
    return why_none_will_do(member, stamps)
  }

  reason = report.reasons[lot]
  rival = reason.rivals.first_where(it => it.member == page.member)
    else panic("whoever goes without is a rival")
  others_out = fitting[1..].filter(it => report.division().is_handed_out(it)).map(it => {
    " Another copy has been handed out to {owner_name(club, report.division().owners[it])}."
  })

  "{reason.why} {rival.why_not}{others_out.join("")}"
}

fn why_none_will_do(member: Member, copies: [Stamp]) -> Text {
  (name, lowest) = (member.name, member.lowest_grade.label)
  has_grade = copies.any(stamp => member.takes_grade_of(stamp))
  has_kind = copies.any(stamp => member.takes_kind_of(stamp))
  match (member.kind, has_kind, has_grade) {
    (none, _, _) | (_, true, false) =>
      "{name} takes nothing below {lowest}, and no copy is that good."
    (some(kind), false, true) =>
      "{name} takes only {kind.name}, and no copy is listed as {kind.name}."
    (some(kind), _, _) =>
      "{name} takes only {kind.name}, and takes nothing below {lowest}. No copy meets both."
  }
}
