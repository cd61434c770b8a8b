import ../report/names { condition_of, full_name }
import ../report/report { Report }
import ../rules/money { pounds }
import ./owner { OwnerTag }
import ./stamp_picture { LotPicture }

// A lot's picture, with where it went and why beside it.
pub view LotSummary(report: Report, position: Int, children: view()) {
  club = report.club()
  (lot, reason) = (club.lots[position], report.reasons[position])

  <div class="lot">
    <LotPicture club={club} lot={lot}/>
    <div class="about">
      <h3>{full_name(club, lot)}</h3>
      <p class="facts">
        <span class="muted">"{condition_of(lot)} · {pounds(lot.value())} → "</span>
        <OwnerTag club={club} owner={report.division().owners[position]}/>
      </p>
      <p class="reason">
        <b>{reason.why}</b>
        for rival in reason.rivals key rival.member { " {rival.why_not}" }
      </p>
    </div>
    children()
  </div>
}
