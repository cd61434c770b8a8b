// Who pays whom.
import ../report/report { Report }
import ../rules/money { pounds }
import ./owner { OwnerTag }

pub view CashPanel(report: Report) {
  settlement = report.settlement

  <section class="panel" aria-label="Cash">
    <h2>"Cash to even up"</h2>
    if settlement.payments.is_empty() { <p class="muted">"Nobody owes anything."</p> }
    <ul class="payments">
      for i, payment in settlement.payments key i {
        <li>
          <span>
            <OwnerTag club={report.club()} owner={:member(payment.from)}/>" pays "
            <OwnerTag club={report.club()} owner={:member(payment.to)}/>" "
          </span>
          <b>{pounds(payment.pence)}</b>
        </li>
      }
    </ul>
    <p class="balance">
      "{pounds(settlement.cash_in())} paid in = {pounds(settlement.cash_out())} paid out"
    </p>
  </section>
}
