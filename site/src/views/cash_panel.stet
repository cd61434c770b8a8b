// Who pays whom.
import ../desk
import ../report/names { listed }
import ../report/report { Report }
import ../rules/money { pounds }
import ./owner { OwnerTag }

pub view CashPanel(report: Report) {
  settlement = report.settlement

  <section class="panel" aria-label="Cash">
    <h2>"Cash to even up"</h2>
    if settlement.payments.is_empty() { <p class="muted">"Nobody owes anything."</p> }
    <ul class="payments">
      for i, payment in settlement.payments key i {
        <li>
          <span>
            <OwnerTag club={report.club()} owner={:member(payment.from)}/>" pays "
            <OwnerTag club={report.club()} owner={:member(payment.to)}/>" "
          </span>
          <b>{pounds(payment.pence)}</b>
        </li>
      }
    </ul>
    <p class="balance">
      "{pounds(settlement.cash_in())} paid in = {pounds(settlement.cash_out())} paid out"
    </p>
    <CashLimit/>
    over_limit = report.over_limit()
    if not over_limit.is_empty() {
      <p class="alert warning">
        "The cash is over the limit for {listed(over_limit)}. Pins, or a few dear lots, can force that. "
        "You could raise the limit, or pin a dear lot to the leftover pile."
      </p>
    }
  </section>
}

view CashLimit() {
  <div class="limit">
    <label for="cash-limit">"Cash limit"</label>
    <span class="input">
      <span>"£"</span>
      <input
        id="cash-limit"
        inputmode="numeric"
        value={desk.worksheet.cash_limit}
        on.change={desk.set_cash_limit(value)}
      />
    </span>
    <small class="muted">
      "The most that anyone should pay or be paid. A higher limit may finish more sets."
    </small>
  </div>
}
