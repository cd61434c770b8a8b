// Who pays whom.
import ../desk
import ../report/names { listed }
import ../report/report { Report }
import ../rules/cash { Payment }
import ../rules/club { Club }
import ../rules/ledger { Paid }
import ../rules/money { pounds }
import ./owner { OwnerTag }

pub view CashPanel(report: Report) {
  (club, settlement, ledger) = (report.club(), report.settlement, report.ledger)

  <section class="panel" aria-label="Cash" tabindex="-1">
    <h2>"Cash to even up"</h2>
    if ledger.due.is_empty() {
      <p class="muted">
        if ledger.made.is_empty() { "Nobody owes anything." } else { "Nothing is still to pay." }
      </p>
    } else {
      <h3>"Still to pay "<small class="muted">"Tick each once it's paid."</small></h3>
      <ul class="payments due" aria-label="Still to pay">
        for payment in ledger.due key payment {
          <PaymentRow
            club={club}
            payment={payment}
            is_made={false}
            on.toggle={desk.mark_paid(payment)}
          />
        }
      </ul>
    }
    if not ledger.made.is_empty() {
      <h3>"Paid"</h3>
      <ul class="payments made" aria-label="Paid">
        for i, payment in ledger.made key i {
          <PaymentRow
            club={club}
            payment={payment}
            is_made={true}
            on.toggle={desk.unmark_paid(Paid(club, payment))}
          />
        }
      </ul>
    }
    <p class="balance">
      if not ledger.made.is_empty() { "Overall, " }
      "{pounds(settlement.cash_in())} paid in = {pounds(settlement.cash_out())} paid out"
    </p>
    <CashLimit/>
    over_limit = report.over_limit()
    if not over_limit.is_empty() {
      <p class="alert warning">
        "The cash is over the limit for {listed(over_limit)}. Pins, or a few dear lots, can force that. "
        if club.lot_positions().any(lot => report.division().is_handed_out(lot)) {
          "So can the lots that have been handed out. "
        }
        "You could raise the limit, or pin a dear lot to the leftover pile."
      </p>
    }
  </section>
}

view PaymentRow(club: Club, payment: Payment, is_made: Bool, on.toggle) {
  (from, to) = (club.members[payment.from].name, club.members[payment.to].name)

  <li>
    <label>
      <input
        type="checkbox"
        aria-label="Paid: {pounds(payment.pence)} from {from} to {to}"
        checked={is_made}
        disabled={not desk.can_mark}
        on.change={on.toggle()}
      />
      <span>
        <OwnerTag club={club} owner={:member(payment.from)}/>
        if is_made { " paid " } else { " pays " }
        <OwnerTag club={club} owner={:member(payment.to)}/>" "
      </span>
      <b>{pounds(payment.pence)}</b>
    </label>
  </li>
}

view CashLimit() {
  <div class="limit">
    <label for="cash-limit">"Cash limit"</label>
    <span class="input">
      <span>"£"</span>
      <input
        id="cash-limit"
        inputmode="numeric"
        value={desk.worksheet.cash_limit}
        on.change={desk.set_cash_limit(value)}
      />
    </span>
    <small class="muted">
      "The most that anyone should pay or be paid. A higher limit may finish more sets."
    </small>
  </div>
}
