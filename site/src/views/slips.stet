// A list for each member's envelope, to print and tick off as the stamps go in.
import icons { Icon }
import ../desk
import ../report/names { condition_of, full_name, listed, owner_name }
import ../report/report { Report }
import ../rules/club { Owner }
import ../rules/money { pounds }
import ./owner { color_class }

pub view Slips(report: Report) {
  <header class="screen-only">
    <p class="muted">"There's a slip for each envelope. Tick the stamps off as they go in."</p>
    <button class="primary" disabled={desk.is_dividing} on.click={Window.print()}>
      <Icon name={icons.printer}/>"Print"
    </button>
  </header>
  <div class="slips" class.screen-only={desk.is_dividing}>
    for member in 0..report.club().members.size {
      <Slip report={report} owner={:member(member)}>
        <Reckoning report={report} member={member}/>
      </Slip>
    }
    <Slip report={report} owner={:leftover}/>
  </div>
}

view Slip(report: Report, owner: Owner, children: view()) {
  (club, pile) = (report.club(), report.division().pile(owner))

  <section class="panel slip {color_class(owner)}">
    <h2>{owner_name(club, owner)}</h2>
    <ul>
      for position in pile {
        lot = club.lots[position]
        <li>
          <span>"{full_name(club, lot)} "<small class="muted">"{condition_of(lot)} "</small></span>
          {pounds(lot.value())}
        </li>
      }
    </ul>
    <p class="total">
      "{pile.size.with_noun("lot", "lots")} worth {pounds(report.division().value_of(owner))}"
    </p>
    children()
  </section>
}

view Reckoning(report: Report, member: Int) {
  club = report.club()
  finished =
    report.finished.filter(page => page.member == member).map(page => club.sets[page.set].name)

  for i, payment in report.settlement.payments key i {
    if payment.from == member {
      <p>"Pay {pounds(payment.pence)} to {club.members[payment.to].name}."</p>
    }
    if payment.to == member {
      <p>"Collect {pounds(payment.pence)} from {club.members[payment.from].name}."</p>
    }
  }
  if not finished.is_empty() { <p class="muted">"This finishes {listed(finished)}."</p> }
}
