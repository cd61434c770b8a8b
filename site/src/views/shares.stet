// A card for each member's share, and one for the leftover pile.
import ../report/report { Report }
import ../rules/cash { Payment }
import ../rules/money { pounds }
import ./owner { color_class }

pub view Shares(report: Report) {
  <section class="shares" aria-label="Shares">
    for member in 0..report.club().members.size { <Share report={report} member={member}/> }
    <Leftovers report={report}/>
  </section>
}

pub fn balance_in_words(balance: Int) -> Text {
  if balance == 0 { return "all square" }
  if balance > 0 { "pays {pounds(balance)}" } else { "collects {pounds(-balance)}" }
}

// Once money has changed hands, only what is still owing is asked for.
fn cash_in_words(report: Report, member: Int) -> Text {
  if report.ledger.made.is_empty() { return balance_in_words(report.settlement.balances[member]) }
  (to_pay, to_collect) = totals_for(report.ledger.due, member)
  if to_pay > 0 { return "{pounds(to_pay)} still to pay" }
  if to_collect > 0 { "{pounds(to_collect)} still to collect" } else { "all square" }
}

// What the member pays, and what they're paid.
fn totals_for(payments: [Payment], member: Int) -> (Int, Int) {
  (
    payments.filter(it => it.from == member).sum(it => it.pence),
    payments.filter(it => it.to == member).sum(it => it.pence),
  )
}

view Share(report: Report, member: Int) {
  club = report.club()
  stake = club.members[member].stake
  percent = 100.0 * F64(stake) / F64(club.stakes().sum())
  finished = report.finished.count(page => page.member == member)
  (has_paid, has_been_paid) = totals_for(report.ledger.made, member)
  collected = club.pages.count(page => page.member == member)
  (pile, handed_out) =
    (report.division().pile(:member(member)), report.division().handed_out_to(:member(member)))

  <article class="share {color_class(:member(member))}">
    <header>
      <h2>{club.members[member].name}</h2>
      <span class="cash">{cash_in_words(report, member)}</span>
    </header>
    <p class="headline"><b>"{finished}"</b>" of {collected.with_noun("set", "sets")} finished"</p>
    <dl>
      <dt>"Stake, {percent.to_fixed(1)}%"</dt><dd>{pounds(stake)}</dd>
      <dt>"Fair share"</dt><dd>{pounds(report.settlement.fair[member])}</dd>
      <dt>"Gets in stamps"</dt><dd>{pounds(report.settlement.received[member])}</dd>
      if has_paid > 0 { <dt>"Has paid"</dt><dd>{pounds(has_paid)}</dd> }
      if has_been_paid > 0 { <dt>"Has been paid"</dt><dd>{pounds(has_been_paid)}</dd> }
    </dl>
    <p class="handed-out">"{handed_out.size} of {pile.size.with_noun("lot", "lots")} handed out"</p>
  </article>
}

view Leftovers(report: Report) {
  division = report.division()

  <article class="share owner-none">
    <header>
      <h2>"Left over"</h2>
      <span class="cash">{pounds(division.value_of(:leftover))}</span>
    </header>
    <p class="headline">
      <b>"{division.pile(:leftover).size}"</b>" of {division.owners.size.with_noun("lot", "lots")}"
    </p>
    <p class="muted">"What's left over is in nobody's share, and still belongs to you all."</p>
  </article>
}
