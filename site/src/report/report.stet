// Everything that the page shows about one division. It's worked out in one go, so the page never
// mixes figures from two runs.
import ../matcher/runs { Outcome, Request, divide }
import ../rules/album { are_finished_pages, finished_pages }
import ../rules/cash { goes_the_right_way }
import ../rules/club { AlbumPage, Club }
import ../rules/division { Division }
import ../rules/hand_outs { have_same_holders }
import ../rules/ledger { Ledger, Paid, is_direct, is_record_of, ledger_for, net_paid }
import ../rules/settlement { Settlement, settle }
import ./pin_costs { PinCost, are_costs_of, lost_to_pins, pin_costs }
import ./reasons { Reason, reasons_for }

pub type Report {
  pub readonly outcome: Outcome,
  pub readonly settlement: Settlement,
  pub readonly ledger: Ledger,
  pub readonly reasons: List<Reason>,
  pub readonly finished: List<AlbumPage>,
  pub readonly finished_without_pins: Int,
  pub readonly lost: List<AlbumPage>,
  pub readonly pin_costs: List<PinCost>,
}
  claim are_finished_pages(@finished, @outcome.division.club, @outcome.division.owners)
  claim are_costs_of(@pin_costs, @outcome)

// What has been paid isn't part of the request, so it has no say in who gets which lot.
pub fn report_on(request: Request, earlier: Outcome?, paid: [Paid] = []) -> Report {
  claim result.outcome.division.club == request.club
    and result.outcome.division.pins == request.pins
  claim result.outcome.cash_limit == request.cash_limit and result.outcome.draw == request.draw
  claim have_same_holders(result.outcome.division.hand_outs, request.hand_outs)
  claim result.settlement == settle(result.outcome.division)

  // The payments made are shown as they were, and with those still due they even everyone up.
  claim result.ledger.made.size == paid.size
    and every i, record in paid { is_record_of(record, request.club, result.ledger.made[i]) }
  claim every i in 0..request.club.members.size {
    result.settlement.received[i] - net_paid(result.ledger.made, i) - net_paid(result.ledger.due, i)
      == result.settlement.fair[i]
  }

  claim is_direct(result.ledger.due, request.club.members.size)

  // Until something is paid, each payment goes from a member who owes to one who is owed, and they
  // add up to the total that's shown as paid in.
  claim if paid.is_empty() {
    every payment in result.ledger.due { goes_the_right_way(payment, result.settlement.balances) }
  }

  claim if paid.is_empty() and result.settlement.cash_in() returns paid_in {
    result.ledger.due.sum(payment => payment.pence) == paid_in
  }

  outcome = divide(request, earlier)
  settlement = settle(outcome.division)
  Report {
    ledger: ledger_for(request.club, settlement.balances, paid),
    settlement,
    reasons: reasons_for(outcome),
    finished: finished_pages(request.club, outcome.division.owners),
    finished_without_pins: finished_pages(request.club, outcome.runs[0]).size,
    lost: lost_to_pins(outcome),
    pin_costs: pin_costs(outcome),
    outcome,
  }
}

// The names of those who pay, or are paid, more than the cash limit.
pub fn Report.over_limit(self) -> List<Text> {
  var names = List<Text>()
  for member, balance in @settlement.balances {
    if balance.abs() > @outcome.cash_limit { names.push(@club().members[member].name) }
  }

  names
}

pub fn Report.division(self) -> read Division { @outcome.division }

pub fn Report.club(self) -> read Club { @outcome.division.club }
