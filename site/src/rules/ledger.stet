// The payments that have been made, and those that are still needed to even things up.
import json { Json }
import ./cash { Payment, goes_the_right_way, paid_by, paid_to, payments_for, positive_part }
import ./club { Club }

// A payment that has been made. It has names, since an edit may move the members in their list.
pub data Paid { from: Text, to: Text, pence: Size } where from != to and pence > 0
pub Paid is Json

pub fn Paid.new(club: Club, payment: Payment) -> Paid {
  Paid {
    from: club.members[payment.from].name,
    to: club.members[payment.to].name,
    pence: payment.pence,
  }
}

// This is none unless both are members.
pub fn Paid.among(self, club: Club) -> Payment? {
  claim if result is some(payment) { is_record_of(self, club, payment) }

  Payment {
    from: try club.members.find_where(member => member.name == @from),
    to: try club.members.find_where(member => member.name == @to),
    pence: @pence,
  }
}

pub spec fn is_record_of(paid: Paid, club: Club, payment: Payment) -> Bool {
  club.members.get(payment.from)?.name == paid.from
    and club.members.get(payment.to)?.name == paid.to
    and payment.pence == paid.pence
}

pub data Ledger { made: List<Payment>, due: List<Payment> }

// A balance is the whole difference between a member's stamps and their fair share.
pub fn ledger_for(club: Club, balances: [Int], paid: [Paid]) -> Ledger {
  require balances.size == club.members.size and balances.sum() == 0
  claim result.made.size == paid.size
    and every i, record in paid { is_record_of(record, club, result.made[i]) }
  claim every member in 0..balances.size {
    net_paid(result.made, member) + net_paid(result.due, member) == balances[member]
  }

  claim is_direct(result.due, balances.size)
  claim if paid.is_empty() { pays_just_what_is_owed(result.due, balances) }

  made = paid.map(record => record.among(club) else panic("only members pay or are paid"))
  Ledger { due: still_due(balances, made), made }
}

// A payment that was on the list is just struck off it, so the others stay as they were listed. Any
// other was made before something changed, and the list is drawn up afresh after it.
fn still_due(balances: [Int], made: [Payment]) -> List<Payment> {
  require balances.sum() == 0
  require made.all(payment => 0 <= payment.from < balances.size and 0 <= payment.to < balances.size)
  claim every member in 0..balances.size {
    net_paid(made, member) + net_paid(result, member) == balances[member]
  }

  claim is_direct(result, balances.size)
  claim if made.is_empty() { pays_just_what_is_owed(result, balances) }

  var owing: List<Int> = balances, due = payments_for(balances)
  for at, payment in made {
    invariant every i in 0..owing.size { net_paid(made[..at], i) + owing[i] == balances[i] }

    // The list always settles just what's still owing.
    invariant every i in 0..owing.size { net_paid(due, i) == owing[i] }

    owing[payment.from] -= payment.pence
    owing[payment.to] += payment.pence
    if due.find(payment) is some(listed) {
      _ = due.remove(listed)
    } else {
      due = payments_for(owing)
    }
  }

  due
}

pub spec fn net_paid(payments: [Payment], member: Int) -> Int {
  paid_by(payments, member) - paid_to(payments, member)
}

// Whether each payment goes from a member who owes to one who is owed, and they add up to the
// debts.
spec fn pays_just_what_is_owed(payments: [Payment], balances: [Int]) -> Bool {
  payments.sum(payment => payment.pence) == balances.sum(positive_part)
    and every payment in payments { goes_the_right_way(payment, balances) }
}

// Whether each payment is a real sum between members, and nobody both pays and is paid.
pub spec fn is_direct(payments: [Payment], members: Int) -> Bool {
  every payment in payments {
    0 <= payment.from < members
      and 0 <= payment.to < members
      and payment.pence > 0
      and every other in payments { other.to != payment.from }
  }
}
