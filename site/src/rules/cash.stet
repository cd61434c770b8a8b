// Fair shares, and the payments that even things out.
import ./money { Stake }

// `from` and `to` are positions in the list of members.
pub data Payment { from: Int, to: Int, pence: Int }

// Splits a total in proportion to the stakes. The odd pennies go to whoever lost most by rounding
// down.
pub fn fair_shares(total: Size, stakes: [Stake]) -> List<Int> {
  require not stakes.is_empty()
  claim result.size == stakes.size and result.sum() == total

  // Each share is less than a penny from the exact proportion.
  claim every i in 0..stakes.size {
    -stakes.sum() < total * stakes[i] - result[i] * stakes.sum() < stakes.sum()
  }

  pool: Int = stakes.sum()
  var shares = List<Int>(), remainders = List<Int>()
  for at, stake in stakes {
    invariant every i in 0..at { remainders[i] == total * stakes[i] - shares[i] * pool }
    invariant remainders.sum() >= 0 and every remainder in remainders { 0 <= remainder < pool }

    exact = i128(total) * stake
    shares.push(Int(exact / pool))
    remainders.push(Int(exact % pool))
  }

  while shares.sum() < total {
    invariant shares.sum() <= total and remainders.sum() == (total - shares.sum()) * pool
    invariant every i in 0..stakes.size { remainders[i] == total * stakes[i] - shares[i] * pool }
    invariant every remainder in remainders { -pool < remainder < pool }

    next = position_of_largest(remainders)
    shares[next] += 1
    remainders[next] -= pool
  }

  shares
}

// Works out who pays whom. A balance is what a member has to pay, or is owed if it's negative.
pub fn payments_for(balances: [Int]) -> List<Payment> {
  require balances.sum() == 0
  claim every member in 0..balances.size {
    paid_by(result, member) - paid_to(result, member) == balances[member]
  }

  // Nobody who is owed money is asked for any, and nobody who owes is given any.
  claim every payment in result { goes_the_right_way(payment, balances) }

  // The payments come to just what's owed.
  claim result.sum(payment => payment.pence) == balances.sum(positive_part)

  var owing: List<Int> = balances, payments = List<Payment>()
  while owing.any(balance => balance != 0) {
    invariant owing.size == balances.size and owing.sum() == 0
    invariant every i in 0..owing.size {
      paid_by(payments, i) - paid_to(payments, i) + owing[i] == balances[i]
    }

    invariant payments.sum(payment => payment.pence) + owing.sum(positive_part)
      == balances.sum(positive_part)

    // A payment never turns a debt into a credit, or a credit into a debt.
    invariant every i in 0..owing.size { min(0, balances[i]) <= owing[i] <= max(0, balances[i]) }

    (from, to) = (position_of_largest(owing), position_of_smallest(owing))
    pence = min(owing[from], -owing[to])
    owing[from] -= pence
    owing[to] += pence
    payments.push(Payment { from, to, pence })
  }

  payments
}

pub fn positive_part(balance: Int) -> Int { max(0, balance) }

pub spec fn paid_by(payments: [Payment], member: Int) -> Int {
  payments.sum(payment => if payment.from == member { payment.pence } else { 0 })
}

pub spec fn paid_to(payments: [Payment], member: Int) -> Int {
  payments.sum(payment => if payment.to == member { payment.pence } else { 0 })
}

pub spec fn goes_the_right_way(payment: Payment, balances: [Int]) -> Bool {
  0 <= payment.from < balances.size
    and 0 <= payment.to < balances.size
    and payment.pence > 0
    and balances[payment.from] > 0
    and balances[payment.to] < 0
}

pub fn position_of_largest(amounts: [Int]) -> Int {
  require not amounts.is_empty()
  claim 0 <= result < amounts.size and every amount in amounts { amount <= amounts[result] }
  claim amounts[result] > 0 or every amount in amounts { amounts.sum() <= amount }

  var found = 0
  for i, amount in amounts {
    if amount > amounts[found] { found = i }
  }

  found
}

pub fn position_of_smallest(amounts: [Int]) -> Int {
  require not amounts.is_empty()
  claim 0 <= result < amounts.size and every amount in amounts { amount >= amounts[result] }
  claim amounts[result] < 0 or every amount in amounts { amounts.sum() >= amount }

  var found = 0
  for i, amount in amounts {
    if amount < amounts[found] { found = i }
  }

  found
}
