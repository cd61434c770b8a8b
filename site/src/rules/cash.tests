import ./money { Pence }

test "shares follow the stakes" {
  expect fair_shares(1000, [300, 100, 100]) == [600, 200, 200]
  expect fair_shares(0, [3, 1]) == [0, 0]
}

test "an odd penny goes to whoever was nearest to it, and then to the first in the list" {
  expect fair_shares(10, [4, 2, 1]) == [6, 3, 1]
  expect fair_shares(100, [1, 1, 1]) == [34, 33, 33]
}

test "the largest amounts don't overflow" {
  most = 100_000_000_000
  expect fair_shares(most * 1000, [most, most]) == [most * 500, most * 500]
}

test "a larger stake never gets a smaller share" (total: Pence, first: Stake, others: List<Stake>) {
  stakes = others + [first]
  shares = fair_shares(total, stakes)
  for i, stake in stakes {
    for j, other in stakes {
      if stake > other { expect shares[i] >= shares[j] }
    }
  }
}

test "the largest debt is paid to whoever is owed most" {
  expect payments_for([500, -300, 0, 100, -300]) == [
    Payment { from: 0, to: 1, pence: 300 },
    Payment { from: 0, to: 4, pence: 200 },
    Payment { from: 3, to: 4, pence: 100 },
  ]
  expect payments_for([0, 0]).is_empty()
}

test "there are fewer payments than members" (amounts: List<i16>) {
  var balances = amounts.map(amount => Int(amount))
  balances.push(-balances.sum())
  expect payments_for(balances).size < balances.size
}
