import ./cash { Payment }
import ./fixtures { two_members }
import ./ledger { ledger_for }
import ./pins { Pins }

test "whoever gets too much pays the difference, and the leftover pile isn't counted" {
  club = two_members([700, 301, 5000])
  settlement = settle(Division(club, Pins(), [:member(0), :member(1), :leftover]))
  expect settlement.received == [700, 301]
  expect settlement.fair == [751, 250]
  expect ledger_for(club, settlement.balances, []).due == [Payment { from: 1, to: 0, pence: 51 }]
  expect settlement.cash_in() == 51 and settlement.cash_out() == 51
}

test "nobody pays when everything is left over" {
  club = two_members([700])
  settlement = settle(Division(club, Pins(), [:leftover]))
  expect settlement.fair == [0, 0] and ledger_for(club, settlement.balances, []).due.is_empty()
}
