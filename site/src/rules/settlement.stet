// What a division comes to in money. The leftover pile still belongs to everyone, so it's in
// nobody's share, and only what the members get is evened up. ledger.stet works out who pays whom.
import ./cash { fair_shares, positive_part }
import ./division { Division }

// Each list has an entry for each member. A balance is what the member has to pay, or is owed if
// it's negative.
pub data Settlement { received: List<Int>, fair: List<Int>, balances: List<Int> }

pub fn settle(division: Division) -> Settlement {
  spec stakes = division.club.stakes()
  claim result.received.size == stakes.size and result.fair.size == stakes.size
  claim every i in 0..stakes.size { result.received[i] == division.value_of(:member(i)) }

  // The fair shares add up to what the members get, and each follows its stake to the penny.
  claim result.fair.sum() == result.received.sum()
  claim every i in 0..stakes.size {
    -stakes.sum() < result.received.sum() * stakes[i] - result.fair[i] * stakes.sum() < stakes.sum()
  }

  claim result.balances == differences(result.received, result.fair)
  claim result.cash_in() == result.cash_out()

  received = List.filled_by(division.club.members.size, i => division.value_of(:member(i)))
  fair = fair_shares(received.sum(), division.club.stakes())
  balances = differences(received, fair)
  proof sum_by_sign(balances)
  Settlement { received, fair, balances }
}

pub fn Settlement.cash_in(self) -> Int { @balances.sum(positive_part) }

pub fn Settlement.cash_out(self) -> Int { -@balances.sum(negative_part) }

fn negative_part(balance: Int) -> Int { min(0, balance) }

proof fn sum_by_sign(balances: [Int]) {
  claim balances.sum() == balances.sum(positive_part) + balances.sum(negative_part)

  if balances.size > 0 { sum_by_sign(balances[1..]) }
}

fn differences(received: [Int], fair: [Int]) -> List<Int> {
  require received.size == fair.size
  claim result.sum() == received.sum() - fair.sum()
  claim result.size == fair.size and every i in 0..fair.size { result[i] == received[i] - fair[i] }

  var balances = List<Int>()
  for i, amount in received { balances.push(amount - fair[i]) }

  balances
}
