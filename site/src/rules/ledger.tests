import random

fn after(balances: [Int], made: [Payment]) -> List<Int> {
  List.filled_by(balances.size, member => {
    balances[member]
      - made.filter(it => it.from == member).sum(it => it.pence)
      + made.filter(it => it.to == member).sum(it => it.pence)
  })
}

test "money that was paid before a change may have to be sent back" {
  made = [Payment { from: 0, to: 1, pence: 200 }]
  expect still_due([200, -200], made).is_empty()
  expect still_due([-300, 300], made) == [Payment { from: 1, to: 0, pence: 500 }]
  expect still_due([0, 0], made) == [Payment { from: 1, to: 0, pence: 200 }]
}

test "marking any payment leaves the rest as listed, whatever was paid before" (seed: u32) {
  var rng = random.new(seed), made = List<Payment>()
  for _ in 0..4 {
    some_balances = List.filled_by(5, _ => rng.between(-6, 6))
    balances = some_balances + [-some_balances.sum()]
    for _ in 0..rng.below(5) {
      listed = still_due(balances, made)
      chosen = rng.choice(listed) else break
      expect after(balances, made + listed).all(balance => balance == 0)
      expect listed.sum(it => it.pence) == after(balances, made).sum(it => max(0, it))

      made.push(chosen)
      expect still_due(balances, made) == listed.filter(it => it != chosen)
    }
  }
}
