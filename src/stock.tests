fn batch(name: Str, units: Size, expires: Day, arrives: Day = 0) -> Balance {
  Balance.new(Lot { batch: name, units, arrives, expires })
}

test "an order empties one lot before it starts on the next" {
  var balances = [batch("A", 5, 30), batch("B", 10, 60)]
  expect sell(edit balances, Policy {}, 0, 7) == 7
  expect balances.map(balance => balance.left) == [0, 8]
  expect sell(edit balances, Policy {}, 0, 20) == 8
}

test "a lot can be sold while it has exactly the minimum shelf life" {
  balances = [batch("A", 5, 30)]
  policy = Policy { min_shelf_days: 20 }
  expect available(balances, policy, 10) == 5 and available(balances, policy, 11) == 0
}

test "recalled, short-dated and future lots are passed over" {
  var balances = [
    batch("A", 1, 5),
    batch("B", 2, 40),
    batch("C", 4, 50, arrives: 1),
    batch("D", 8, 60),
  ]
  policy = Policy { min_shelf_days: 10, recalled: Set.of(["B"]) }
  expect available(balances, policy, 0) == 8
  expect sell(edit balances, policy, 0, 100) == 8
  expect balances.map(balance => balance.left) == [1, 2, 4, 0]
}

test "a lot is written off at the end of its last day of sale, and only once" {
  var balances = [batch("A", 5, 30)]
  policy = Policy { min_shelf_days: 20 }
  expect write_off(edit balances, policy, 9) == 0
  expect write_off(edit balances, policy, 10) == 5
  expect write_off(edit balances, policy, 11) == 0 and balances[0].expired == 5
}
