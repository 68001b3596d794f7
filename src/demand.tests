fn with_whole_days(orders: [Size]) -> Demand {
  var demand = Demand.new()
  for ordered in orders { demand.add_whole_day(ordered) }
  demand
}

expect Demand.new().rate() == 0
expect with_whole_days([10, 20, 0]).rate() == 10_000
expect with_whole_days([1, 0, 0]).rate() == 334

test "only the last 28 days with stock count" {
  var demand = with_whole_days([290] + List.filled(27, 10))
  expect demand.rate() == 20_000
  demand.add_whole_day(10)
  expect demand.rate() == 10_000 and demand.whole_days() == 28
}

test "a year without stock leaves the estimate as it was" {
  var demand = with_whole_days([30, 10])
  for day in 0..365 { demand.add_partial_day(day % 20) }
  expect demand.rate() == 20_000
}

test "a rush that empties the shelf raises the estimate until it leaves the window" {
  var demand = with_whole_days([10, 10, 10])
  demand.add_partial_day(50)
  demand.add_partial_day(15)
  expect demand.rate() == 20_000

  for _ in 0..27 { demand.add_whole_day(10) }
  expect demand.rate() > 10_000
  demand.add_whole_day(10)
  expect demand.rate() == 10_000
}

test "a product that has never had stock goes by its best average from its first order" {
  var demand = Demand.new()
  for ordered in [0, 3, 8, 0] { demand.add_partial_day(ordered) }
  expect demand.rate() == 5500
}

test "days without stock don't lower the estimate, after any run or as a run of their own" (
  days: List<(u16, Bool)>,
  more: List<u16>,
  place: u8,
) {
  var without = Demand.new(), with_gap = Demand.new(), to_add = copy more
  for at, (units, is_whole) in days {
    if is_whole {
      if at >= place % days.size {
        for ordered in replace(edit to_add, []) { with_gap.add_partial_day(ordered) }
      }

      without.add_whole_day(units)
      with_gap.add_whole_day(units)
    } else {
      without.add_partial_day(units)
      with_gap.add_partial_day(units)
    }
  }

  for ordered in to_add { with_gap.add_partial_day(ordered) }
  with_stock = with_whole_days(days.filter(day => day.1).map(day => Size(day.0)))
  expect with_gap.rate() >= without.rate() >= with_stock.rate()
}

test "adding quiet days at once is the same as adding them one at a time" (
  days: List<(u8, Bool)>,
  whole: u8,
  partial: u8,
) {
  var singly = Demand.new()
  for (units, is_whole) in days {
    if is_whole { singly.add_whole_day(units) } else { singly.add_partial_day(units) }
  }

  var at_once = copy singly
  at_once.add_quiet_days(whole, partial)
  for _ in 0..whole { singly.add_whole_day(0) }
  for _ in 0..partial { singly.add_partial_day(0) }
  expect at_once == singly
}
