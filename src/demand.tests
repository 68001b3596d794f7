fn with_whole_days(orders: [Size]) -> Demand {
  var demand = Demand.new()
  for ordered in orders { demand.add_whole_day(ordered) }
  demand
}

expect Demand.new().rate() == 0
expect with_whole_days([10, 20, 0]).rate() == 10_000
expect with_whole_days([1, 0, 0]).rate() == 334

test "only the last 28 days with stock count" {
  var demand = with_whole_days([290] + List.filled(27, 10))
  expect demand.rate() == 20_000
  demand.add_whole_day(10)
  expect demand.rate() == 10_000 and demand.whole_days() == 28
}

test "a year without stock leaves the estimate as it was" {
  var demand = with_whole_days([30, 10])
  for day in 0..365 { demand.add_partial_day(day % 20) }
  expect demand.rate() == 20_000
}

test "a rush that empties the shelf raises the estimate until it leaves the window" {
  var demand = with_whole_days([10, 10, 10])
  demand.add_partial_day(50)
  demand.add_partial_day(15)
  expect demand.rate() == 20_000

  for _ in 0..27 { demand.add_whole_day(10) }
  expect demand.rate() > 10_000
  demand.add_whole_day(10)
  expect demand.rate() == 10_000
}

test "a product that has never had stock goes by its busiest day" {
  var demand = Demand.new()
  for ordered in [3, 8, 0] { demand.add_partial_day(ordered) }
  expect demand.rate() == 8000
}

test "a day without stock doesn't lower the estimate, wherever it falls" (
  days: List<(u16, Bool)>,
  ordered: u16,
  place: u8,
) {
  var without = Demand.new(), with_gap = Demand.new()
  for at, (units, is_whole) in days {
    if at == place % days.size { with_gap.add_partial_day(ordered) }
    if is_whole {
      without.add_whole_day(units)
      with_gap.add_whole_day(units)
    } else {
      without.add_partial_day(units)
      with_gap.add_partial_day(units)
    }
  }

  expect with_gap.rate() >= without.rate()
}
