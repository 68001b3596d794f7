fn batch(name: Str, units: Size, expires: Day, arrives: Day = 0) -> Lot {
  Lot { batch: name, units, arrives, expires }
}

fn steady(rate: Rate, ordered_today: Size) -> Market {
  Market { policy: Policy {}, today: 0, rate, ordered_today }
}

fn Projection.fates(self) -> List<(Size, Size, Size)> {
  @balances.map(balance => (balance.sold, balance.expired, balance.left))
}

expect steady(1500, 0).daily_demand(4) == [1, 2, 1, 2]
expect steady(250, 0).daily_demand(5) == [0, 0, 0, 1, 0]
expect steady(10_000, 4).daily_demand(2) == [6, 10]
expect steady(10_000, 25).daily_demand(2) == [0, 10]

test "there can be too much now and none later" {
  projected =
    play_forward([batch("A", 100, 32)], Policy { min_shelf_days: 30 }, 0, [10, 10, 10, 10])
  expect projected.days.map(day => (day.sold, day.expired)) == [(10, 0), (10, 0), (10, 70), (0, 0)]
  expect projected.fates() == [(30, 70, 0)]
}

test "a delivery that expires sooner goes ahead of older stock" {
  lots = [batch("old", 50, 90), batch("new", 15, 3, arrives: 1)]
  projected = play_forward(lots, Policy {}, 0, [10, 10, 10])
  expect projected.fates() == [(15, 0, 0), (15, 0, 35)]
}

test "a delivery that's short-dated when it arrives is all waste" {
  lots = [batch("A", 40, 20, arrives: 1)]
  projected = play_forward(lots, Policy { min_shelf_days: 30 }, 0, [5, 5])
  expect projected.days.map(day => (day.available, day.expired)) == [(0, 0), (0, 40)]
}

test "a delivery after the horizon is left over" {
  expect play_forward([batch("A", 40, 90, arrives: 2)], Policy {}, 0, [5, 5]).fates()
    == [(0, 0, 40)]
}

type Small = Int where 0 <= it <= 12

data SmallLot { units: Small, arrives: Small, expires: Small, is_recalled: Bool }

// The model follows each unit by itself.
test "agrees with handing out units one at a time" (
  small_lots: List<SmallLot>,
  min_shelf_days: Small,
  wanted: List<Small>,
) {
  var lots = List<Lot>(), units = List<SmallLot>()
  for lot in small_lots {
    lots.push(
      batch(if lot.is_recalled { "bad" } else { "good" }, lot.units, lot.expires, lot.arrives)
    )
    units.grow_by(lot.units, lot)
  }

  shelf_days = u16(min_shelf_days / 3)
  policy = Policy { min_shelf_days: shelf_days, recalled: Set.of(["bad"]) }
  projected = play_forward(lots, policy, 0, wanted.map(count => Size(count)))
  for day, count in wanted {
    var sold = 0
    for _ in 0..count {
      var best: Size? = none
      for at, unit in units {
        if unit.is_recalled or unit.arrives > day or unit.expires - day < shelf_days { continue }
        if best is some(other) and units[other].expires <= unit.expires { continue }
        best = at
      }

      _ = units.remove(best else break)
      sold += 1
    }

    before = units.size
    units.retain(unit => unit.arrives > day or unit.expires - day > shelf_days)
    expect (projected.days[day].sold, projected.days[day].expired) == (sold, before - units.size)
  }

  expect projected.balances.sum(balance => balance.left) == units.size
}

type Far = Int where -5 <= it <= 3700

data FarLot { units: u16, arrives: Far, expires: Far, is_recalled: Bool }

test "the final balances are those of projecting every day" (
  far_lots: List<FarLot>,
  min_shelf_days: u8,
  rate: u16,
  ordered_today: Small,
) {
  lots = far_lots.first_items(12).map(lot => {
    batch(if lot.is_recalled { "bad" } else { "good" }, lot.units, lot.expires, lot.arrives)
  })

  policy = Policy { min_shelf_days, recalled: Set.of(["bad"]) }
  market = Market { policy, today: 0, rate, ordered_today }
  expect final_balances(lots, market) == project(lots, market, 3660).balances
}

test "a gap is found just when projecting every day finds one" (
  small_lots: List<SmallLot>,
  quarters: Small,
  ordered_today: Small,
) {
  lots = small_lots.map(lot => {
    batch(if lot.is_recalled { "bad" } else { "good" }, lot.units, lot.expires, lot.arrives / 2)
  })

  (policy, rate) = (Policy { min_shelf_days: 1, recalled: Set.of(["bad"]) }, quarters * 250)
  market = Market { policy, today: 0, rate, ordered_today }
  days = project(lots, market, 14).days
  for until in 1..=days.size {
    for from in 0..until {
      expect has_gap(lots, market, from, until) == days[from..until].any(day => day.is_short(rate))
    }
  }
}
