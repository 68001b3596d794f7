// A plain model of the projection, which its claims are written in. It shares nothing with its
// code.
part of projection

// The whole units that this rate adds up to by the end of a day, where today is day 0.
spec fn due_by(rate: Int, day: Int) -> Int { rate * (day + 1) / 1000 }

spec fn units_available(lots: [Lot], policy: Policy, day: Int) -> Int {
  lots.sum(lot => if is_available(policy, lot, day) { lot.units } else { 0 })
}

// The first day from today on at whose end the lot has arrived, and can't be sold any more.
pub spec fn write_off_day(policy: Policy, lot: Lot, today: Day) -> Int {
  max(today, max(lot.arrives, lot.expires - policy.min_shelf_days))
}

// What's wanted on each of this many days, starting with today.
pub spec fn demand_over(rate: Rate, ordered_today: Size, days: Int) -> [Int] {
  claim result.size == max(days, 0)
  claim every units in result { units >= 0 }

  if days <= 0 { return [] }
  last = if days == 1 {
    max(rate / 1000 - ordered_today, 0)
  } else {
    due_by(rate, days - 1) - due_by(rate, days - 2)
  }

  demand_over(rate, ordered_today, days - 1) + [last]
}

// A lot meets the part of a day's demand that the `ahead` units in front of it don't.
spec fn after_turn(lot: Lot, ahead: Int, policy: Policy, day: Int, wanted: Int) -> Lot {
  if not is_available(policy, lot, day) or wanted <= ahead { return lot }
  Lot { ..lot, units: max(lot.units - (wanted - ahead), 0) }
}

spec fn after_sale(lots: [Lot], policy: Policy, day: Int, wanted: Int) -> [Lot] {
  claim result.size == lots.size
  claim every at, lot in result {
    lot == after_turn(lots[at], units_available(lots[..at], policy, day), policy, day, wanted)
  }

  last = lots.last() else return []
  others = lots[..lots.size - 1]
  after_sale(others, policy, day, wanted)
    + [after_turn(last, units_available(others, policy, day), policy, day, wanted)]
}

// The units of each lot that these days of demand leave unsold, whether or not they've expired.
pub spec fn unsold(lots: [Lot], policy: Policy, today: Day, wanted: [Int]) -> [Lot] {
  claim result.size == lots.size
  claim every at, lot in result { lot == Lot { ..lots[at], units: lot.units } }
  claim every at, lot in result { lot.arrives < today + wanted.size or lot == lots[at] }

  last = wanted.last() else return lots
  before = unsold(lots, policy, today, wanted[..wanted.size - 1])
  after_sale(before, policy, today + wanted.size - 1, last)
}

spec fn unsold_part(b: Balance) -> Lot { Lot { ..b.lot, units: b.lot.units - b.sold } }

spec fn unsold_parts(balances: [Balance]) -> [Lot] { balances.map(b => unsold_part(b)) }

// Whether the forecasts are those of these lots, sold in this order.
pub spec fn are_days_of(
  days: [Forecast],
  lots: [Lot],
  policy: Policy,
  today: Day,
  wanted: [Int],
) -> Bool {
  days.size <= wanted.size and every at, day in days {
    day.wanted == wanted[at]
      and day.available
        == units_available(unsold(lots, policy, today, wanted[..at]), policy, today + at)
      and day.sold == min(day.wanted, day.available)
  }
}

// Whether the balances are those of these lots, sold in this order, after these days of demand.
pub spec fn are_balances_after(
  balances: [Balance],
  lots: [Lot],
  policy: Policy,
  today: Day,
  wanted: [Int],
) -> Bool {
  balances.size == lots.size
    and identical(unsold_parts(balances), unsold(lots, policy, today, wanted))
    and every at, b in balances {
      b.lot == lots[at]
        and if is_over(policy, b.lot, today + wanted.size - 1) {
          b.left == 0
        } else {
          b.expired == 0
        }
    }
}

spec fn Market.unsold_after(self, lots: [Lot], days: Int) -> [Lot] {
  unsold(lots, @policy, @today, demand_over(@rate, @ordered_today, days))
}

// Whether so many days of this market leave the lots with these balances.
pub spec fn Market.leaves(self, balances: [Balance], lots: [Lot], days: Int) -> Bool {
  are_balances_after(balances, lots, @policy, @today, demand_over(@rate, @ordered_today, days))
}
