// Plays demand forward against a product's lots, a day at a time, in expiry order.
part proofs/projection_terms, proofs/projection, proofs/market

import ./demand { Rate, per_unit }
import ./stock { Balance, Day, Lot, Policy, is_available, is_over }

// Ten years, which is longer than any medicine keeps.
pub const max_days = 3660

// How many days to look ahead.
pub type Horizon = Int where 1 <= it <= max_days

// All that a projection depends on, apart from the lots. Its methods count days from today.
pub data Market { policy: Policy, today: Day, rate: Rate, ordered_today: Size }

// `available` is the stock at the start of the day, with that day's deliveries.
pub data Forecast { wanted: Size, available: Size, sold: Size, expired: Size }

// A slow seller may not be wanted on a given day, but an empty shelf is still a gap.
pub fn Forecast.is_short(self, rate: Rate) -> Bool {
  @sold < @wanted or (rate > 0 and @available == 0)
}

pub data DayState { has_stock: Bool, is_short: Bool, has_waste: Bool, has_delivery: Bool = false }

// `days` starts with today, and `balances` are as they stand at the end of the last one.
pub data Projection { days: List<Forecast>, balances: List<Balance> }

// Turns a rate into whole units for each day, and carries the fractions forward. What has been
// ordered today has already left the stock, so it's not wanted again.
fn Market.daily_demand(self, days: Size) -> List<Size> {
  proved require days > 0

  claim result.size == days
  claim result.sum() == @rate * days / 1000 - min(@ordered_today, @rate / 1000)

  // No unit is wanted early or late, which would move the first shortage.
  claim result[0] == max(@rate / 1000 - @ordered_today, 0)
  claim every day in 1..days { result[day] == due_by(@rate, day) - due_by(@rate, day - 1) }
  claim identical(result, demand_over(@rate, @ordered_today, days))

  var wanted: List<Size> = [max(@rate / per_unit - @ordered_today, 0)]
  for day in 1..days {
    wanted.push(@rate * (day + 1) / per_unit - @rate * day / per_unit)
  }

  wanted
}

pub fn in_expiry_order(lots: [Lot]) -> List<Lot> {
  claim is_permutation(result, lots) and is_in_expiry_order(result)

  lots.sorted_by(lot => lot.expires)
}

pub fn project(lots: [Lot], market: Market, day_count: Size) -> Projection {
  proved require day_count > 0

  play_forward(lots, market.policy, market.today, market.daily_demand(day_count))
}

// Takes any demand for each day, steady or not.
fn play_forward(lots: [Lot], policy: Policy, today: Day, wanted: [Size]) -> Projection {
  // Each lot has one balance, and the first to expire is the first in line.
  claim is_permutation(result.balances.map(b => b.lot), lots)
  claim every at in 1..result.balances.size {
    result.balances[at - 1].lot.expires <= result.balances[at].lot.expires
  }

  // Every unit is sold, expired or left over exactly once. Balance claims that for each lot.
  claim result.days.sum(day => day.sold)
      + result.days.sum(day => day.expired)
      + result.balances.sum(b => b.left)
    == lots.sum(lot => lot.units)

  // The days and the lots tell the same story.
  claim result.days.sum(day => day.sold) == result.balances.sum(b => b.sold)
  claim result.days.sum(day => day.expired) == result.balances.sum(b => b.expired)
  claim result.days.sum(day => day.wanted) == wanted.sum()
  claim every at, day in result.days {
    (day.expired > 0) == any b in result.balances {
      b.expired > 0 and write_off_day(policy, b.lot, today) == today + at
    }
  }

  // No day relies on a lot that's recalled, short-dated or still to come.
  claim result.days.size == wanted.size
  claim every at, day in result.days { day.available <= units_available(lots, policy, today + at) }
  claim every at, day in result.days {
    if lots.all(lot => not is_available(policy, lot, today + at)) { day.available == 0 }
  }

  claim every b in result.balances {
    if b.lot.batch is some(batch) and policy.recalled.has(batch) { b.sold == 0 }
  }

  // Demand is met as far as the stock goes, and a lot isn't written off before its time.
  claim every at, day in result.days {
    day.wanted == wanted[at] and day.sold == min(day.wanted, day.available)
  }

  claim every b in result.balances {
    if wanted.size > 0 and is_over(policy, b.lot, today + wanted.size - 1) {
      b.left == 0
    } else {
      b.expired == 0
    }
  }

  // A day is short only if every lot that it could have used sells out.
  claim every at, day in result.days {
    every b in result.balances {
      if day.sold < day.wanted and is_available(policy, b.lot, today + at) { b.sold == b.lot.units }
    }
  }

  // The same goes for a day with an empty shelf, even if nothing is wanted on it.
  claim every at, day in result.days {
    every b in result.balances {
      if day.available == 0 and is_available(policy, b.lot, today + at) { b.sold == b.lot.units }
    }
  }

  // Each day and each lot has just the figures that the plain model gives it.
  claim are_days_of(result.days, in_expiry_order(lots), policy, today, wanted)
  claim wanted.size == 0
    or are_balances_after(result.balances, in_expiry_order(lots), policy, today, wanted)

  in_order = in_expiry_order(lots)
  var balances = in_order.map(lot => Balance.new(lot)), days = List<Forecast>()
  for offset, units in wanted {
    invariant days.sum(past => past.sold) == balances.sum(b => b.sold)
    invariant days.sum(past => past.expired) == balances.sum(b => b.expired)
    invariant identical(unsold_parts(balances), unsold(in_order, policy, today, wanted[..offset]))
    invariant are_days_of(days, in_order, policy, today, wanted)
    invariant days.size == offset
    invariant balances.size == in_order.size
    invariant every at, b in balances { b.lot == in_order[at] }
    invariant every at, past in days {
      every b in balances {
        if (past.sold < past.wanted or past.available == 0)
            and is_available(policy, b.lot, today + at) {
          b.sold == b.lot.units
        }
      }
    }

    invariant every b in balances {
      if write_off_day(policy, b.lot, today) < today + offset {
        b.left == 0
      } else {
        b.expired == 0
      }
    }

    invariant every b in balances {
      b.expired == 0 or days[write_off_day(policy, b.lot, today) - today].expired > 0
    }

    invariant every at, past in days {
      past.expired == 0 or any b in balances {
        b.expired > 0 and write_off_day(policy, b.lot, today) == today + at
      }
    }

    day = today + offset
    spec at_dawn = balances
    prove identical(balances.map(b => b.lot), in_order)
    proof left_is_within_units(balances, lots, policy, day)
    proof left_is_unsold(balances, policy, day)
    available = stock.available(balances, policy, day)
    sold = stock.sell(edit balances, policy, day, units)
    spec at_dusk = balances
    expired = stock.write_off(edit balances, policy, day)
    proof sale_follows_model(at_dawn, at_dusk, policy, day, units)
    prove identical(unsold_parts(balances), unsold_parts(at_dusk))
    prove identical(wanted[..offset + 1][..offset], wanted[..offset])
    prove every at, b in at_dawn { b.expired == 0 or balances[at] == b }
    prove every at, b in at_dusk {
      if b.left > 0 and is_over(policy, b.lot, day) {
        balances[at].expired > 0 and write_off_day(policy, balances[at].lot, today) == day
      }
    }

    days.push(Forecast { wanted: units, available, sold, expired })
  }

  prove identical(balances.map(b => b.lot), in_order)
  proof balances_add_up(balances, lots)
  Projection { days, balances }
}

// What `daily_demand` adds up to over this many days.
fn Market.total_demand(self, days: Size) -> Size {
  if days == 0 {
    0
  } else {
    @rate * days / per_unit - min(@ordered_today, @rate / per_unit)
  }
}

// Returns the balances that `project` would end with over the longest horizon. A day at a time
// would be too slow for every product, so this sells at once for all the days that can use the same
// lots.
pub fn final_balances(lots: [Lot], market: Market) -> List<Balance> {
  claim market.leaves(result, in_expiry_order(lots), 3660)

  today = market.today
  in_order = in_expiry_order(lots)
  var balances = in_order.map(lot => Balance.new(lot)), start = 0
  while start < max_days {
    invariant 0 <= start <= max_days and balances.size == in_order.size
    invariant every at, b in balances { b.lot == in_order[at] and b.expired == 0 }
    invariant identical(unsold_parts(balances), market.unsold_after(in_order, start))

    spec before = balances
    end = stock.next_change(balances, market.policy, today + start, today + max_days) - today
    wanted = market.total_demand(end) - market.total_demand(start)
    _ = stock.sell(edit balances, market.policy, today + start, wanted)
    proof sale_follows_model(before, balances, market.policy, today + start, wanted)
    proof same_lots_are_unsold(before, market.policy, today + start, today + end)
    proof days_join(in_order, market, start, end)
    start = end
  }

  spec sold = balances
  _ = stock.write_off(edit balances, market.policy, today + max_days - 1)
  prove identical(unsold_parts(balances), unsold_parts(sold))
  balances
}

// Returns whether `project` would find a short day in `from..until`, where today is day 0. Like
// `final_balances`, this sells at once for all the days that can use the same lots.
pub fn has_gap(lots: [Lot], market: Market, from: Size, until: Size) -> Bool {
  claim result == any at in from..until { market.is_short(lots, at) }

  today = market.today
  in_order = in_expiry_order(lots)
  var balances = in_order.map(lot => Balance.new(lot)), start = 0
  while start < until {
    invariant identical(unsold_parts(balances), market.unsold_after(in_order, start))
    invariant every at in from..start { not market.is_short(lots, at) }

    spec unsold_before = balances
    end = stock.next_change(balances, market.policy, today + start, today + until) - today
    before = market.total_demand(start)
    wanted = market.total_demand(end) - before
    proof same_lots_are_unsold(balances, market.policy, today + start, today + end)
    proof left_is_unsold(balances, market.policy, today + start)
    proof last_day_decides(market, lots, in_order, start, end)

    // Nothing arrives on these days, so if any of them is short, the last one is.
    if end > from and market.rate > 0 {
      available = stock.available(balances, market.policy, today + start)
      wanted_sooner = market.total_demand(end - 1) - before
      if available < wanted or available <= wanted_sooner { return true }
    }

    _ = stock.sell(edit balances, market.policy, today + start, wanted)
    proof sale_follows_model(unsold_before, balances, market.policy, today + start, wanted)
    proof days_join(in_order, market, start, end)
    start = end
  }

  false
}
