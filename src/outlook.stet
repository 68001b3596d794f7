// What lies ahead for one product: each day's state, each lot's fate, and the problems in those.
part proofs/outlook_terms

import ./demand { Rate }
import ./findings {
  is_accurate, is_short_on, is_tally_of, is_whole_gap, reports_expiry, reports_held,
  short_dated_units, units_short, wasted_units,
}
import ./history { Position }
import ./holds { Held, is_true_of, is_unusable }
import ./problem { Problem }
import ./projection { DayState, Forecast, Horizon, Market, write_off_day }
import ./stock { Balance, Day, Lot, is_available, is_over }

pub data Outlook {
  // The units in the warehouse that can be sold today.
  available: Size,
  days: List<DayState>,
  // Each projected lot as it stands at the horizon. The problems also have its later waste.
  balances: List<Balance>,
  held: List<Held>,
  problems: List<Problem>,
}

fn day_state(day: Forecast, rate: Rate) -> DayState {
  DayState {
    has_stock: day.available > 0,
    is_short: day.is_short(rate),
    has_waste: day.expired > 0,
  }
}

pub fn market_for(position: Position, today: Day) -> Market {
  claim identical(result, market_of(position, today))

  Market {
    policy: position.policy,
    today,
    rate: position.rate,
    ordered_today: position.ordered_today,
  }
}

pub fn assess(position: Position, today: Day, horizon: Horizon) -> Outlook {
  // Recalled and short-dated units are neither counted today nor used to cover a day.
  claim result.available == position.on_hand.sum(lot => {
    if is_available(position.policy, lot, today) { lot.units } else { 0 }
  })

  claim result.days.size == horizon
  claim every at, day in result.days {
    if (position.on_hand + position.expected).all(
      lot => not is_available(position.policy, lot, today + at)
    ) {
      not day.has_stock and (day.is_short or position.rate == 0)
    }
  }

  // Every unit on hand or on order is either held back or has one of the three fates.
  claim result.held.sum(held => held.lot.units)
      + result.balances.sum(b => b.sold + b.expired + b.left)
    == (position.on_hand + position.expected).sum(lot => lot.units)

  // Just the recalled, short-dated and late lots are held back, each for its true reason, and every
  // other lot is projected.
  spec all = position.on_hand + position.expected
  claim result.held.map(held => held.lot)
    == all.filter(lot => is_unusable(lot, position.policy, today))
  claim every held in result.held { is_true_of(held.reason, held.lot, position.policy, today) }
  claim is_permutation(
    result.balances.map(b => b.lot),
    all.filter(lot => not is_unusable(lot, position.policy, today)),
  )

  // Stock that could be sold today is never held back.
  claim every held in result.held {
    held.lot.purchase is not none or not is_available(position.policy, held.lot, today)
  }

  // The short days are those of the model that a suggestion's claims use.
  claim every at, day in result.days {
    day.is_short == market_of(position, today).is_short(projected_lots(position, today), at)
  }

  // A day is in one shortage if it's short, and otherwise in none.
  claim every at, day in result.days {
    result.problems.count(problem => is_short_on(problem, today + at))
      == if day.is_short { 1 } else { 0 }
  }

  // A gap isn't split in two, and has an end only if that's in sight.
  claim every problem in result.problems {
    if problem is :shortage(shortage) {
      is_whole_gap(shortage, result.days, today) and shortage.rate == position.rate
    }
  }

  // There's no false alarm: a day is short only if every lot that it could have used sells out.
  claim every at, day in result.days {
    every b in result.balances {
      if day.is_short and is_available(position.policy, b.lot, today + at) { b.sold == b.lot.units }
    }
  }

  // Every unit that's wanted is either sold or in a shortage.
  claim result.balances.sum(b => b.sold) + result.problems.sum(problem => units_short(problem))
    == position.rate * horizon / 1000 - min(position.ordered_today, position.rate / 1000)

  // Every lot that expires or is held back is in a problem, which has the right figures. No unit is
  // waste twice. The lots are followed to their end for this, whatever the horizon.
  spec final = fates_of(position, today)
  claim every held in result.held {
    any problem in result.problems { reports_held(problem, held) }
  }

  claim every b in final {
    b.expired == 0 or any problem in result.problems { reports_expiry(problem, b) }
  }

  claim every problem in result.problems { is_accurate(problem, final, result.held) }
  claim result.problems.sum(problem => wasted_units(problem))
    == final.sum(b => b.expired) + short_dated_units(result.held)

  // Those are the page's lots, and one that's written off within the horizon has the same figures.
  claim final.size == result.balances.size and every at, b in result.balances {
    b.lot == final[at].lot
      and (b == final[at] or not is_over(position.policy, b.lot, today + horizon - 1))
  }

  claim every b in result.balances {
    b.expired == 0 or any problem in result.problems { reports_expiry(problem, b) }
  }

  // A day is marked with waste just when a lot's unsold units are written off at its end.
  claim every at, day in result.days {
    day.has_waste == any b in result.balances {
      b.expired > 0 and write_off_day(position.policy, b.lot, today) == today + at
    }
  }

  // All waste records the demand, even if it's already short-dated.
  claim every problem in result.problems {
    if problem is :waste(loss) { loss.rate == position.rate }
  }

  // No shortage leaves out a setback, whether or not that changed it.
  claim every problem in result.problems {
    if problem is :shortage(shortage) { identical(shortage.setbacks, position.setbacks) }
  }

  // Every shortage records each recalled lot and late delivery, and nothing else.
  claim every problem in result.problems {
    if problem is :shortage(shortage) { is_tally_of(shortage.withheld.value, result.held) }
  }

  policy = position.policy
  (lots, held) = holds.set_aside(position.on_hand + position.expected, policy, today)
  market = market_for(position, today)
  projected = projection.project(lots, market, horizon)
  spec in_order = projection.in_expiry_order(lots)
  proof projection.projection_is_predicted(market, lots, in_order, projected.days)
  days = List.filled_by(horizon, at => DayState {
    ..day_state(projected.days[at], position.rate),
    has_delivery: lots.any(lot => lot.purchase is not none and lot.arrives == today + at),
  })

  withheld = Frozen.of(findings.count_withheld(held))
  fates = projection.final_balances(lots, market)
  proof projection.horizon_agrees_with_end(projected.balances, fates, in_order, market, horizon)
  of_lots = findings.lot_problems(fates, held, position.rate)
  prove every at in 0..horizon {
    of_lots.count(problem => is_short_on(problem, today + at)) == 0
  }

  Outlook {
    available: position.on_hand.sum(lot => if policy.allows(lot, today) { lot.units } else { 0 }),
    problems: findings.shortages(days, projected.days, today, position, withheld) + of_lots,
    days,
    balances: projected.balances,
    held,
  }
}

// Returns how many days from today the first gap is.
pub fn Outlook.first_shortage(self) -> Size? { @days.find_where(day => day.is_short) }

pub fn Outlook.unmet(self) -> Size {
  @problems.sum(problem => if problem is :shortage(shortage) { shortage.units } else { 0 })
}

pub fn Outlook.waste(self) -> Size {
  claim result == @problems.sum(problem => wasted_units(problem))

  @problems.sum(problem => if problem is :waste(loss) { loss.units } else { 0 })
}

pub proof fn waste_ignores_horizon(position: Position, today: Day, one: Horizon, other: Horizon) {
  claim if assess(position, today, one) returns first {
    if assess(position, today, other) returns second {
      first.problems.sum(problem => wasted_units(problem))
        == second.problems.sum(problem => wasted_units(problem))
    }
  }
}
