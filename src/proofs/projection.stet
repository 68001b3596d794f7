// The lemmas that tie both ways of projecting to the model.
part of projection

proof fn left_is_within_units(balances: [Balance], lots: [Lot], policy: Policy, day: Int) {
  require is_permutation(balances.map(b => b.lot), lots)

  claim balances.sum(b => if is_available(policy, b.lot, day) { b.left } else { 0 })
    <= units_available(lots, policy, day)

  permutation_sum(balances.map(b => b.lot), lots, lot => if is_available(policy, lot, day) {
    lot.units
  } else {
    0
  })
}

proof fn balances_add_up(balances: [Balance], lots: [Lot]) {
  require is_permutation(balances.map(b => b.lot), lots)

  claim balances.sum(b => b.sold) + balances.sum(b => b.expired) + balances.sum(b => b.left)
    == lots.sum(lot => lot.units)

  permutation_sum(balances.map(b => b.lot), lots, lot => lot.units)
}

proof fn sale_follows_model(
  before: [Balance],
  after: [Balance],
  policy: Policy,
  day: Int,
  wanted: Int,
) {
  require stock.is_sale(before, after, policy, day, wanted)
  require every b in before { b.expired == 0 or not is_available(policy, b.lot, day) }

  claim identical(unsold_parts(after), after_sale(unsold_parts(before), policy, day, wanted))

  prove every at in 0..before.size {
    unsold_part(after[at]) == after_sale(unsold_parts(before), policy, day, wanted)[at]
  } by {
    left_is_unsold(before[..at], policy, day)
  }
}

proof fn left_is_unsold(balances: [Balance], policy: Policy, day: Int) {
  require every b in balances { b.expired == 0 or not is_available(policy, b.lot, day) }

  claim stock.units_left(balances, policy, day)
    == units_available(unsold_parts(balances), policy, day)
}

spec fn can_use_same_lots(lots: [Lot], policy: Policy, day: Int, later: Int) -> Bool {
  every lot in lots {
    lot.units == 0 or is_available(policy, lot, day) == is_available(policy, lot, later)
  }
}

spec fn is_steady(lots: [Lot], policy: Policy, start: Int, end: Int) -> Bool {
  every day in start..end { can_use_same_lots(lots, policy, start, day) }
}

proof fn same_lots_are_unsold(balances: [Balance], policy: Policy, start: Int, end: Int) {
  require every b in balances { b.expired == 0 }
  require every b in balances {
    b.left == 0 or every day in start..end {
      is_available(policy, b.lot, day) == is_available(policy, b.lot, start)
    }
  }

  claim is_steady(unsold_parts(balances), policy, start, end)
}

// Two days that can use the same lots sell as one does.
proof fn sales_join(lots: [Lot], policy: Policy, day: Int, later: Int, first: Int, second: Int) {
  require first >= 0, second >= 0, can_use_same_lots(lots, policy, day, later)

  spec between = after_sale(lots, policy, day, first)
  claim units_available(between, policy, later)
    == max(units_available(lots, policy, day) - first, 0)
  claim identical(
    after_sale(between, policy, later, second),
    after_sale(lots, policy, day, first + second),
  )

  if lots.size > 0 {
    sales_join(lots[..lots.size - 1], policy, day, later, first, second)
  }
}

spec fn demand_before(rate: Int, ordered_today: Int, day: Int) -> Int {
  if day == 0 { 0 } else { due_by(rate, day - 1) - min(ordered_today, rate / 1000) }
}

// So do any number of such days in a row.
proof fn days_join(lots: [Lot], market: Market, start: Int, end: Int) {
  spec before = market.unsold_after(lots, start)
  spec wanted = demand_before(market.rate, market.ordered_today, end)
    - demand_before(market.rate, market.ordered_today, start)

  require 0 <= start <= end
  require is_steady(before, market.policy, market.today + start, market.today + end)
  decreases end

  claim wanted >= 0
  claim identical(
    market.unsold_after(lots, end),
    after_sale(before, market.policy, market.today + start, wanted),
  )

  if start < end {
    days_join(lots, market, start, end - 1)
    spec all = demand_over(market.rate, market.ordered_today, end)
    sales_join(
      before,
      market.policy,
      market.today + start,
      market.today + end - 1,
      wanted - all[end - 1],
      all[end - 1],
    )
  }
}

proof fn ended_lots_stay(lots: [Lot], market: Market, days: Int, more_days: Int) {
  require 0 <= days <= more_days
  decreases more_days

  claim every at, lot in lots {
    if is_over(market.policy, lot, market.today + days - 1) {
      market.unsold_after(lots, more_days)[at] == market.unsold_after(lots, days)[at]
    }
  }

  if days < more_days { ended_lots_stay(lots, market, days, more_days - 1) }
}

// A lot that's written off within the horizon has its final balance by then.
pub proof fn horizon_agrees_with_end(
  early: [Balance],
  final: [Balance],
  lots: [Lot],
  market: Market,
  horizon: Horizon,
) {
  require market.leaves(early, lots, horizon)
  require market.leaves(final, lots, 3660)

  claim early.size == final.size
  claim every at, b in early {
    b.lot == final[at].lot
      and (b == final[at] or not is_over(market.policy, b.lot, market.today + horizon - 1))
  }

  ended_lots_stay(lots, market, horizon, 3660)
}
