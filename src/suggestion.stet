// Works out the purchase that would close a product's next gap.
part proofs/suggestion_terms, proofs/suggestion

import ./history { Position }
import ./holds
import ./outlook { market_of, projected_lots }
import ./projection { Forecast, Horizon, Market }
import ./stock { Day, Lot, Policy, is_available }
import ./terms { Terms }

pub data Suggestion {
  units: Size,
  order_by: Day,
  due: Day,
  // The demand that goes unmet before it's due.
  short_before: Size,
  added_waste: Size,
}

// Returns none if there's no purchase to order within the horizon.
pub fn suggest(position: Position, terms: Terms, today: Day, horizon: Horizon) -> Suggestion? {
  proved require terms.life_days >= position.policy.min_shelf_days

  claim (result is not none) == can_order(position, terms, today, horizon)
  claim if result is some(purchase) { today <= purchase.order_by < today + horizon }
  claim if result is some(purchase) { is_right(purchase, position, terms, today) }

  // A margin never costs a buyer a suggestion, or asks for a delivery that can't come in time.
  claim if can_reach_gap(position, terms, today, horizon) { result is not none }
  claim if result is some(purchase) { purchase.due >= today + terms.lead_days }

  // With no margin, it's due on the short day itself.
  claim if terms.safety_days == 0 and result is some(purchase) {
    can_reach_gap(position, terms, today, horizon)
      and market_of(position, today).is_short(projected_lots(position, today), purchase.due - today)
  }

  covered_days = min(terms.cover_days, terms.life_days - position.policy.min_shelf_days + 1)
  (lots, _) = holds.set_aside(position.on_hand + position.expected, position.policy, today)

  // An order that would be this far off without safety days may still move into the horizon.
  reach = horizon + terms.safety_days

  // This reaches the last day that the last such order would cover.
  day_count = reach - 1 + terms.lead_days + covered_days
  market = outlook.market_for(position, today)
  days = projection.project(lots, market, day_count).days
  prove identical(lots, projected_lots(position, today))
  proof projection.projection_is_predicted(market, lots, projection.in_expiry_order(lots), days)

  reachable = days[terms.lead_days..terms.lead_days + reach]
  prove every at in terms.lead_days..terms.lead_days + reach {
    market.is_short(lots, at) == reachable[at - terms.lead_days].is_short(position.rate)
  }

  start = terms.lead_days + try reachable.find_where(day => day.is_short(position.rate))
  end = start + covered_days
  units = units_to_cover(days[start..end]).round_up(terms.pack_units)
  prove market.is_short(lots, start) and market.rate > 0
  proof rounding_gives_fewest_packs(market, lots, days, terms, today + start, end, units)

  unmoved = terms.new_stock(units, today + start)
  proof unmoved_is_unique(unmoved, days, end, position, terms, today)
  order_in = try earliest_order(unmoved, covered_days, lots, position, terms, today, horizon)
  due_in = order_in + terms.lead_days
  proof sooner_needs_as_many_packs(market, lots, days, terms, start, end, units, today + due_in)
  proof unmet_is_predicted(market, lots, days, 0, due_in)
  with_purchase = lots + [terms.new_stock(units, today + due_in)]
  Suggestion {
    units,
    order_by: today + order_in,
    due: today + due_in,
    short_before: days[..due_in].sum(day => day.wanted - day.sold),
    added_waste: waste_of(with_purchase, market) - waste_of(lots, market),
  }
}

// Stock that comes sooner expires sooner. Whether it still covers its days depends on how long the
// lots that it's sold in place of keep, so one day can do where the next doesn't.
fn earliest_order(
  unmoved: Lot,
  covered_days: Size,
  lots: [Lot],
  position: Position,
  terms: Terms,
  today: Day,
  horizon: Horizon,
) -> Size? {
  proved require is_unmoved(unmoved, position, terms, today)
  proved require covered_days
    == min(terms.cover_days, terms.life_days - position.policy.min_shelf_days + 1)
  proved require identical(lots, projected_lots(position, today))

  claim if result is some(day) {
    day < horizon and can_move(unmoved, day, position, terms, today)
  }

  claim every day in 0..(result else horizon) { not can_move(unmoved, day, position, terms, today) }

  market = outlook.market_for(position, today)
  start = unmoved.arrives - today
  latest = start - terms.lead_days
  for order_in in max(latest - terms.safety_days, 0)..min(latest, horizon) {
    moved = terms.new_stock(unmoved.units, today + order_in + terms.lead_days)
    proof one_lot_decides(moved, unmoved.arrives, terms, market, lots)
    if not projection.has_gap(lots + [moved], market, start, start + covered_days) {
      return order_in
    }
  }

  if latest < horizon { latest } else { none }
}

// Returns the fewest new units that leave none of these days short. If a new unit is sold in place
// of another, that one keeps at least as long, so each makes up for exactly one that was lacking.
fn units_to_cover(days: [Forecast]) -> Size {
  claim result == needed_on(days)

  var unmet: Size = 0, needed: Size = 0
  for day in days {
    unmet += day.wanted - day.sold

    // An empty shelf needs a unit to spare, even if nobody wants it that day.
    needed = max(needed, if day.wanted == 0 and day.available == 0 { unmet + 1 } else { unmet })
  }

  needed
}

fn waste_of(lots: [Lot], market: Market) -> Size {
  projection.final_balances(lots, market).sum(balance => balance.expired)
}
