// The terms that a suggestion's claims are written in. They share nothing with its code.
part of suggestion

// Whether an order within the horizon would arrive on a short day.
pub spec fn can_reach_gap(position: Position, terms: Terms, today: Day, horizon: Int) -> Bool {
  any at in terms.lead_days..terms.lead_days + horizon {
    market_of(position, today).is_short(projected_lots(position, today), at)
  }
}

// Whether this is new stock on these terms, under any id and of any batch that isn't recalled.
spec fn is_purchase_of(lot: Lot, units: Int, due: Int, terms: Terms, policy: Policy) -> Bool {
  lot.units == units
    and lot.arrives == due
    and lot.expires == due + terms.life_days
    and not (lot.batch is some(batch) and policy.recalled.has(batch))
}

// Whether a day is short, when the new lot is projected with the others, among those that a
// purchase covers if it's due on `start`.
spec fn leaves_gap(new: Lot, start: Int, terms: Terms, market: Market, lots: [Lot]) -> Bool {
  first = start - market.today
  any at in first..first + terms.cover_days {
    first + terms.life_days - at >= market.policy.min_shelf_days
      and market.is_short(lots + [new], at)
  }
}

// Whether this is the purchase to make with no safety days, however far off its order day is.
spec fn is_unmoved(lot: Lot, position: Position, terms: Terms, today: Day) -> Bool {
  (market, lots) = (market_of(position, today), projected_lots(position, today))
  is_purchase_of(lot, lot.units, lot.arrives, terms, position.policy)
    and lot.arrives >= today + terms.lead_days
    and market.is_short(lots, lot.arrives - today)
    and not can_reach_gap(position, terms, today, lot.arrives - terms.lead_days - today)
    and is_fewest_packs(lot.units, lot.arrives, lot.arrives, terms, market, lots)
}

// Whether the safety days allow this order day, and the purchase then still covers the same days.
spec fn can_move(
  unmoved: Lot,
  order_in: Int,
  position: Position,
  terms: Terms,
  today: Day,
) -> Bool {
  (market, lots) = (market_of(position, today), projected_lots(position, today))
  due = today + order_in + terms.lead_days
  order_in >= 0
    and unmoved.arrives - terms.safety_days <= due <= unmoved.arrives
    and closes_gap(unmoved.units, due, unmoved.arrives, terms, market, lots)
}

// Whether there's a purchase that can be ordered within so many days.
pub spec fn can_order(position: Position, terms: Terms, today: Day, days: Int) -> Bool {
  any unmoved: Lot {
    is_unmoved(unmoved, position, terms, today)
      and any order_in in 0..days { can_move(unmoved, order_in, position, terms, today) }
  }
}

// Whether this is the purchase that README.md and NOTES.md describe.
pub spec fn is_right(purchase: Suggestion, position: Position, terms: Terms, today: Day) -> Bool {
  (market, lots) = (market_of(position, today), projected_lots(position, today))
  purchase.due == purchase.order_by + terms.lead_days
    and not can_order(position, terms, today, purchase.order_by - today)
    and purchase.short_before == market.unmet(lots, 0, purchase.due - today)
    and any unmoved: Lot {
      is_unmoved(unmoved, position, terms, today)
        and purchase.units == unmoved.units
        and can_move(unmoved, purchase.order_by - today, position, terms, today)
        and is_fewest_packs(purchase.units, purchase.due, unmoved.arrives, terms, market, lots)
    }
}

spec fn closes_gap(
  units: Int,
  due: Int,
  start: Int,
  terms: Terms,
  market: Market,
  lots: [Lot],
) -> Bool {
  every new: Lot {
    if is_purchase_of(new, units, due, terms, market.policy) {
      not leaves_gap(new, start, terms, market, lots)
    }
  }
}

spec fn is_fewest_packs(
  units: Int,
  due: Int,
  start: Int,
  terms: Terms,
  market: Market,
  lots: [Lot],
) -> Bool {
  units >= terms.pack_units
    and units % terms.pack_units == 0
    and closes_gap(units, due, start, terms, market, lots)
    and every new: Lot {
      if is_purchase_of(new, units - terms.pack_units, due, terms, market.policy) {
        leaves_gap(new, start, terms, market, lots)
      }
    }
}
