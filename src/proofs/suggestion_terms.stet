// The terms that a suggestion's claims are written in. They share nothing with its code.
part of suggestion

// Whether an order within the horizon would arrive on a short day.
pub spec fn can_reach_gap(position: Position, terms: Terms, today: Day, horizon: Int) -> Bool {
  any at in terms.lead_days..terms.lead_days + horizon {
    market_of(position, today).is_short(projected_lots(position, today), at)
  }
}

// Whether this is new stock on these terms, under any id and of any batch that isn't recalled.
spec fn is_purchase_of(lot: Lot, units: Int, due: Int, terms: Terms, policy: Policy) -> Bool {
  lot.units == units
    and lot.arrives == due
    and lot.expires == due + terms.life_days
    and not (lot.batch is some(batch) and policy.recalled.has(batch))
}

// Whether a day that the new lot covers is short, when it's projected with the others.
spec fn leaves_gap(new: Lot, terms: Terms, market: Market, lots: [Lot]) -> Bool {
  due = new.arrives - market.today
  any at in due..due + terms.cover_days {
    is_available(market.policy, new, market.today + at) and market.is_short(lots + [new], at)
  }
}

// Whether this is the purchase that NOTES.md describes.
pub spec fn is_right(purchase: Suggestion, position: Position, terms: Terms, today: Day) -> Bool {
  (market, lots) = (market_of(position, today), projected_lots(position, today))
  purchase.due == purchase.order_by + terms.lead_days
    and market.is_short(lots, purchase.due - today)
    and not can_reach_gap(position, terms, today, purchase.order_by - today)
    and purchase.short_before == market.unmet(lots, 0, purchase.due - today)
    and is_fewest_packs(purchase.units, purchase.due, terms, market, lots)
}

spec fn is_fewest_packs(units: Int, due: Int, terms: Terms, market: Market, lots: [Lot]) -> Bool {
  units >= terms.pack_units
    and units % terms.pack_units == 0
    and (every new: Lot {
      if is_purchase_of(new, units, due, terms, market.policy) {
        not leaves_gap(new, terms, market, lots)
      }
    })
    and every new: Lot {
      if is_purchase_of(new, units - terms.pack_units, due, terms, market.policy) {
        leaves_gap(new, terms, market, lots)
      }
    }
}
