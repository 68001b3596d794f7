// The lemmas that a suggestion's claims rest on.
part of suggestion

spec fn unmet_on(days: [Forecast]) -> Int { days.sum(day => day.wanted - day.sold) }

// Whether this day is still short if so many new units come on the first of them.
spec fn stays_short(days: [Forecast], at: Int, units: Int) -> Bool {
  0 <= at < days.size
    and days[at].available + max(units - unmet_on(days[..at]), 0) < max(days[at].wanted, 1)
}

spec fn needed_on(days: [Forecast]) -> Int {
  day = days.last() else return 0
  spare = if day.wanted == 0 and day.available == 0 { 1 } else { 0 }
  max(needed_on(days[..days.size - 1]), unmet_on(days) + spare)
}

proof fn needed_is_exact(days: [Forecast], count: Int, units: Int) {
  require 0 <= count <= days.size, units >= 0
  require every day in days { day.sold == min(day.wanted, day.available) }
  decreases count

  claim needed_on(days[..count]) >= unmet_on(days[..count])
  claim (units < needed_on(days[..count])) == any at in 0..count { stays_short(days, at, units) }

  if count > 0 { needed_is_exact(days, count - 1, units) }
}

proof fn unmet_is_predicted(market: Market, lots: [Lot], days: [Forecast], start: Int, end: Int) {
  require market.predicts(lots, days), 0 <= start <= end <= days.size
  decreases end

  claim unmet_on(days[start..end]) == market.unmet(lots, start, end)

  if start < end { unmet_is_predicted(market, lots, days, start, end - 1) }
}

// Whether `due..end` are the days that a purchase covers, and `days` predicts them.
spec fn are_covered_days(
  market: Market,
  lots: [Lot],
  days: [Forecast],
  terms: Terms,
  due: Int,
  end: Int,
) -> Bool {
  market.predicts(lots, days)
    and market.rate > 0
    and 0 <= due < end <= days.size
    and end == due + min(terms.cover_days, terms.life_days - market.policy.min_shelf_days + 1)
}

proof fn gap_means_too_few(
  market: Market,
  lots: [Lot],
  days: [Forecast],
  terms: Terms,
  due: Int,
  end: Int,
  new: Lot,
) {
  require are_covered_days(market, lots, days, terms, due, end)
  require new.arrives == market.today + due
  require is_purchase_of(new, new.units, new.arrives, terms, market.policy)

  claim leaves_gap(new, new.arrives, terms, market, lots) == (new.units < needed_on(days[due..end]))

  spec covered = days[due..end]
  needed_is_exact(covered, end - due, new.units)
  prove every at in due..end {
    market.is_short(lots + [new], at) == stays_short(covered, at - due, new.units)
  } by {
    projection.new_lot_adds_stock(market, lots, new, at, at)
    unmet_is_predicted(market, lots, days, due, at)
  }
}

proof fn rounding_gives_fewest_packs(
  market: Market,
  lots: [Lot],
  days: [Forecast],
  terms: Terms,
  due: Int,
  end: Int,
  units: Int,
) {
  spec start = due - market.today

  require are_covered_days(market, lots, days, terms, start, end), market.is_short(lots, start)
  require units % terms.pack_units == 0
  require units - terms.pack_units < needed_on(days[start..end]) <= units

  claim is_fewest_packs(units, due, due, terms, market, lots)

  needed_is_exact(days[start..end], end - start, 0)
  prove every new: Lot {
    if is_purchase_of(new, new.units, due, terms, market.policy) {
      leaves_gap(new, due, terms, market, lots) == (new.units < needed_on(days[start..end]))
    }
  } by {
    gap_means_too_few(market, lots, days, terms, start, end, new)
  }
}

// Coming sooner never lets fewer units do.
proof fn too_few_leave_gap(
  market: Market,
  lots: [Lot],
  days: [Forecast],
  terms: Terms,
  start: Int,
  end: Int,
  new: Lot,
) {
  require are_covered_days(market, lots, days, terms, start, end)
  require market.today <= new.arrives <= market.today + start
  require new.units < needed_on(days[start..end])

  claim leaves_gap(new, market.today + start, terms, market, lots)

  spec covered = days[start..end]
  needed_is_exact(covered, end - start, new.units)
  prove every at in start..end {
    if stays_short(covered, at - start, new.units) { market.is_short(lots + [new], at) }
  } by {
    projection.sooner_lot_adds_no_more(market, lots, new, start, at, at)
  }
}

proof fn sooner_needs_as_many_packs(
  market: Market,
  lots: [Lot],
  days: [Forecast],
  terms: Terms,
  start: Int,
  end: Int,
  units: Int,
  due: Int,
) {
  require are_covered_days(market, lots, days, terms, start, end)
  require market.today <= due <= market.today + start
  require units % terms.pack_units == 0, 0 <= units - terms.pack_units < needed_on(days[start..end])
  require closes_gap(units, due, market.today + start, terms, market, lots)

  claim is_fewest_packs(units, due, market.today + start, terms, market, lots)

  prove every new: Lot {
    if is_purchase_of(new, units - terms.pack_units, due, terms, market.policy) {
      leaves_gap(new, market.today + start, terms, market, lots)
    }
  } by {
    too_few_leave_gap(market, lots, days, terms, start, end, new)
  }
}

// Trying one lot answers for the same purchase under any id.
proof fn one_lot_decides(tried: Lot, start: Int, terms: Terms, market: Market, lots: [Lot]) {
  require is_purchase_of(tried, tried.units, tried.arrives, terms, market.policy)

  claim closes_gap(tried.units, tried.arrives, start, terms, market, lots)
    == not leaves_gap(tried, start, terms, market, lots)

  prove every new: Lot {
    if is_purchase_of(new, tried.units, tried.arrives, terms, market.policy) {
      leaves_gap(new, start, terms, market, lots) == leaves_gap(tried, start, terms, market, lots)
    }
  } by {
    spec first = start - market.today
    prove every at in first..first + terms.cover_days {
      market.is_short(lots + [new], at) == market.is_short(lots + [tried], at)
    } by {
      // The model of the stock looks only at a lot's units and dates, and at whether it's recalled.
      projection.name_is_irrelevant(market, lots, new, tried, at, at)
    }
  }
}

// There's just one purchase to make with no safety days.
proof fn unmoved_is_unique(
  unmoved: Lot,
  days: [Forecast],
  end: Int,
  position: Position,
  terms: Terms,
  today: Day,
) {
  spec market = market_of(position, today)
  spec lots = projected_lots(position, today)
  spec start = unmoved.arrives - today

  require are_covered_days(market, lots, days, terms, start, end)
  require is_unmoved(unmoved, position, terms, today)
  require unmoved.units - terms.pack_units < needed_on(days[start..end]) <= unmoved.units

  claim every other: Lot {
    if is_unmoved(other, position, terms, today) {
      other.arrives == unmoved.arrives and other.units == unmoved.units
    }
  } by {
    gap_means_too_few(market, lots, days, terms, start, end, other)
    gap_means_too_few(market, lots, days, terms, start, end, Lot {
      ..other,
      units: other.units - terms.pack_units,
    })
  }
}
