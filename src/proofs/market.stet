// A model of how much stock each day has, in which the order of the lots doesn't matter. It shows
// what one more lot does for the days that it can be sold on.
part of projection

pub spec fn Market.wanted(self, at: Int) -> Int {
  claim at < 0 or result >= 0

  if at == 0 { return max(@rate / 1000 - @ordered_today, 0) }
  due_by(@rate, at) - due_by(@rate, at - 1)
}

// The units that have arrived by `day`, and can still be sold on `until`.
spec fn units_lasting(lots: [Lot], policy: Policy, day: Int, until: Int) -> Int {
  lots.sum(lot => if lot.arrives <= day and is_available(policy, lot, until) {
    lot.units
  } else {
    0
  })
}

// The same, of the units that are unsold at the start of a day. Those that last longest are sold
// last, so they only shrink once they're all that's left.
spec fn Market.lasting(self, lots: [Lot], at: Int, until: Int) -> Int {
  decreases at

  arrived = units_lasting(lots, @policy, @today + at, @today + until)
  if at <= 0 { return arrived }
  left = max(@lasting(lots, at - 1, at - 1) - @wanted(at - 1), 0)
  arriving = arrived - units_lasting(lots, @policy, @today + at - 1, @today + until)
  min(@lasting(lots, at - 1, until), left) + arriving
}

pub spec fn Market.stock(self, lots: [Lot], at: Int) -> Int { @lasting(lots, at, at) }

pub spec fn Market.is_short(self, lots: [Lot], at: Int) -> Bool {
  @stock(lots, at) < @wanted(at) or (@rate > 0 and @stock(lots, at) == 0)
}

// The demand that goes unmet on the days in `start..end`.
pub spec fn Market.unmet(self, lots: [Lot], start: Int, end: Int) -> Int {
  decreases end - start

  if end <= start { return 0 }
  @unmet(lots, start, end - 1) + max(@wanted(end - 1) - @stock(lots, end - 1), 0)
}

pub spec fn Market.predicts(self, lots: [Lot], days: [Forecast]) -> Bool {
  every at, day in days {
    day.wanted == @wanted(at)
      and day.available == @stock(lots, at)
      and day.sold == min(day.wanted, day.available)
  }
}

spec fn is_in_expiry_order(lots: [Lot]) -> Bool {
  every later in 0..lots.size {
    every earlier in 0..later { lots[earlier].expires <= lots[later].expires }
  }
}

proof fn longest_lasting_sell_last(lots: [Lot], policy: Policy, day: Int, until: Int, wanted: Int) {
  require is_in_expiry_order(lots), day <= until, wanted >= 0

  spec lasting = units_lasting(lots, policy, day, until)
  claim 0 <= lasting <= units_available(lots, policy, day)
  claim units_lasting(after_sale(lots, policy, day, wanted), policy, day, until)
    == min(lasting, max(units_available(lots, policy, day) - wanted, 0))

  if lots.last() is some(last) {
    spec others = lots[..lots.size - 1]
    longest_lasting_sell_last(others, policy, day, until, wanted)
    if last.expires - until < policy.min_shelf_days {
      prove units_lasting(others, policy, day, until) == 0
    }
  }
}

proof fn arrivals_are_whole(lots: [Lot], rest: [Lot], policy: Policy, day: Int, until: Int) {
  require rest.size == lots.size
  require every at, lot in rest {
    lot == Lot { ..lots[at], units: lot.units } and (lot.arrives < day or lot == lots[at])
  }

  claim units_lasting(rest, policy, day, until) - units_lasting(rest, policy, day - 1, until)
    == units_lasting(lots, policy, day, until) - units_lasting(lots, policy, day - 1, until)

  if lots.size > 0 {
    arrivals_are_whole(lots[..lots.size - 1], rest[..lots.size - 1], policy, day, until)
  }
}

proof fn models_agree(market: Market, lots: [Lot], at: Int, until: Int) {
  require is_in_expiry_order(lots), 0 <= at <= until
  decreases at

  spec policy = market.policy
  spec today = market.today
  spec past = demand_over(market.rate, market.ordered_today, at)
  spec rest = unsold(lots, policy, today, past)
  claim units_lasting(rest, policy, today + at, today + until) == market.lasting(lots, at, until)
  claim units_available(rest, policy, today + at)
    == units_lasting(rest, policy, today + at, today + at)

  if at > 0 {
    spec earlier = demand_over(market.rate, market.ordered_today, at - 1)
    spec before = unsold(lots, policy, today, earlier)
    models_agree(market, lots, at - 1, until)
    models_agree(market, lots, at - 1, at - 1)
    longest_lasting_sell_last(before, policy, today + at - 1, today + until, market.wanted(at - 1))
    arrivals_are_whole(lots, rest, policy, today + at, today + until)
  }
}

proof fn order_is_irrelevant(market: Market, lots: [Lot], others: [Lot], at: Int, until: Int) {
  require is_permutation(lots, others)
  decreases at

  claim market.lasting(lots, at, until) == market.lasting(others, at, until)

  if at > 0 {
    order_is_irrelevant(market, lots, others, at - 1, until)
    order_is_irrelevant(market, lots, others, at - 1, at - 1)
  }
}

pub proof fn projection_is_predicted(
  market: Market,
  lots: [Lot],
  in_order: [Lot],
  days: [Forecast],
) {
  spec wanted = demand_over(market.rate, market.ordered_today, days.size)

  require is_permutation(in_order, lots), is_in_expiry_order(in_order)
  require are_days_of(days, in_order, market.policy, market.today, wanted)

  claim market.predicts(lots, days)

  prove every at, day in days {
    day.wanted == market.wanted(at) and day.available == market.stock(lots, at)
  } by {
    demand_starts_alike(market, at, days.size)
    models_agree(market, in_order, at, at)

    // The projection sorts the lots, and this model needn't.
    order_is_irrelevant(market, in_order, lots, at, at)
  }
}

proof fn demand_starts_alike(market: Market, at: Int, days: Int) {
  require 0 <= at < days
  decreases days

  spec wanted = demand_over(market.rate, market.ordered_today, days)
  claim wanted[at] == market.wanted(at)
  claim identical(wanted[..at], demand_over(market.rate, market.ordered_today, at))

  if at < days - 1 { demand_starts_alike(market, at, days - 1) }
}

// Over days that can use the same lots, the stock only runs down.
proof fn last_day_decides(market: Market, lots: [Lot], in_order: [Lot], start: Int, end: Int) {
  spec policy = market.policy
  spec today = market.today
  spec rest = unsold(in_order, policy, today, demand_over(market.rate, market.ordered_today, start))
  spec available = units_available(rest, policy, today + start)

  require is_permutation(in_order, lots), is_in_expiry_order(in_order), 0 <= start < end
  require is_steady(rest, policy, today + start, today + end)

  claim market.stock(lots, end - 1) == max(available - market.wanted_over(start, end - 1), 0)
  claim market.is_short(lots, end - 1) or every at in start..end { not market.is_short(lots, at) }

  prove every at in start..end {
    market.stock(lots, at) == max(available - market.wanted_over(start, at), 0)
  } by {
    days_join(in_order, market, start, at)
    sales_join(rest, policy, today + start, today + at, market.wanted_over(start, at), 0)
    models_agree(market, in_order, at, at)
    order_is_irrelevant(market, in_order, lots, at, at)
  }
}

spec fn Market.wanted_over(self, start: Int, end: Int) -> Int {
  demand_before(@rate, @ordered_today, end) - demand_before(@rate, @ordered_today, start)
}

proof fn lasting_is_within_stock(market: Market, lots: [Lot], at: Int, sooner: Int, until: Int) {
  require at <= sooner <= until
  decreases at

  claim 0 <= market.lasting(lots, at, until) <= market.lasting(lots, at, sooner)

  if at > 0 { lasting_is_within_stock(market, lots, at - 1, sooner, until) }
}

// While a new lot can be sold, it adds its units to the stock, less the demand that would have gone
// unmet since it came.
pub proof fn new_lot_adds_stock(market: Market, lots: [Lot], new: Lot, at: Int, until: Int) {
  spec due = new.arrives - market.today

  require due >= 0, 0 <= at <= until
  require at < due or is_available(market.policy, new, market.today + until)
  decreases at

  claim market.lasting(lots + [new], at, until)
    == market.lasting(lots, at, until)
      + if at < due { 0 } else { max(new.units - market.unmet(lots, due, at), 0) }

  if at > 0 {
    new_lot_adds_stock(market, lots, new, at - 1, until)
    new_lot_adds_stock(market, lots, new, at - 1, at - 1)
    lasting_is_within_stock(market, lots, at - 1, at - 1, until)
  }
}

// However much sooner than `start` it comes, and whenever it expires, it adds no more than that.
pub proof fn sooner_lot_adds_no_more(
  market: Market,
  lots: [Lot],
  new: Lot,
  start: Int,
  at: Int,
  until: Int,
) {
  spec due = new.arrives - market.today

  require 0 <= due <= start, 0 <= at <= until
  decreases at

  claim market.lasting(lots + [new], at, until)
    <= market.lasting(lots, at, until)
      + if at < due { 0 } else { max(new.units - market.unmet(lots, start, at), 0) }

  if at > 0 {
    sooner_lot_adds_no_more(market, lots, new, start, at - 1, until)
    sooner_lot_adds_no_more(market, lots, new, start, at - 1, at - 1)
    lasting_is_within_stock(market, lots, at - 1, at - 1, until)
  }
}

pub proof fn name_is_irrelevant(
  market: Market,
  lots: [Lot],
  one: Lot,
  other: Lot,
  at: Int,
  until: Int,
) {
  require one.units == other.units, one.arrives == other.arrives, one.expires == other.expires
  require market.policy.is_recalled(one) == market.policy.is_recalled(other)
  decreases at

  claim market.lasting(lots + [one], at, until) == market.lasting(lots + [other], at, until)

  if at > 0 {
    name_is_irrelevant(market, lots, one, other, at - 1, until)
    name_is_irrelevant(market, lots, one, other, at - 1, at - 1)
  }
}
