// Lots of one product, when they may be sold, and how an order is taken from them.

// A date, as the number of days since 1970.
pub type Day = Int where -10_000_000 <= it <= 10_000_000

// Units that arrive together and expire together. Either they were received, or they're expected
// under `purchase`, whose batch may not be known yet.
pub data Lot { batch: Text?, purchase: Text? = none, units: Size, arrives: Day, expires: Day }

// What stops a product's lots from being sold.
pub data Policy { min_shelf_days: u16 = 0, recalled: Set<Text> = Set() }

pub fn Policy.is_recalled(self, lot: Lot) -> Bool {
  lot.batch is some(batch) and @recalled.has(batch)
}

pub fn Policy.last_sale_day(self, lot: Lot) -> Int { lot.expires - @min_shelf_days }

pub fn Policy.allows(self, lot: Lot, day: Day) -> Bool {
  claim result == is_available(self, lot, day)

  lot.arrives <= day <= @last_sale_day(lot) and not @is_recalled(lot)
}

// The rule in the spec's words, which the claims use so that they share nothing with the code.
pub spec fn is_available(policy: Policy, lot: Lot, day: Int) -> Bool {
  if lot.batch is some(batch) and policy.recalled.has(batch) { return false }
  day >= lot.arrives and lot.expires - day >= policy.min_shelf_days
}

// What has become of a lot's units so far.
pub type Balance {
  pub readonly lot: Lot,
  pub readonly sold: Size = 0,
  pub readonly expired: Size = 0,
  pub readonly left: Size,
}
  // Every unit is sold, expired or left over, exactly once.
  claim @sold + @expired + @left == @lot.units

pub fn Balance.new(take lot: Lot) -> Balance { Balance { left: lot.units, lot } }

// Returns how many units can be sold on this day.
pub fn available(balances: [Balance], policy: Policy, day: Day) -> Size {
  claim result == balances.sum(b => if is_available(policy, b.lot, day) { b.left } else { 0 })

  balances.sum(balance => if policy.allows(balance.lot, day) { balance.left } else { 0 })
}

// If nothing is sold or arrives, returns the first day from `day` on with nothing to sell, or
// `limit` if that's sooner.
pub fn lasts_until(balances: [Balance], policy: Policy, day: Day, limit: Day) -> Day {
  proved require day <= limit

  claim day <= result <= limit
  claim result == day or any b in balances {
    b.left > 0 and is_available(policy, b.lot, day) and is_available(policy, b.lot, result - 1)
  }

  claim result == limit or every b in balances {
    b.left == 0 or b.lot.arrives > day or not is_available(policy, b.lot, result)
  }

  var end = day
  for balance in balances {
    if balance.left > 0 and policy.allows(balance.lot, day) {
      end = max(end, min(policy.last_sale_day(balance.lot) + 1, limit))
    }
  }

  end
}

// Returns the first day after `day` on which a lot with units left arrives or stops selling, or
// `limit` if that's sooner.
pub fn next_change(balances: [Balance], policy: Policy, day: Day, limit: Day) -> Day {
  proved require day < limit

  claim day < result <= limit
  claim every b in balances {
    b.left == 0 or every later in day..result {
      is_available(policy, b.lot, later) == is_available(policy, b.lot, day)
    }
  }

  var next = limit
  for balance in balances {
    if balance.left == 0 { continue }
    lot = balance.lot
    change = if lot.arrives > day { lot.arrives } else { policy.last_sale_day(lot) + 1 }
    if day < change < next { next = change }
  }

  next
}

pub spec fn units_left(balances: [Balance], policy: Policy, day: Int) -> Int {
  balances.sum(b => if is_available(policy, b.lot, day) { b.left } else { 0 })
}

// Whether each available lot has sold what the ones before it couldn't.
pub spec fn is_sale(
  before: [Balance],
  after: [Balance],
  policy: Policy,
  day: Int,
  wanted: Int,
) -> Bool {
  after.size == before.size and every at, b in before {
    after[at].lot == b.lot and after[at].sold == b.sold + share(before, at, policy, day, wanted)
  }
}

spec fn share(balances: [Balance], at: Int, policy: Policy, day: Int, wanted: Int) -> Int {
  require 0 <= at < balances.size

  if not is_available(policy, balances[at].lot, day) { return 0 }
  min(balances[at].left, max(wanted - units_left(balances[..at], policy, day), 0))
}

// Sells up to `wanted` units from the first lots that are available, and returns how many it sold.
pub fn sell(edit balances: [Balance], policy: Policy, day: Day, wanted: Size) -> Size {
  claim result == min(wanted, (old balances).sum(b => if is_available(policy, b.lot, day) {
    b.left
  } else {
    0
  }))

  claim balances.sum(b => b.sold) == (old balances).sum(b => b.sold) + result
  claim every at, balance in balances {
    balance.lot == (old balances)[at].lot
      and balance.expired == (old balances)[at].expired
      and balance.sold >= (old balances)[at].sold
      and (is_available(policy, balance.lot, day) or balance.sold == (old balances)[at].sold)
  }

  claim every balance in balances {
    if result < wanted and is_available(policy, balance.lot, day) { balance.left == 0 }
  }

  // No lot is sold from while an available one before it has units left.
  claim every later in 0..balances.size {
    every earlier in 0..later {
      if balances[later].sold > (old balances)[later].sold {
        balances[earlier].left == 0 or not is_available(policy, balances[earlier].lot, day)
      }
    }
  }

  claim is_sale(old balances, balances, policy, day, wanted)

  var unmet = wanted
  for at, edit balance in balances {
    invariant unmet == max(wanted - units_left((old balances)[..at], policy, day), 0)

    // Later lots are untouched.
    invariant every rest in at..balances.size { balances[rest] == (old balances)[rest] }

    // While anything is still wanted, the earlier ones are used up.
    invariant every earlier in 0..at {
      unmet == 0
        or balances[earlier].left == 0
        or not is_available(policy, balances[earlier].lot, day)
    }

    if policy.allows(balance.lot, day) {
      units = min(unmet, balance.left)
      balance.sold += units
      balance.left -= units
      unmet -= units
    }
  }

  wanted - unmet
}

// At the end of this day, writes off what's on the shelf and will have too little life tomorrow.
// Returns how many units that is.
pub fn write_off(edit balances: [Balance], policy: Policy, day: Day) -> Size {
  claim balances.sum(b => b.expired) == (old balances).sum(b => b.expired) + result
  claim (result > 0) == any b in old balances { b.left > 0 and is_over(policy, b.lot, day) }
  claim every at, balance in balances {
    balance.lot == (old balances)[at].lot
      and balance.sold == (old balances)[at].sold
      and balance.left
        == if is_over(policy, balance.lot, day) { 0 } else { (old balances)[at].left }
  }

  var total: Size = 0
  for edit balance in balances {
    if balance.lot.arrives <= day and policy.last_sale_day(balance.lot) <= day {
      total += balance.left
      balance.expired += balance.left
      balance.left = 0
    }
  }

  total
}

// Whether the lot has arrived by this day, and has too little shelf life on every later one.
pub spec fn is_over(policy: Policy, lot: Lot, day: Int) -> Bool {
  day >= lot.arrives and lot.expires - (day + 1) < policy.min_shelf_days
}
