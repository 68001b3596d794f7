// Estimates a product's daily demand from its recent orders.
//
// A day without stock shows only part of the demand, since customers stop ordering what isn't
// there. So such a day counts as its own orders or as the estimate, whichever is more, and it
// doesn't use up a place in the window.

// How many days with stock the estimate looks back over. Whole weeks weigh each weekday equally.
pub const window = 28

// If those are all quiet, how many it looks back over for one that wasn't.
const long_window = 182

// Thousandths of a unit a day.
pub type Rate = Size
pub const per_unit = 1000

// `is_whole` means that there was stock to sell from the start of the day to its end.
data Observation { ordered: Size, is_whole: Bool }

// The quiet days with stock since the latest one that had units ordered, and that day's units.
data Lull { days: Size = 0, ordered_before: Size = 0 }

pub type Demand { days: List<Observation> = [], lull: Lull = Lull {} }

pub fn Demand.new() -> Demand { Demand {} }

// How far the orders are above what `rate` would explain.
spec fn excess(days: [Observation], rate: Int) -> Int { days.sum(day => day_excess(day, rate)) }

spec fn day_excess(day: Observation, rate: Int) -> Int {
  if day.is_whole { day.ordered * 1000 - rate } else { max(day.ordered * 1000 - rate, 0) }
}

proof fn excess_falls(days: [Observation], low: Int, high: Int) {
  claim if low <= high { excess(days, high) <= excess(days, low) }
}

fn Demand.exceeds(self, rate: Rate) -> Bool {
  claim result == (excess(@days, rate) > 0)

  var total = 0
  for at, day in @days {
    invariant total == excess(@days[..at], rate)

    above = day.ordered * per_unit - rate
    if day.is_whole or above > 0 { total += above }
  }

  total > 0
}

spec fn Demand.is_too_low(self, rate: Int) -> Bool {
  excess(@days, rate) > 0 or @lull.is_too_low(rate)
}

spec fn Lull.is_too_low(self, rate: Int) -> Bool {
  @days >= 28 and @days + 1 <= 182 and rate * (@days + 1) < @ordered_before * 1000
}

pub fn Demand.rate(self) -> Rate {
  claim every rate: Rate { @is_too_low(rate) == (rate < result) }

  // However many days had no stock, it's at least the average of the days that had some.
  claim result * @days.count(day => day.is_whole)
    >= 1000 * @days.sum(day => if day.is_whole { day.ordered } else { 0 })

  rate = max(@average(), @lull.least_rate())
  proof excess_covers_whole_days(@days, rate)
  rate
}

// A product that's ordered less often than the window is long still has demand between its orders.
fn Lull.least_rate(self) -> Rate {
  claim every rate: Rate { @is_too_low(rate) == (rate < result) }

  if window <= @days < long_window { (@ordered_before * per_unit).ceil_div(@days + 1) } else { 0 }
}

// Returns the average of the days' orders, rounded up. The days without stock depend on that
// average themselves, so this searches for the lowest rate that explains every order.
fn Demand.average(self) -> Rate {
  claim every rate: Rate { (excess(@days, rate) > 0) == (rate < result) } by {
    excess_falls(@days, result, rate)
    excess_falls(@days, rate, result - 1)
  }

  busiest = @days.map(day => day.ordered).max() else return 0
  var low: Rate = 0, high: Rate = busiest * per_unit
  while low < high {
    // `high` explains every order.
    invariant low <= high and excess(@days, high) <= 0

    // Nothing below `low` does.
    invariant low == 0 or excess(@days, low - 1) > 0

    middle = (low + high) / 2
    if @exceeds(middle) { low = middle + 1 } else { high = middle }
  }

  low
}

proof fn excess_covers_whole_days(days: [Observation], rate: Int) {
  claim excess(days, rate) + rate * days.count(day => day.is_whole)
    >= 1000 * days.sum(day => if day.is_whole { day.ordered } else { 0 })

  if days.size > 0 { excess_covers_whole_days(days[..days.size - 1], rate) }
}

// Whether every rate that's too low for `other` is too low for this one. Unlike a comparison of two
// calls of `rate`, this can be chained.
pub spec fn Demand.is_at_least(self, other: Demand) -> Bool {
  every rate: Rate { @is_too_low(rate) or not other.is_too_low(rate) }
}

pub proof fn rate_is_at_least(higher: Demand, lower: Demand) {
  require higher.is_at_least(lower)

  claim if lower.rate() returns low {
    if higher.rate() returns high { high >= low }
  }
}

// Whether this is `before` with one more day that had stock, less the days that have left the
// window. A day leaves once 28 days with stock have followed it.
pub spec fn Demand.adds_whole_day_to(self, before: Demand, ordered: Size) -> Bool {
  all = before.days + [Observation { ordered, is_whole: true }]
  start = all.size - @days.size
  0 <= start < all.size
    and @days == all[start..]
    and (start == 0 or @days.count(day => day.is_whole) == 28)
    and @days[1..].count(day => day.is_whole) < 28
    and if ordered > 0 {
      @lull.days == 0 and @lull.ordered_before == ordered
    } else {
      @lull.days == before.lull.days + 1 and @lull.ordered_before == before.lull.ordered_before
    }
}

pub fn Demand.whole_days(self) -> Size { @days.count(day => day.is_whole) }

// Adds a day on which there was stock throughout, and forgets the days that leave the window.
pub fn Demand.add_whole_day(edit self, ordered: Size) {
  claim @adds_whole_day_to(old self, ordered)

  if ordered > 0 { @lull = Lull { ordered_before: ordered } } else { @lull.days += 1 }
  @days.push(Observation { ordered, is_whole: true })
  var extra = @whole_days() - window, start = 0
  while extra > 0 or (extra == 0 and not @days[start].is_whole) {
    invariant 0 <= start < @days.size and extra == @days[start..].count(day => day.is_whole) - 28
    invariant start == 0 or extra >= 0

    if @days[start].is_whole { extra -= 1 }
    start += 1
  }

  @days.remove_range(0, start)
}

// Counts quiet days with stock, but leaves them out of the window. So if there are any, a window's
// worth of days with stock has to be added next.
pub fn Demand.skip_whole_days(edit self, count: Size) { @lull.days += count }

// Adds a day that had no stock for some or all of it, or that isn't over yet.
pub fn Demand.add_partial_day(edit self, ordered: Size) {
  claim if (old self).rate() returns before {
    if @rate() returns after { after >= before }
  }

  claim @is_at_least(old self) and @whole_days() == (old self).whole_days()

  if ordered > 0 { @days.push(Observation { ordered, is_whole: false }) }
}
