// Estimates a product's daily demand from its recent orders.
//
// A day without stock shows only part of the demand, since customers stop ordering what isn't
// there. So an unbroken run of such days joins the average, from its first order, only as far as
// gives the highest estimate. It doesn't use up places in the window.
part proofs/demand_terms, proofs/demand

// How many days with stock the estimate looks back over. Whole weeks weigh each weekday equally.
pub const window = 28

// If those are all quiet, how many it looks back over for one that wasn't.
const long_window = 182

// Thousandths of a unit a day.
pub type Rate = Size
pub const per_unit = 1000

data Observation {
  ordered: Size,
  // Whether there was stock to sell from the start of the day to its end.
  is_whole: Bool,
  // In a run without stock, the quiet days since its previous order. They join with this day.
  quiet_before: Size = 0,
} where quiet_before == 0 or not is_whole

// The quiet days with stock since the latest one that had units ordered, and that day's units.
data Lull { days: Size = 0, ordered_before: Size = 0 }

pub type Demand {
  days: List<Observation> = [],
  // The days since the last of those, which had neither stock nor orders.
  idle_days: Size = 0,
  lull: Lull = Lull {},
}

pub fn Demand.new() -> Demand { Demand {} }

// Returns whether the runs can join in such a way that the average is above `rate`.
fn Demand.exceeds(self, rate: Rate) -> Bool {
  claim result == (excess(@days, rate) > 0)

  // `joined` has the current run up to here. A huge order after a long wait takes it past an Int.
  var best: i128 = 0, joined: i128 = 0
  for at, day in @days {
    invariant best == excess(@days[..at], rate) and joined == most_excess(@days[..at], rate, true)

    above = i128(day.ordered * per_unit) - i128(rate) * (day.quiet_before + 1)
    if day.is_whole {
      best += above
      joined = best
    } else {
      joined += above
      best = max(best, joined)
    }
  }

  best > 0
}

pub fn Demand.rate(self) -> Rate {
  claim every rate: Rate { @is_too_low(rate) == (rate < result) }

  // However many days had no stock, it's at least the average of the days that had some.
  claim result * @days.count(day => day.is_whole)
    >= 1000 * @days.sum(day => if day.is_whole { day.ordered } else { 0 })

  rate = max(@average(), @lull.least_rate())
  proof excess_covers_whole_days(@days, rate)
  rate
}

// A product that's ordered less often than the window is long still has demand between its orders.
fn Lull.least_rate(self) -> Rate {
  claim every rate: Rate { @is_too_low(rate) == (rate < result) }

  if window <= @days < long_window { (@ordered_before * per_unit).ceil_div(@days + 1) } else { 0 }
}

// Returns the average of the days' orders, rounded up. How far each run joins depends on that
// average itself, so this searches for the lowest rate that explains every order.
fn Demand.average(self) -> Rate {
  // No choice has a higher average, and one has this.
  claim every choice: Choice {
    if is_choice(@days, choice.joins) { excess_of(@days, choice.joins, result) <= 0 }
  } by {
    no_choice_has_more(@days, choice.joins, result, false)
  }

  claim result == 0 or any choice: Choice {
    is_choice(@days, choice.joins) and excess_of(@days, choice.joins, result - 1) > 0
  } by {
    some_choice_has_as_much(@days, result - 1)
  }

  claim every rate: Rate { (excess(@days, rate) > 0) == (rate < result) } by {
    excess_falls(@days, result, rate, false)
    excess_falls(@days, rate, result - 1, false)
  }

  busiest = @days.map(day => day.ordered).max() else return 0
  var low: Rate = 0, high: Rate = busiest * per_unit
  proof busiest_day_explains_all(@days, high, false)
  while low < high {
    // `high` explains every order.
    invariant low <= high and excess(@days, high) <= 0

    // Nothing below `low` does.
    invariant low == 0 or excess(@days, low - 1) > 0

    middle = (low + high) / 2
    if @exceeds(middle) { low = middle + 1 } else { high = middle }
  }

  low
}

pub fn Demand.whole_days(self) -> Size { @days.count(day => day.is_whole) }

// Adds a day on which there was stock throughout, and forgets the days that leave the window.
pub fn Demand.add_whole_day(edit self, ordered: Size) {
  claim @adds_whole_day_to(old self, ordered)

  if ordered > 0 { @lull = Lull { ordered_before: ordered } } else { @lull.days += 1 }
  @days.push(Observation { ordered, is_whole: true })
  @idle_days = 0
  var extra = @whole_days() - window, start = 0
  while extra > 0 or (extra == 0 and not @days[start].is_whole) {
    invariant 0 <= start < @days.size and extra == @days[start..].count(day => day.is_whole) - 28
    invariant start == 0 or extra >= 0

    if @days[start].is_whole { extra -= 1 }
    start += 1
  }

  @days.remove_range(0, start)
}

// Counts quiet days with stock, but leaves them out of the window. So if there are any, a window's
// worth of days with stock has to be added next.
pub fn Demand.skip_whole_days(edit self, count: Size) { @lull.days += count }

// Adds a day that had no stock for some or all of it, or that isn't over yet.
pub fn Demand.add_partial_day(edit self, ordered: Size) {
  claim if (old self).rate() returns before {
    if @rate() returns after { after >= before }
  }

  claim @is_at_least(old self) and @whole_days() == (old self).whole_days()

  if ordered == 0 { return @add_idle_days(1) }
  has_run_begun = @days.last() is some(last) and not last.is_whole
  quiet_before = if has_run_begun { @idle_days } else { 0 }
  @days.push(Observation { ordered, is_whole: false, quiet_before })
  @idle_days = 0
}

// Adds days that had neither stock throughout nor orders.
pub fn Demand.add_idle_days(edit self, count: Size) { @idle_days += count }
