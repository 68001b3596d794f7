// Estimates a product's daily demand from its recent orders.
//
// A day without stock shows only part of the demand, since customers stop ordering what isn't
// there. So an unbroken run of such days joins the average, from its first order, only as far as
// gives the highest estimate. It doesn't use up places in the window.
part proofs/demand_terms, proofs/demand

// How many days with stock the estimate looks back over. Whole weeks weigh each weekday equally.
pub const window = 28

// If those are all quiet, how many it looks back over for one that wasn't.
const long_window = 182

// Thousandths of a unit a day.
pub type Rate = Size
pub const per_unit = 1000

data Observation {
  ordered: Size,
  // Whether there was stock to sell from the start of the day to its end.
  is_whole: Bool,
  // How many days it stands for. In a run without stock, a day joins the average together with all
  // those since the run's previous order.
  span: Size = 1,
} where span == 1 or (span > 1 and not is_whole)

// A quiet day is one with no units ordered.
data QuietDays {
  // The whole ones since the last whole day that wasn't quiet.
  whole: Size = 0,
  // The partial ones since the last observation. They get none of their own.
  partial: Size = 0,
}

pub type Demand {
  days: List<Observation> = [],
  quiet: QuietDays = QuietDays {},
  // The units of the last whole day that wasn't quiet, even if it has left the window.
  last_ordered: Size = 0,
}

pub fn Demand.new() -> Demand { Demand {} }

// Returns whether the runs can join in such a way that the average is above `rate`.
fn Demand.exceeds(self, rate: Rate) -> Bool {
  claim result == (excess(@days, rate) > 0)

  // `joined` has the current run up to here. A huge order after a long wait takes it past an Int.
  var best: i128 = 0, joined: i128 = 0
  for at, day in @days {
    invariant best == excess(@days[..at], rate) and joined == most_excess(@days[..at], rate, true)

    above = i128(day.ordered * per_unit) - i128(rate) * day.span
    if day.is_whole {
      best += above
      joined = best
    } else {
      joined += above
      best = max(best, joined)
    }
  }

  best > 0
}

pub fn Demand.rate(self) -> Rate {
  claim every rate: Rate { @is_too_low(rate) == (rate < result) }

  // However many days had no stock, it's at least the average of the days that had some.
  claim result * @days.count(day => day.is_whole)
    >= 1000 * @days.sum(day => if day.is_whole { day.ordered } else { 0 })

  rate = max(@average(), @least_rate())
  proof excess_covers_whole_days(@days, rate)
  rate
}

// A product that's ordered less often than the window is long still has demand between its orders.
fn Demand.least_rate(self) -> Rate {
  claim every rate: Rate { @is_below_least(rate) == (rate < result) }

  if not window <= @quiet.whole < long_window { return 0 }
  (@last_ordered * per_unit).ceil_div(@quiet.whole + 1)
}

// Returns the average of the days' orders, rounded up. How far each run joins depends on that
// average itself, so this searches for the lowest rate that explains every order.
fn Demand.average(self) -> Rate {
  // No choice has a higher average, and one has this.
  claim every choice: Choice {
    if is_choice(@days, choice.joins) { excess_of(@days, choice.joins, result) <= 0 }
  } by {
    no_choice_has_more(@days, choice.joins, result, false)
  }

  claim result == 0 or any choice: Choice {
    is_choice(@days, choice.joins) and excess_of(@days, choice.joins, result - 1) > 0
  } by {
    some_choice_has_as_much(@days, result - 1)
  }

  claim every rate: Rate { (excess(@days, rate) > 0) == (rate < result) } by {
    excess_falls(@days, result, rate, false)
    excess_falls(@days, rate, result - 1, false)
  }

  busiest = @days.map(day => day.ordered).max() else return 0
  var low: Rate = 0, high: Rate = busiest * per_unit
  proof busiest_day_explains_all(@days, high, false)
  while low < high {
    // `high` explains every order.
    invariant low <= high and excess(@days, high) <= 0

    // Nothing below `low` does.
    invariant low == 0 or excess(@days, low - 1) > 0

    middle = (low + high) / 2
    if @exceeds(middle) { low = middle + 1 } else { high = middle }
  }

  low
}

pub fn Demand.whole_days(self) -> Size { @days.count(day => day.is_whole) }

// Adds a day on which there was stock throughout, and forgets the days that leave the window.
pub fn Demand.add_whole_day(edit self, ordered: Size) {
  claim @adds_whole_day_to(old self, ordered)

  @quiet = QuietDays { whole: if ordered == 0 { @quiet.whole + 1 } else { 0 } }
  if ordered > 0 { @last_ordered = ordered }
  @days.push(Observation { ordered, is_whole: true })
  var extra = @whole_days() - window, start = 0
  while extra > 0 or (extra == 0 and not @days[start].is_whole) {
    invariant 0 <= start < @days.size and extra == @days[start..].count(day => day.is_whole) - 28
    invariant start == 0 or extra >= 0

    if @days[start].is_whole { extra -= 1 }
    start += 1
  }

  @days.remove_range(0, start)
}

// Adds a day that had no stock for some or all of it, or that isn't over yet.
pub fn Demand.add_partial_day(edit self, ordered: Size) {
  claim if (old self).rate() returns before {
    if @rate() returns after { after >= before }
  }

  claim @is_at_least(old self) and @whole_days() == (old self).whole_days()

  if ordered == 0 {
    @quiet.partial += 1
    return
  }

  has_run_begun = @days.last() is some(last) and not last.is_whole
  span = if has_run_begun { @quiet.partial + 1 } else { 1 }
  @days.push(Observation { ordered, is_whole: false, span })
  @quiet.partial = 0
}

// Adds so many quiet days with stock, and then so many without, in a time that doesn't grow with
// their number.
pub fn Demand.add_quiet_days(edit self, whole: Size, partial: Size) {
  claim @counts_quiet_days_after(old self, whole, partial)
  claim Demand.add_whole_day.calls.size == min(whole, 28)
  claim before Demand.add_whole_day(_, ordered) { ordered == 0 }
  claim if whole == 0 {
    @is_at_least(old self) and @whole_days() == (old self).whole_days()
  }

  // Once the window is full of quiet days, one more would leave it as it is.
  observed = min(whole, window)
  for done in 0..observed {
    invariant @counts_quiet_days_after(old self, done, 0)

    @add_whole_day(0)
  }

  @quiet.whole += whole - observed
  @quiet.partial += partial
}
