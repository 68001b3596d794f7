// The terms that the estimate's claims are written in. They share nothing with its code.
part of demand

// Which of the days join the average.
spec data Choice { joins: List<Bool> }

// Every day with stock joins. Any other can join only if the one before it does.
spec fn is_choice(days: [Observation], joins: [Bool]) -> Bool {
  joins.size == days.size and every at, day in days {
    if day.is_whole { joins[at] } else { at == 0 or joins[at - 1] or not joins[at] }
  }
}

// How far the orders of the days that join are above what `rate` would explain.
spec fn excess_of(days: [Observation], joins: [Bool], rate: Int) -> Int {
  (some(day), some(has_joined)) = (days.last(), joins.last()) else return 0
  excess_of(days[..days.size - 1], joins[..joins.size - 1], rate)
    + if has_joined { day_excess(day, rate) } else { 0 }
}

spec fn day_excess(day: Observation, rate: Int) -> Int { day.ordered * 1000 - rate * day.span }

spec fn excess(days: [Observation], rate: Int) -> Int { most_excess(days, rate, false) }

// The most that any choice has. With `must_join`, it has to include the last day.
spec fn most_excess(days: [Observation], rate: Int, must_join: Bool) -> Int {
  day = days.last() else return 0
  before = days[..days.size - 1]
  joined = most_excess(before, rate, not day.is_whole) + day_excess(day, rate)
  if must_join or day.is_whole { joined } else { max(joined, excess(before, rate)) }
}

spec fn Demand.is_too_low(self, rate: Int) -> Bool {
  excess(@days, rate) > 0 or @is_below_least(rate)
}

spec fn Demand.is_below_least(self, rate: Int) -> Bool {
  @quiet.whole >= 28
    and @quiet.whole + 1 <= 182
    and rate * (@quiet.whole + 1) < @last_ordered * 1000
}

// Whether every rate that's too low for `other` is too low for this one. Unlike a comparison of two
// calls of `rate`, this can be chained.
pub spec fn Demand.is_at_least(self, other: Demand) -> Bool {
  every rate: Rate { @is_too_low(rate) or not other.is_too_low(rate) }
}

// Whether this is `before` with one more day that had stock, less the days that have left the
// window. A day leaves once 28 days with stock have followed it.
pub spec fn Demand.adds_whole_day_to(self, before: Demand, ordered: Size) -> Bool {
  all = before.days + [Observation { ordered, is_whole: true }]
  start = all.size - @days.size
  0 <= start < all.size
    and @days == all[start..]
    and (start == 0 or @days.count(day => day.is_whole) == 28)
    and @days[1..].count(day => day.is_whole) < 28
    and @quiet.partial == 0
    and if ordered > 0 {
      @quiet.whole == 0 and @last_ordered == ordered
    } else {
      @quiet.whole == before.quiet.whole + 1 and @last_ordered == before.last_ordered
    }
}

// Whether the counts are those of `before` with so many more quiet days of each kind.
spec fn Demand.counts_quiet_days_after(self, before: Demand, whole: Int, partial: Int) -> Bool {
  @quiet.whole == before.quiet.whole + whole
    and @quiet.partial == partial + (if whole == 0 { before.quiet.partial } else { 0 })
    and @last_ordered == before.last_ordered
}
