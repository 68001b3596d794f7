// The lemmas that the estimate's claims rest on.
part of demand

proof fn excess_falls(days: [Observation], low: Int, high: Int, must_join: Bool) {
  claim if low <= high {
    most_excess(days, high, must_join) <= most_excess(days, low, must_join)
  }

  if days.size > 0 {
    excess_falls(days[..days.size - 1], low, high, false)
    excess_falls(days[..days.size - 1], low, high, true)
  }
}

proof fn busiest_day_explains_all(days: [Observation], rate: Int, must_join: Bool) {
  require every day in days { day.ordered * 1000 <= rate }

  claim most_excess(days, rate, must_join) <= 0

  if days.size > 0 {
    busiest_day_explains_all(days[..days.size - 1], rate, false)
    busiest_day_explains_all(days[..days.size - 1], rate, true)
  }
}

proof fn excess_covers_whole_days(days: [Observation], rate: Int) {
  claim excess(days, rate) + rate * days.count(day => day.is_whole)
    >= 1000 * days.sum(day => if day.is_whole { day.ordered } else { 0 })

  if days.size > 0 { excess_covers_whole_days(days[..days.size - 1], rate) }
}

proof fn no_choice_has_more(days: [Observation], joins: [Bool], rate: Int, must_join: Bool) {
  require is_choice(days, joins), not must_join or (joins.last() else true)

  claim excess_of(days, joins, rate) <= most_excess(days, rate, must_join)

  if days.last() is some(day) {
    at = days.size - 1
    no_choice_has_more(days[..at], joins[..at], rate, joins[at] and not day.is_whole)
  }
}

spec fn best_choice(days: [Observation], rate: Int, must_join: Bool) -> [Bool] {
  claim is_choice(days, result) and (not must_join or (result.last() else true))
  claim excess_of(days, result, rate) == most_excess(days, rate, must_join)

  day = days.last() else return []
  joins = most_excess(days, rate, true) == most_excess(days, rate, must_join)
  best_choice(days[..days.size - 1], rate, joins and not day.is_whole) + [joins]
}

proof fn some_choice_has_as_much(days: [Observation], rate: Int) {
  claim any choice: Choice {
    is_choice(days, choice.joins) and excess_of(days, choice.joins, rate) == excess(days, rate)
  }

  best = Choice { joins: best_choice(days, rate, false) }
  prove is_choice(days, best.joins) and excess_of(days, best.joins, rate) == excess(days, rate)
}

pub proof fn rate_is_at_least(higher: Demand, lower: Demand) {
  require higher.is_at_least(lower)

  claim if lower.rate() returns low {
    if higher.rate() returns high { high >= low }
  }
}
