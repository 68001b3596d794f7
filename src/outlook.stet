// What lies ahead for one product: each day's state, each lot's fate, and the problems in those.
part proofs/outlook_terms

import time { Date }
import ./demand { Rate }
import ./history { Position }
import ./problem { Late, Loss, Problem, Recalled, Shortage, Withheld }
import ./projection { Forecast, Horizon, Market, write_off_day }
import ./stock { Balance, Day, Lot, Policy, is_available, is_over }

pub data DayState { has_stock: Bool, is_short: Bool, has_waste: Bool, has_delivery: Bool = false }

// Why a lot is left out of the projection. A late delivery is, since nobody knows when it'll come.
pub type Hold = recalled | short_dated | late

pub data Held { lot: Lot, reason: Hold }

pub data Outlook {
  // The units in the warehouse that can be sold today.
  available: Size,
  days: List<DayState>,
  // Each projected lot as it stands at the horizon. The problems also have its later waste.
  balances: List<Balance>,
  held: List<Held>,
  problems: List<Problem>,
}

fn hold(lot: Lot, policy: Policy, today: Day) -> Hold? {
  if policy.is_recalled(lot) { return :recalled }
  if lot.purchase is not none {
    return if lot.arrives < today { :late } else { none }
  }

  if policy.last_sale_day(lot) < today { :short_dated } else { none }
}

// Returns the lots to project, and those that are held back.
pub fn set_aside(all: [Lot], policy: Policy, today: Day) -> (List<Lot>, List<Held>) {
  claim result.0.sum(lot => lot.units) + result.1.sum(held => held.lot.units)
    == all.sum(lot => lot.units)
  claim every lot in result.0 { all.has(lot) }
  claim result.0 == all.filter(lot => not is_unusable(lot, policy, today))
  claim result.1.map(held => held.lot) == all.filter(lot => is_unusable(lot, policy, today))
  claim every held in result.1 { is_true_of(held.reason, held.lot, policy, today) }

  var lots = List<Lot>(), held = List<Held>()
  for lot in all {
    if hold(lot, policy, today) is some(reason) {
      held.push(Held { lot, reason })
    } else {
      lots.push(lot)
    }
  }

  (lots, held)
}

fn day_state(day: Forecast, rate: Rate) -> DayState {
  DayState {
    has_stock: day.available > 0,
    is_short: day.is_short(rate),
    has_waste: day.expired > 0,
  }
}

pub fn market_for(position: Position, today: Day) -> Market {
  claim identical(result, market_of(position, today))

  Market {
    policy: position.policy,
    today,
    rate: position.rate,
    ordered_today: position.ordered_today,
  }
}

pub fn assess(position: Position, today: Day, horizon: Horizon) -> Outlook {
  // Recalled and short-dated units are neither counted today nor used to cover a day.
  claim result.available == position.on_hand.sum(lot => {
    if is_available(position.policy, lot, today) { lot.units } else { 0 }
  })

  claim result.days.size == horizon
  claim every at, day in result.days {
    if (position.on_hand + position.expected).all(
      lot => not is_available(position.policy, lot, today + at)
    ) {
      not day.has_stock and (day.is_short or position.rate == 0)
    }
  }

  // Every unit on hand or on order is either held back or has one of the three fates.
  claim result.held.sum(held => held.lot.units)
      + result.balances.sum(b => b.sold + b.expired + b.left)
    == (position.on_hand + position.expected).sum(lot => lot.units)

  // Just the recalled, short-dated and late lots are held back, each for its true reason, and every
  // other lot is projected.
  spec all = position.on_hand + position.expected
  claim result.held.map(held => held.lot)
    == all.filter(lot => is_unusable(lot, position.policy, today))
  claim every held in result.held { is_true_of(held.reason, held.lot, position.policy, today) }
  claim is_permutation(
    result.balances.map(b => b.lot),
    all.filter(lot => not is_unusable(lot, position.policy, today)),
  )

  // Stock that could be sold today is never held back.
  claim every held in result.held {
    held.lot.purchase is not none or not is_available(position.policy, held.lot, today)
  }

  // The short days are those of the model that a suggestion's claims use.
  claim every at, day in result.days {
    day.is_short == market_of(position, today).is_short(projected_lots(position, today), at)
  }

  // A day is in one shortage if it's short, and otherwise in none.
  claim every at, day in result.days {
    result.problems.count(problem => is_short_on(problem, today + at))
      == if day.is_short { 1 } else { 0 }
  }

  // A gap isn't split in two, and has an end only if that's in sight.
  claim every problem in result.problems {
    if problem is :shortage(shortage) {
      is_whole_gap(shortage, result.days, today) and shortage.rate == position.rate
    }
  }

  // There's no false alarm: a day is short only if every lot that it could have used sells out.
  claim every at, day in result.days {
    every b in result.balances {
      if day.is_short and is_available(position.policy, b.lot, today + at) { b.sold == b.lot.units }
    }
  }

  // Every unit that's wanted is either sold or in a shortage.
  claim result.balances.sum(b => b.sold) + result.problems.sum(problem => units_short(problem))
    == position.rate * horizon / 1000 - min(position.ordered_today, position.rate / 1000)

  // Every lot that expires or is held back is in a problem, which has the right figures. No unit is
  // waste twice. The lots are followed to their end for this, whatever the horizon.
  spec final = fates_of(position, today)
  claim every held in result.held {
    any problem in result.problems { reports_held(problem, held) }
  }

  claim every b in final {
    b.expired == 0 or any problem in result.problems { reports_expiry(problem, b) }
  }

  claim every problem in result.problems { is_accurate(problem, final, result.held) }
  claim result.problems.sum(problem => wasted_units(problem))
    == final.sum(b => b.expired) + short_dated_units(result.held)

  // Those are the page's lots, and one that's written off within the horizon has the same figures.
  claim final.size == result.balances.size and every at, b in result.balances {
    b.lot == final[at].lot
      and (b == final[at] or not is_over(position.policy, b.lot, today + horizon - 1))
  }

  claim every b in result.balances {
    b.expired == 0 or any problem in result.problems { reports_expiry(problem, b) }
  }

  // A day is marked with waste just when a lot's unsold units are written off at its end.
  claim every at, day in result.days {
    day.has_waste == any b in result.balances {
      b.expired > 0 and write_off_day(position.policy, b.lot, today) == today + at
    }
  }

  // All waste records the demand, even if it's already short-dated.
  claim every problem in result.problems {
    if problem is :waste(loss) { loss.rate == position.rate }
  }

  // No shortage leaves out a setback, whether or not that changed it.
  claim every problem in result.problems {
    if problem is :shortage(shortage) { identical(shortage.setbacks, position.setbacks) }
  }

  // Every shortage records each recalled lot and late delivery, and nothing else.
  claim every problem in result.problems {
    if problem is :shortage(shortage) { is_tally_of(shortage.withheld.value, result.held) }
  }

  policy = position.policy
  (lots, held) = set_aside(position.on_hand + position.expected, policy, today)
  market = market_for(position, today)
  projected = projection.project(lots, market, horizon)
  spec in_order = projection.in_expiry_order(lots)
  proof projection.projection_is_predicted(market, lots, in_order, projected.days)
  days = List.filled_by(horizon, at => DayState {
    ..day_state(projected.days[at], position.rate),
    has_delivery: lots.any(lot => lot.purchase is not none and lot.arrives == today + at),
  })

  withheld = Frozen.of(count_withheld(held))
  fates = projection.final_balances(lots, market)
  proof projection.horizon_agrees_with_end(projected.balances, fates, in_order, market, horizon)
  of_lots = lot_problems(fates, held, position.rate)
  prove every at in 0..horizon {
    of_lots.count(problem => is_short_on(problem, today + at)) == 0
  }

  Outlook {
    available: position.on_hand.sum(lot => if policy.allows(lot, today) { lot.units } else { 0 }),
    problems: shortages(days, projected.days, today, position, withheld) + of_lots,
    days,
    balances: projected.balances,
    held,
  }
}

fn count_withheld(held_lots: [Held]) -> Map<Withheld, Size> {
  claim is_tally_of(result, held_lots)

  var counts = Map<Withheld, Size>()
  for at, held in held_lots {
    invariant is_tally_of(counts, held_lots[..at])

    if held.as_withheld() is some(withheld) { counts.get_or_insert(withheld, 0) += 1 }
  }

  counts
}

fn Held.as_withheld(self) -> Withheld? {
  claim (result is none) == (@reason == :short_dated)
  claim every withheld: Withheld { (result == withheld) == is_known_by(self, withheld) }

  day = Date.from_day_number(@lot.arrives)
  match @reason {
    :short_dated => none
    :late => :late_delivery(@lot.purchase else panic("only a delivery can be late"), day)
    :recalled => {
      batch = @lot.batch else panic("a recalled lot has a batch")
      if @lot.purchase is some(id) {
        :recalled_delivery(id, batch)
      } else {
        :recalled_receipt(batch, day)
      }
    }
  }
}

fn shortages(
  days: [DayState],
  forecasts: [Forecast],
  today: Day,
  position: Position,
  withheld: Frozen<Map<Withheld, Size>>,
) -> List<Problem> {
  proved require forecasts.size == days.size
  proved require every at, day in days {
    day.is_short or forecasts[at].sold == forecasts[at].wanted
  }

  claim every problem in result {
    problem is :shortage(shortage)
      and is_whole_gap(shortage, days, today)
      and shortage.rate == position.rate
      and identical(shortage.setbacks, position.setbacks)
      and identical(shortage.withheld, withheld)
  }

  claim every at, day in days {
    result.count(problem => is_short_on(problem, today + at)) == if day.is_short { 1 } else { 0 }
  }

  claim result.sum(problem => units_short(problem)) == forecasts.sum(day => day.wanted - day.sold)

  var found = List<Problem>(), start = 0
  runs = days.chunks_by(day => day.is_short)
  for number, run in runs {
    invariant 0 <= start <= days.size
    invariant start == 0 or start == days.size or days[start - 1].is_short != days[start].is_short
    invariant identical(runs[number..], days[start..].chunks_by(day => day.is_short))
    invariant every at, day in days {
      found.count(problem => is_short_on(problem, today + at))
        == if at < start and day.is_short { 1 } else { 0 }
    }

    invariant found.sum(problem => units_short(problem))
      == forecasts[..start].sum(day => day.wanted - day.sold)

    prove identical(run, days[start..start + run.size])
    prove every day in run { day.is_short == run[0].is_short }
    end = start + run.size
    if run[0].is_short {
      found.push(:shortage(Shortage {
        from: Date.from_day_number(today + start),
        until: if end < days.size { Date.from_day_number(today + end - 1) } else { none },
        units: forecasts[start..end].sum(day => day.wanted - day.sold),
        rate: position.rate,
        setbacks: position.setbacks,
        withheld,
      }))
    }

    start = end
  }

  found
}

// A batch that came in several receipts is one problem. Waste stays the same problem when it's no
// longer a forecast and the batch is short-dated.
fn lot_problems(balances: [Balance], held_lots: [Held], rate: Rate) -> List<Problem> {
  claim every problem in result { problem is not :shortage(_) }
  claim every problem in result {
    if problem is :waste(loss) { loss.rate == rate }
  }

  claim result.sum(problem => units_short(problem)) == 0
  claim every held in held_lots {
    any problem in result { reports_held(problem, held) }
  }

  claim every b in balances {
    b.expired == 0 or any problem in result { reports_expiry(problem, b) }
  }

  claim every problem in result { is_accurate(problem, balances, held_lots) }
  claim result.sum(problem => wasted_units(problem))
    == balances.sum(b => b.expired) + short_dated_units(held_lots)

  var late = List<Problem>(), recalled = Map<(Text, Text?), Size>(), wasted = Map<Text, Size>()
  for at, held in held_lots {
    invariant every key: (Text, Text?) {
      (recalled.get(key) else 0) == recalled_units(held_lots[..at], key.0, key.1)
    }

    invariant every name: Text {
      (wasted.get(name) else 0) == held_units(held_lots[..at], :short_dated, name)
    }

    invariant wasted.values().sum() == short_dated_units(held_lots[..at])
    invariant every problem in late {
      problem is :late(_) and is_accurate(problem, balances, held_lots)
    }

    invariant every each in held_lots[..at] {
      match each.reason {
        :recalled => any key, _ in recalled { is_recalled_as(each, key.0, key.1) }
        :short_dated => any name, _ in wasted { name == name_of(each.lot) }
        :late => any problem in late { reports_held(problem, each) }
      }
    }

    match held.reason {
      :recalled => {
        delivery_batch = if held.lot.purchase is none { none } else { held.lot.batch }
        recalled.get_or_insert((lot_name(held.lot), delivery_batch), 0) += held.lot.units
      }
      :short_dated => wasted.get_or_insert(lot_name(held.lot), 0) += held.lot.units
      :late => late.push(:late(Late {
        purchase: held.lot.purchase else panic("only a delivery can be late"),
        due: Date.from_day_number(held.lot.arrives),
      }))
    }
  }

  for at, balance in balances {
    invariant every each in held_lots {
      each.reason != :short_dated or any name, _ in wasted { name == name_of(each.lot) }
    }

    invariant every b in balances[..at] {
      b.expired == 0 or any name, _ in wasted { name == name_of(b.lot) }
    }

    invariant wasted.values().sum()
      == balances[..at].sum(b => b.expired) + short_dated_units(held_lots)
    invariant every name: Text {
      (wasted.get(name) else 0)
        == expired_units(balances[..at], name) + held_units(held_lots, :short_dated, name)
    }

    if balance.expired > 0 {
      wasted.get_or_insert(lot_name(balance.lot), 0) += balance.expired
    }
  }

  recalls = recalled.map(((lot, delivery_batch), units) => {
    Problem.recalled(Recalled { lot, units, delivery_batch })
  })

  waste = wasted.map((lot, units) => Problem.waste(Loss { lot, units, rate }))
  prove late.sum(problem => wasted_units(problem)) == 0
  prove recalls.sum(problem => wasted_units(problem)) == 0
  prove waste.sum(problem => wasted_units(problem)) == wasted.values().sum()
  prove every key, units in recalled {
    recalls.has(:recalled(Recalled { lot: key.0, units, delivery_batch: key.1 }))
  }

  prove every lot, units in wasted { waste.has(:waste(Loss { lot, units, rate })) }
  late + recalls + waste
}

pub fn lot_name(lot: Lot) -> Text {
  claim result == name_of(lot)

  if lot.purchase is some(id) { return "delivery {id}" }
  "batch {lot.batch else panic("a receipt names its batch")}"
}

// Returns how many days from today the first gap is.
pub fn Outlook.first_shortage(self) -> Size? { @days.find_where(day => day.is_short) }

pub fn Outlook.unmet(self) -> Size {
  @problems.sum(problem => if problem is :shortage(shortage) { shortage.units } else { 0 })
}

pub fn Outlook.waste(self) -> Size {
  claim result == @problems.sum(problem => wasted_units(problem))

  @problems.sum(problem => if problem is :waste(loss) { loss.units } else { 0 })
}

pub proof fn waste_ignores_horizon(position: Position, today: Day, one: Horizon, other: Horizon) {
  claim if assess(position, today, one) returns first {
    if assess(position, today, other) returns second {
      first.problems.sum(problem => wasted_units(problem))
        == second.problems.sum(problem => wasted_units(problem))
    }
  }
}
