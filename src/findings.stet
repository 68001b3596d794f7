// Finds each kind of problem in a product's projection and its held lots.
part proofs/findings_terms

import time { Date }
import ./demand { Rate }
import ./history { Position }
import ./holds { Held, Hold }
import ./problem { Late, Loss, Problem, Recalled, Shortage, Withheld }
import ./projection { DayState, Forecast }
import ./stock { Balance, Day, Lot }

pub fn shortages(
  days: [DayState],
  forecasts: [Forecast],
  today: Day,
  position: Position,
  withheld: Frozen<Map<Withheld, Size>>,
) -> List<Problem> {
  proved require forecasts.size == days.size
  proved require every at, day in days {
    day.is_short or forecasts[at].sold == forecasts[at].wanted
  }

  claim every problem in result {
    problem is :shortage(shortage)
      and is_whole_gap(shortage, days, today)
      and shortage.rate == position.rate
      and identical(shortage.setbacks, position.setbacks)
      and identical(shortage.withheld, withheld)
  }

  claim every at, day in days {
    result.count(problem => is_short_on(problem, today + at)) == if day.is_short { 1 } else { 0 }
  }

  claim result.sum(problem => units_short(problem)) == forecasts.sum(day => day.wanted - day.sold)

  var found = List<Problem>(), start = 0
  runs = days.chunks_by(day => day.is_short)
  for number, run in runs {
    invariant 0 <= start <= days.size
    invariant start == 0 or start == days.size or days[start - 1].is_short != days[start].is_short
    invariant identical(runs[number..], days[start..].chunks_by(day => day.is_short))
    invariant every at, day in days {
      found.count(problem => is_short_on(problem, today + at))
        == if at < start and day.is_short { 1 } else { 0 }
    }

    invariant found.sum(problem => units_short(problem))
      == forecasts[..start].sum(day => day.wanted - day.sold)

    prove identical(run, days[start..start + run.size])
    prove every day in run { day.is_short == run[0].is_short }
    end = start + run.size
    if run[0].is_short {
      found.push(:shortage(Shortage {
        from: Date.from_day_number(today + start),
        until: if end < days.size { Date.from_day_number(today + end - 1) } else { none },
        units: forecasts[start..end].sum(day => day.wanted - day.sold),
        rate: position.rate,
        setbacks: position.setbacks,
        withheld,
      }))
    }

    start = end
  }

  found
}

pub fn count_withheld(held_lots: [Held]) -> Map<Withheld, Size> {
  claim is_tally_of(result, held_lots)

  var counts = Map<Withheld, Size>()
  for at, held in held_lots {
    invariant is_tally_of(counts, held_lots[..at])

    if as_withheld(held) is some(withheld) { counts.get_or_insert(withheld, 0) += 1 }
  }

  counts
}

fn as_withheld(held: Held) -> Withheld? {
  claim (result is none) == (held.reason == :short_dated)
  claim every withheld: Withheld { (result == withheld) == is_known_by(held, withheld) }

  day = Date.from_day_number(held.lot.arrives)
  match held.reason {
    :short_dated => none
    :late => :late_delivery(held.lot.purchase else panic("only a delivery can be late"), day)
    :recalled => {
      batch = held.lot.batch else panic("a recalled lot has a batch")
      if held.lot.purchase is some(id) {
        :recalled_delivery(id, batch)
      } else {
        :recalled_receipt(batch, day)
      }
    }
  }
}

// A batch that came in several receipts is one problem.
pub fn lot_problems(balances: [Balance], held_lots: [Held], rate: Rate) -> List<Problem> {
  claim every problem in result { problem is not :shortage(_) }
  claim every problem in result {
    if problem is :waste(loss) { loss.rate == rate }
  }

  claim result.sum(problem => units_short(problem)) == 0
  claim every held in held_lots {
    any problem in result { reports_held(problem, held) }
  }

  claim every b in balances {
    b.expired == 0 or any problem in result { reports_expiry(problem, b) }
  }

  claim every problem in result { is_accurate(problem, balances, held_lots) }
  claim result.sum(problem => wasted_units(problem))
    == balances.sum(b => b.expired) + short_dated_units(held_lots)

  late_deliveries(held_lots) + recalls(held_lots) + waste(balances, held_lots, rate)
}

fn late_deliveries(held_lots: [Held]) -> List<Problem> {
  claim every problem in result {
    problem is :late(_) and any held in held_lots { reports_held(problem, held) }
  }

  claim every held in held_lots {
    held.reason != :late or any problem in result { reports_held(problem, held) }
  }

  held_lots.filter(held => held.reason == :late).map(held => Problem.late(Late {
    purchase: held.lot.purchase else panic("only a delivery can be late"),
    due: Date.from_day_number(held.lot.arrives),
  }))
}

fn recalls(held_lots: [Held]) -> List<Problem> {
  claim every problem in result {
    problem is :recalled(loss)
      and loss.units == recalled_units(held_lots, loss.lot, loss.delivery_batch)
  }

  claim every held in held_lots {
    held.reason != :recalled or any problem in result { reports_held(problem, held) }
  }

  var recalled = Map<(Text, Text?), Size>()
  for at, held in held_lots {
    invariant every key: (Text, Text?) {
      (recalled.get(key) else 0) == recalled_units(held_lots[..at], key.0, key.1)
    }

    invariant every each in held_lots[..at] {
      each.reason != :recalled or any key, _ in recalled { is_recalled_as(each, key.0, key.1) }
    }

    if held.reason != :recalled { continue }
    delivery_batch = if held.lot.purchase is none { none } else { held.lot.batch }
    recalled.get_or_insert((lot_name(held.lot), delivery_batch), 0) += held.lot.units
  }

  recalled.map(((lot, delivery_batch), units) => {
    Problem.recalled(Recalled { lot, units, delivery_batch })
  })
}

// Waste stays the same problem when it's no longer a forecast and the batch is short-dated.
fn waste(balances: [Balance], held_lots: [Held], rate: Rate) -> List<Problem> {
  claim every problem in result {
    problem is :waste(loss) and loss.rate == rate and is_accurate(problem, balances, held_lots)
  }

  claim every held in held_lots {
    held.reason != :short_dated or any problem in result { reports_held(problem, held) }
  }

  claim every b in balances {
    b.expired == 0 or any problem in result { reports_expiry(problem, b) }
  }

  claim result.sum(problem => wasted_units(problem))
    == balances.sum(b => b.expired) + short_dated_units(held_lots)

  var wasted = Map<Text, Size>()
  for at, held in held_lots {
    invariant every name: Text {
      (wasted.get(name) else 0) == held_units(held_lots[..at], :short_dated, name)
    }

    invariant wasted.values().sum() == short_dated_units(held_lots[..at])
    invariant every each in held_lots[..at] {
      each.reason != :short_dated or any name, _ in wasted { name == name_of(each.lot) }
    }

    if held.reason == :short_dated {
      wasted.get_or_insert(lot_name(held.lot), 0) += held.lot.units
    }
  }

  for at, balance in balances {
    invariant every each in held_lots {
      each.reason != :short_dated or any name, _ in wasted { name == name_of(each.lot) }
    }

    invariant every b in balances[..at] {
      b.expired == 0 or any name, _ in wasted { name == name_of(b.lot) }
    }

    invariant wasted.values().sum()
      == balances[..at].sum(b => b.expired) + short_dated_units(held_lots)
    invariant every name: Text {
      (wasted.get(name) else 0)
        == expired_units(balances[..at], name) + held_units(held_lots, :short_dated, name)
    }

    if balance.expired > 0 {
      wasted.get_or_insert(lot_name(balance.lot), 0) += balance.expired
    }
  }

  found = wasted.map((lot, units) => Problem.waste(Loss { lot, units, rate }))
  prove found.sum(problem => wasted_units(problem)) == wasted.values().sum()
  prove every lot, units in wasted { found.has(:waste(Loss { lot, units, rate })) }
  found
}

pub fn lot_name(lot: Lot) -> Text {
  claim result == name_of(lot)

  if lot.purchase is some(id) { return "delivery {id}" }
  "batch {lot.batch else panic("a receipt names its batch")}"
}
