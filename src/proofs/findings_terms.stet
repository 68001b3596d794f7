// The terms that the claims about problems are written in. They share nothing with the code.
part of findings

pub spec fn is_short_on(problem: Problem, day: Int) -> Bool {
  problem is :shortage(shortage)
    and shortage.from.day_number() <= day
    and (shortage.until is none or shortage.until is some(last) and day <= last.day_number())
}

// Whether the shortage reaches a good day, or the edge of what can be seen, on both sides.
pub spec fn is_whole_gap(shortage: Shortage, days: [DayState], today: Day) -> Bool {
  first = shortage.from.day_number() - today
  if not 0 <= first < days.size or first > 0 and days[first - 1].is_short { return false }
  last = shortage.until else return true
  next = last.day_number() + 1 - today
  first < next < days.size and not days[next].is_short
}

pub spec fn units_short(problem: Problem) -> Int {
  if problem is :shortage(shortage) { shortage.units } else { 0 }
}

spec fn name_of(lot: Lot) -> [u8] {
  if lot.purchase is some(id) { "delivery " + id } else { "batch " + (lot.batch else "") }
}

spec fn held_units(held_lots: [Held], reason: Hold, name: [u8]) -> Int {
  held_lots.sum(held => {
    if held.reason == reason and name_of(held.lot) == name { held.lot.units } else { 0 }
  })
}

// A recalled lot goes by its name, and a delivery by its batch as well.
spec fn is_recalled_as(held: Held, name: [u8], delivery_batch: Text?) -> Bool {
  held.reason == :recalled
    and name_of(held.lot) == name
    and if held.lot.purchase is none {
      delivery_batch is none
    } else {
      delivery_batch == held.lot.batch
    }
}

spec fn recalled_units(held_lots: [Held], name: [u8], delivery_batch: Text?) -> Int {
  held_lots.sum(held => if is_recalled_as(held, name, delivery_batch) { held.lot.units } else { 0 })
}

spec fn expired_units(balances: [Balance], name: [u8]) -> Int {
  balances.sum(b => if name_of(b.lot) == name { b.expired } else { 0 })
}

pub spec fn short_dated_units(held_lots: [Held]) -> Int {
  held_lots.sum(held => if held.reason == :short_dated { held.lot.units } else { 0 })
}

pub spec fn wasted_units(problem: Problem) -> Int {
  if problem is :waste(loss) { loss.units } else { 0 }
}

pub spec fn reports_held(problem: Problem, held: Held) -> Bool {
  match held.reason {
    :recalled => problem is :recalled(loss) and is_recalled_as(held, loss.lot, loss.delivery_batch)
    :short_dated => problem is :waste(loss) and loss.lot == name_of(held.lot)
    :late => problem is :late(late)
      and held.lot.purchase == late.purchase
      and late.due.day_number() == held.lot.arrives
  }
}

pub spec fn reports_expiry(problem: Problem, balance: Balance) -> Bool {
  problem is :waste(loss) and loss.lot == name_of(balance.lot)
}

// Whether a problem about a lot has all of that lot's lost units, or is a delivery that's late.
pub spec fn is_accurate(problem: Problem, balances: [Balance], held_lots: [Held]) -> Bool {
  match problem {
    :shortage(_) => true
    :waste(loss) => loss.units
      == expired_units(balances, loss.lot) + held_units(held_lots, :short_dated, loss.lot)
    :recalled(loss) => loss.units == recalled_units(held_lots, loss.lot, loss.delivery_batch)
    :late(_) => any held in held_lots { reports_held(problem, held) }
  }
}

spec fn is_known_by(held: Held, withheld: Withheld) -> Bool {
  lot = held.lot
  match withheld {
    :recalled_receipt(batch, received) => held.reason == :recalled
      and lot.purchase is none
      and lot.batch == batch
      and lot.arrives == received.day_number()
    :recalled_delivery(id, batch) =>
      held.reason == :recalled and lot.purchase == id and lot.batch == batch
    :late_delivery(id, due) =>
      held.reason == :late and lot.purchase == id and lot.arrives == due.day_number()
  }
}

pub spec fn is_tally_of(counts: Map<Withheld, Size>, held_lots: [Held]) -> Bool {
  every withheld: Withheld {
    (counts.get(withheld) else 0) == held_lots.count(held => is_known_by(held, withheld))
  }
}
