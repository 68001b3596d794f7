// Finds the purchase lines and receipts that are worse than their purchase's line before.
import time { Date }
import ./event { Event, Purchase, Receipt }

// A setback is known by what its line says, and not by its place in the file or among the others,
// since old lines may be removed and new ones backdated. A purchase can be canceled twice in a day,
// so `occurrence` numbers the lines that say the same, from 1.
pub data Setback { line: Line, occurrence: Size }

// `id` is the purchase's. A receipt's `due` is the day that it came.
pub data Line {
  date: Date,
  id: Text,
  units: u32,
  due: Date,
  expires: Date,
  is_receipt: Bool = false,
}

// Returns none if the event isn't about a purchase.
fn line_of(event: Event) -> Line? {
  claim every line: Line { (result == line) == says(event, line) }

  date = event.date
  match event.change.value {
    :purchase(Purchase { id, units, due, expires, .. }) => Line { date, id, units, due, expires }
    :receipt(Receipt { purchase, units, expires, .. }) => Line {
      date,
      id: try purchase,
      units,
      due: date,
      expires,
      is_receipt: true,
    }
    :product(_) | :order(_) | :recall(_) => none
  }
}

fn is_worse(now: Line, before: Purchase) -> Bool {
  if now.is_receipt { return now.units > 0 and now.expires < before.expires }
  now.units < before.units or now.due > before.due or now.expires < before.expires
}

// The last of these lines for this purchase.
pub spec fn latest_line(events: [Event], id: Text) -> Purchase? {
  event = try events.last()
  if event.change.value is :purchase(purchase) and purchase.id == id { return purchase }
  latest_line(events[..events.size - 1], id)
}

// The rule in README.md's words, which the claims use so that they share nothing with the code.
pub spec fn is_setback(events: [Event], at: Int) -> Bool {
  0 <= at < events.size and match events[at].change.value {
    :purchase(now) => latest_line(events[..at], now.id) is some(before)
      and not (now.units >= before.units
        and now.due <= before.due
        and now.expires >= before.expires)
    :receipt(receipt) => receipt.units >= 1
      and receipt.purchase is some(id)
      and latest_line(events[..at], id) is some(before)
      and not receipt.expires >= before.expires
    :product(_) | :order(_) | :recall(_) => false
  }
}

spec fn says(event: Event, line: Line) -> Bool {
  if line.is_receipt {
    return event.change.value is :receipt(receipt)
      and receipt.purchase == line.id
      and (event.date, receipt.units, event.date, receipt.expires)
        == (line.date, line.units, line.due, line.expires)
  }

  event.change.value is :purchase(purchase)
    and (event.date, purchase.id, purchase.units, purchase.due, purchase.expires)
      == (line.date, line.id, line.units, line.due, line.expires)
}

// Whether `setback` is what the event at this place is known by.
pub spec fn stands_for(setback: Setback, events: [Event], at: Int) -> Bool {
  0 <= at < events.size
    and says(events[at], setback.line)
    and setback.occurrence == events[..at + 1].count(event => says(event, setback.line))
}

// Whether `found` has every setback in these events, and nothing else.
pub spec fn are_setbacks_of(found: Set<Setback>, events: [Event]) -> Bool {
  opaque
  (every at in 0..events.size {
    if is_setback(events, at) {
      any setback in found { stands_for(setback, events, at) }
    }
  })
    and every setback in found {
      any at in 0..events.size { is_setback(events, at) and stands_for(setback, events, at) }
    }
}

// Takes one product's events that count so far, in the order that they count.
pub fn find_all(events: [Event]) -> Set<Setback> {
  claim are_setbacks_of(result, events)

  // No two setbacks are taken for one.
  claim result.size == range_list(0, events.size).count(at => is_setback(events, at))

  var found = Set<Setback>(), latest = Map<Text, Purchase>(), occurrences = Map<Line, Size>()
  for done, event in events {
    invariant every id: Text { latest.get(id) == latest_line(events[..done], id) }
    invariant every line: Line {
      (occurrences.get(line) else 0) == events[..done].count(each => says(each, line))
    }

    invariant every setback in found {
      setback.occurrence <= (occurrences.get(setback.line) else 0)
    }

    invariant every at in 0..done {
      if is_setback(events, at) {
        any setback in found { stands_for(setback, events, at) }
      }
    }

    invariant every setback in found {
      any at in 0..done { is_setback(events, at) and stands_for(setback, events, at) }
    }

    invariant found.size == range_list(0, done).count(at => is_setback(events, at))

    line = line_of(event) else continue
    edit occurrence = occurrences.get_or_insert(line, 0)
    occurrence += 1
    if latest.get(line.id) is some(before) and is_worse(line, before) {
      found.add(Setback { line, occurrence })
    }

    if event.change.value is :purchase(purchase) { latest[purchase.id] = purchase }
  }

  found
}

// A buyer acknowledged when the first `seen` events counted. There's now a setback that they didn't
// record just if one of the later events is a setback, even one that repeats an earlier line.
pub proof fn later_setbacks_are_new(
  recorded: Set<Setback>,
  found: Set<Setback>,
  events: [Event],
  seen: Size,
) {
  require seen <= events.size
  require are_setbacks_of(recorded, events[..seen]), are_setbacks_of(found, events)

  claim (any setback in found { not recorded.has(setback) })
    == any at in seen..events.size { is_setback(events, at) }

  prove every at in 0..seen { is_setback(events[..seen], at) == is_setback(events, at) }
  prove every setback in recorded {
    setback.occurrence <= events[..seen].count(event => says(event, setback.line))
  }

  prove every at in seen..events.size {
    every setback in found {
      if stands_for(setback, events, at) { not recorded.has(setback) }
    }
  }

  prove every at in 0..seen {
    every setback in found {
      if is_setback(events, at) and stands_for(setback, events, at) { recorded.has(setback) }
    }
  }
}
