// The terms that the claims about setbacks are written in. They share nothing with the code.
part of setback

// The last of these lines for this purchase.
pub spec fn latest_line(events: [Event], id: Text) -> Purchase? {
  event = try events.last()
  if event.change.value is :purchase(purchase) and purchase.id == id { return purchase }
  latest_line(events[..events.size - 1], id)
}

// The rule in NOTES.md's words.
pub spec fn is_setback(events: [Event], at: Int) -> Bool {
  0 <= at < events.size and match events[at].change.value {
    :purchase(now) => latest_line(events[..at], now.id) is some(before)
      and not (now.units >= before.units
        and now.due <= before.due
        and now.expires >= before.expires)
    :receipt(receipt) => receipt.units >= 1
      and receipt.purchase is some(id)
      and latest_line(events[..at], id) is some(before)
      and not receipt.expires >= before.expires
    :product(_) | :order(_) | :recall(_) => false
  }
}

spec fn says(event: Event, line: Fingerprint) -> Bool {
  line.date == event.date and match event.change.value {
    :purchase(purchase) => not line.is_receipt
      and (purchase.id, purchase.units, purchase.due, purchase.expires)
        == (line.purchase, line.units, line.arrives, line.expires)
    :receipt(receipt) => line.is_receipt
      and receipt.purchase == line.purchase
      and (receipt.units, event.date, receipt.expires) == (line.units, line.arrives, line.expires)
    :product(_) | :order(_) | :recall(_) => false
  }
}

// Whether `setback` is what the event at this place is known by.
pub spec fn stands_for(setback: Setback, events: [Event], at: Int) -> Bool {
  0 <= at < events.size
    and says(events[at], setback.line)
    and setback.occurrence == events[..at + 1].count(event => says(event, setback.line))
}

// Whether `found` has every setback in these events, and nothing else.
pub spec fn are_setbacks_of(found: Set<Setback>, events: [Event]) -> Bool {
  opaque
  (every at in 0..events.size {
    if is_setback(events, at) {
      any setback in found { stands_for(setback, events, at) }
    }
  })
    and every setback in found {
      any at in 0..events.size { is_setback(events, at) and stands_for(setback, events, at) }
    }
}
