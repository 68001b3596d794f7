// Finds the purchase lines and receipts that are worse than their purchase's line before.
part proofs/setback_terms, proofs/setback

import json { Json }
import time { Date }
import ./event { Event, Purchase, Receipt }

// A setback is known by what its line says, and not by its place in the file or among the others,
// since old lines may be removed and new ones backdated. A purchase can be canceled twice in a day,
// so `occurrence` numbers the lines that say the same, from 1.
pub data Setback { line: Fingerprint, occurrence: Size }

// What a purchase line or a receipt says about a purchase. It's only ever tested for equality.
pub type Fingerprint {
  date: Date,
  purchase: Text,
  units: u32,
  // The day that the units are due, or on which they came.
  arrives: Date,
  expires: Date,
  is_receipt: Bool = false,
}

// These are their names in acknowledged.json.
pub Fingerprint is Json {
  purchase as "id"
  arrives as "due"
}

// Returns none if the event isn't about a purchase.
fn fingerprint_of(event: Event) -> Fingerprint? {
  claim every line: Fingerprint { (result == line) == says(event, line) }

  date = event.date
  match event.change.value {
    :purchase(Purchase { id, units, due, expires, .. }) => Fingerprint {
      date,
      purchase: id,
      units,
      arrives: due,
      expires,
    }
    :receipt(Receipt { purchase, units, expires, .. }) => Fingerprint {
      date,
      purchase: try purchase,
      units,
      arrives: date,
      expires,
      is_receipt: true,
    }
    :product(_) | :order(_) | :recall(_) => none
  }
}

// `promised` has each purchase's line before this event, by id.
fn is_worse(event: Event, promised: Map<Text, Purchase>) -> Bool {
  match event.change.value {
    :purchase(now) => promised.get(now.id) is some(before)
      and (now.units < before.units or now.due > before.due or now.expires < before.expires)
    :receipt(receipt) => receipt.units > 0
      and receipt.purchase is some(id)
      and promised.get(id) is some(before)
      and receipt.expires < before.expires
    :product(_) | :order(_) | :recall(_) => false
  }
}

// Takes one product's events that count so far, in the order that they count.
pub fn find_all(events: [Event]) -> Set<Setback> {
  claim are_setbacks_of(result, events)

  // No two setbacks are taken for one.
  claim result.size == range_list(0, events.size).count(at => is_setback(events, at))

  var found = Set<Setback>(), latest = Map<Text, Purchase>(), occurrences = Map<Fingerprint, Size>()
  for done, event in events {
    invariant every id: Text { latest.get(id) == latest_line(events[..done], id) }
    invariant every line: Fingerprint {
      (occurrences.get(line) else 0) == events[..done].count(each => says(each, line))
    }

    invariant every setback in found {
      setback.occurrence <= (occurrences.get(setback.line) else 0)
    }

    invariant every at in 0..done {
      if is_setback(events, at) {
        any setback in found { stands_for(setback, events, at) }
      }
    }

    invariant every setback in found {
      any at in 0..done { is_setback(events, at) and stands_for(setback, events, at) }
    }

    invariant found.size == range_list(0, done).count(at => is_setback(events, at))

    line = fingerprint_of(event) else continue
    edit occurrence = occurrences.get_or_insert(line, 0)
    occurrence += 1
    if is_worse(event, latest) { found.add(Setback { line, occurrence }) }

    if event.change.value is :purchase(purchase) { latest[purchase.id] = purchase }
  }

  found
}
