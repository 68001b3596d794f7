// Finds the lines that make a purchase worse than its line before.
import time { Date }
import ./event { Event, Purchase }

// A setback is known by what its line says, and not by its place in the file or among the others,
// since old lines may be removed and new ones backdated. A purchase can be canceled twice in a day,
// so `occurrence` numbers the lines that say the same, from 1.
pub data Setback { line: Line, occurrence: Size }

pub data Line { date: Date, id: Text, units: u32, due: Date, expires: Date }

fn is_worse(now: Purchase, before: Purchase) -> Bool {
  now.units < before.units or now.due > before.due or now.expires < before.expires
}

// Takes one product's events that count so far, in the order that they count.
pub fn find_all(events: [Event]) -> Set<Setback> {
  var found = Set<Setback>(), latest = Map<Text, Purchase>(), occurrences = Map<Line, Size>()
  for event in events {
    :purchase(purchase) = event.change.value else continue
    Purchase { id, units, due, expires, .. } = purchase
    line = Line { date: event.date, id, units, due, expires }
    edit occurrence = occurrences.get_or_insert(line, 0)
    occurrence += 1
    if latest.get(id) is some(before) and is_worse(purchase, before) {
      found.add(Setback { line, occurrence })
    }

    latest[id] = purchase
  }

  found
}
