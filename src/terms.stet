// The terms on which a product is bought.
import ./event { CoverDays, Event, LeadDays, LifeDays, PackUnits, Product, SafetyDays }
import ./stock { Day, Lot }

pub data Terms {
  lead_days: LeadDays,
  life_days: LifeDays,
  pack_units: PackUnits,
  cover_days: CoverDays,
  safety_days: SafetyDays,
}

// The id of a purchase that's only suggested or tried. The feed's ids are in upper case, so it's
// none of theirs.
pub const new_purchase = "(new)"

const default_pack_units = 1
const default_cover_days = 30
const default_safety_days = 0

// The rule in README.md's words, which the claims use so that they share nothing with the code.
pub spec fn are_terms_of(terms: Terms?, first: Product, events: [Event]) -> Bool {
  found = terms
    else return last_given(:lead, first, events) is none or last_given(:life, first, events) is none

  last_given(:lead, first, events) == found.lead_days
    and last_given(:life, first, events) == found.life_days
    and (last_given(:pack, first, events) else 1) == found.pack_units
    and (last_given(:cover, first, events) else 30) == found.cover_days
    and (last_given(:safety, first, events) else 0) == found.safety_days
}

spec type Term = lead | life | pack | cover | safety

spec fn given(term: Term, line: Product) -> Int? {
  match term {
    :lead => line.lead_days
    :life => line.life_days
    :pack => line.pack_units
    :cover => line.cover_days
    :safety => line.safety_days
  }
}

spec fn last_given(term: Term, first: Product, events: [Event]) -> Int? {
  event = events.last() else return given(term, first)
  if event.change.value is :product(line) and given(term, line) is some(value) { return value }
  last_given(term, first, events[..events.size - 1])
}

// Takes the events that count by today, in the order that they count. The product's first line also
// covers the days before its own.
pub fn in_force(first: Product, events: [Event]) -> Terms? {
  claim are_terms_of(result, first, events)

  var known = copy first
  for at, event in events {
    invariant every term: Term { given(term, known) == last_given(term, first, events[..at]) }

    :product(line) = event.change.value else continue
    known.lead_days = line.lead_days else known.lead_days
    known.life_days = line.life_days else known.life_days
    known.pack_units = line.pack_units else known.pack_units
    known.cover_days = line.cover_days else known.cover_days
    known.safety_days = line.safety_days else known.safety_days
  }

  Terms {
    lead_days: try known.lead_days,
    life_days: try known.life_days,
    pack_units: known.pack_units else default_pack_units,
    cover_days: known.cover_days else default_cover_days,
    safety_days: known.safety_days else default_safety_days,
  }
}

pub fn Terms.new_stock(self, units: Size, due: Day) -> Lot {
  Lot { batch: none, purchase: new_purchase, units, arrives: due, expires: due + @life_days }
}
