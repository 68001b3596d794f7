// The terms on which a product is bought.
import ./event { CoverDays, Event, LeadDays, LifeDays, PackUnits, Product }
import ./stock { Day, Lot }

pub data Terms {
  lead_days: LeadDays,
  life_days: LifeDays,
  pack_units: PackUnits,
  cover_days: CoverDays,
}

// The id of a purchase that's only suggested or tried. The feed's ids are in upper case, so it's
// none of theirs.
pub const new_purchase = "(new)"

const default_pack_units = 1
const default_cover_days = 30

// Takes the events that count by today, in the order that they count. The product's first line also
// covers the days before its own.
pub fn in_force(first: Product, events: [Event]) -> Terms? {
  var known = copy first
  for event in events {
    :product(line) = event.change.value else continue
    known.lead_days = line.lead_days else known.lead_days
    known.life_days = line.life_days else known.life_days
    known.pack_units = line.pack_units else known.pack_units
    known.cover_days = line.cover_days else known.cover_days
  }

  Terms {
    lead_days: try known.lead_days,
    life_days: try known.life_days,
    pack_units: known.pack_units else default_pack_units,
    cover_days: known.cover_days else default_cover_days,
  }
}

pub fn Terms.new_stock(self, units: Size, due: Day) -> Lot {
  Lot { batch: none, purchase: new_purchase, units, arrives: due, expires: due + @life_days }
}
