// What a line of the feed can say.
import format
import json { Json }
import time { Date }
import unicode

// Names a product, a batch or a purchase.
pub type Code = Text where not trimmed(it).is_empty(), "can't be blank"

// `date` is the one on its line. A recall may count from an earlier one.
pub data Event is Json { date: Date, product: Code, change: format.Flat<Change> }

pub type Change =
  | product(Product)
  | order(Order)
  | purchase(Purchase)
  | receipt(Receipt)
  | recall(Recall)

pub Change is Json { tag = :member("type") }

// A buying term that's left out keeps its value.
pub data Product {
  name: Text,
  min_shelf_days: u16,
  lead_days: LeadDays? = none,
  life_days: LifeDays? = none,
  pack_units: PackUnits? = none,
  cover_days: CoverDays? = none,
  safety_days: SafetyDays? = none,
}

// From ordering to arrival.
pub type LeadDays = Int where 0 <= it <= 365

// From new stock's arrival to its expiry.
pub type LifeDays = Int where 0 <= it <= 3660

pub type PackUnits = Int where 1 <= it <= 1_000_000

// How many days a purchase should cover.
pub type CoverDays = Int where 1 <= it <= 365

// How many days before a shortage a purchase should arrive.
pub type SafetyDays = Int where 0 <= it <= 365

// A customer's order, whether or not it could be filled.
pub data Order { units: u32 }

// An order to a supplier. A later one with the same id replaces it.
pub data Purchase { id: Code, units: u32, due: Date, expires: Date, batch: Code? = none }

pub data Receipt { batch: Code, units: u32, expires: Date, purchase: Code? = none }

pub data Recall {
  batch: Code,
  // The latest date among the orders above it in the file, of any product. This is the only sign of
  // when it was written, since its own date may be that of the notice.
  latest_order_above: Date? = none,
}

pub Recall is Json { skip latest_order_above }

pub fn parse(line: [u8]) -> Event {
  var event = json.decode<Event>(line)
  normalize(edit event.product)
  match edit event.change.value {
    :product(_) | :order(_) => {}
    :purchase(purchase) => {
      normalize(edit purchase.id)
      if edit purchase.batch is some(batch) { normalize(edit batch) }
    }
    :receipt(receipt) => {
      normalize(edit receipt.batch)
      if edit receipt.purchase is some(id) { normalize(edit id) }
    }
    :recall(recall) => normalize(edit recall.batch)
  }

  event
}

// A recall that was typed as "ab12 " has to stop batch AB12.
fn normalize(edit code: Code) {
  code = trimmed(code).upper_ascii()  // allow(slow-guard): a code is a few bytes long.
}

// Text that's copied from a page or a PDF can have a no-break space or a mark with no width.
pub fn trimmed(text: Str) -> Str {
  unicode.trim_where(text, char => char.is_space() or unicode.is_default_ignorable(char))
}

// The feed can't say when a recalled batch stopped selling. So a recall that's dated more than a
// day after the latest order above it is taken to have come on that order's day.
pub fn Event.counts_from(self) -> Date {
  claim if @change.value is :recall(recall) and recall.latest_order_above is some(ordered) {
    result == if @date.day_number() - ordered.day_number() <= 1 { @date } else { ordered }
  } else {
    result == @date
  }

  if @change.value is :recall(recall)
      and recall.latest_order_above is some(ordered)
      and @date.day_number() > ordered.day_number() + 1 {
    return ordered
  }

  @date
}

pub fn Event.supplied_batch(self) -> Text? {
  match @change.value {
    :purchase(purchase) => purchase.batch
    :receipt(receipt) => receipt.batch
    :product(_) | :order(_) | :recall(_) => none
  }
}

pub fn Event.units(self) -> u32 {
  match @change.value {
    :order(order) => order.units
    :purchase(purchase) => purchase.units
    :receipt(receipt) => receipt.units
    :product(_) | :recall(_) => 0
  }
}
