// The things that a buyer has to deal with.
import time { Date }
import ./calendar
import ./demand { Rate }
import ./setback { Setback }
import ./stock { Day }

pub type Problem = shortage(Shortage) | waste(Loss) | recalled(Recalled) | late(Late)

// A run of days without enough stock. `until` is the last, or none if the end isn't in sight, and
// `rate` is the demand that it was worked out from.
pub data Shortage {
  from: Date,
  until: Date?,
  units: Size,
  rate: Rate,
  // All that its product has had so far. If it was saved without them, every setback is new to it.
  setbacks: Frozen<Set<Setback>> = Frozen.of(Set()),
  // Its product's recalled lots and late deliveries. They're counted, since a batch can be received
  // twice in a day. If it was saved without them, every one is new to it.
  withheld: Frozen<Map<Withheld, Size>> = Frozen.of(Map()),
}

// What a recalled lot or a late delivery is known by. It stays the same one if its units change.
pub type Withheld =
  | recalled_receipt(batch: Text, received: Date)
  | recalled_delivery(purchase: Text, batch: Text)
  | late_delivery(purchase: Text, due: Date)

// `lot` is a name such as "batch B1" or "delivery P7", and `rate` is its product's demand. If it
// was saved without that, only its units are compared.
pub data Loss { lot: Text, units: Size, rate: Rate? = none }

// A delivery can change its batch and keep its name, so it has `delivery_batch` as well. If it was
// saved without that, it matches no delivery.
pub data Recalled { lot: Text, units: Size, delivery_batch: Text? = none }

pub data Late { purchase: Text, due: Date }

pub fn Problem.describe(self, today: Day) -> Text {
  match self {
    :shortage(shortage) => {
      from = calendar.near(shortage.from, today)
      days = match shortage.until {
        none => "from {from} onward"
        some(last) if last == shortage.from => "on {from}"
        some(last) => "from {from} to {calendar.near(last, today)}"
      }

      if shortage.units == 0 {
        "No stock {days}"
      } else {
        "Short of {counted(shortage.units)} {days}"
      }
    }
    :waste(loss) => "{counted(loss.units)} of {loss.lot} can't be sold in time"
    :recalled(loss) => "{counted(loss.units)} of {loss.lot} recalled"
    :late(late) =>
      "Delivery {late.purchase} was due on {calendar.near(late.due, today)}, and isn't counted"
  }
}

pub fn counted(units: Size) -> Text {
  if units == 1 { "1 unit" } else { "{units.with_commas()} units" }
}
