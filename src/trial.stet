// Trying other dates for a product's deliveries. A trial holds only the dates, so it follows the
// feed while it's open, and there's nothing to undo when it ends.
import ./history { Position }
import ./projection { Horizon }
import ./stock { Day, Lot }

// `chosen` is the purchase that the keys move.
pub data Trial { chosen: Text = "", dates: Map<Text, Day> = Map() }

// Returns the chosen delivery as the feed has it, or none if it's no longer expected.
pub fn Trial.delivery(self, position: Position) -> read Lot? {
  position.expected.first_where(lot => lot.purchase == @chosen)
}

pub fn Trial.arrival(self, lot: Lot) -> Day {
  if lot.purchase is some(id) and @dates.get(id) is some(day) { day } else { lot.arrives }
}

// A late delivery starts from today, which is the soonest that it can still come.
pub fn Trial.choose_next(edit self, position: Position, today: Day) {
  require position.expected.size > 0

  current = position.expected.find_where(lot => lot.purchase == @chosen) else -1
  lot = position.expected[(current + 1) % position.expected.size]
  @chosen = lot.purchase else panic("a delivery has a purchase")
  if @arrival(lot) < today { @dates[@chosen] = today }
}

// A delivery stops just past the horizon, where it leaves the strip.
pub fn Trial.move(edit self, days: Int, position: Position, today: Day, horizon: Horizon) {
  lot = @delivery(position) else return
  @dates[@chosen] = (@arrival(lot) + days).clamp(today, max(today + horizon, lot.arrives))
}

pub fn Trial.applied_to(self, position: Position) -> Position {
  // Only the dates of deliveries differ.
  claim identical(result, Position { ..position, expected: result.expected })
  claim result.expected.size == position.expected.size
  claim every at, lot in result.expected {
    lot == Lot { ..position.expected[at], arrives: lot.arrives }
  }

  // Each has the date that's being tried for it, and the others keep their own.
  claim every at, lot in position.expected {
    if lot.purchase is some(id) {
      result.expected[at].arrives == (@dates.get(id) else lot.arrives)
    }
  }

  Position {
    ..position,
    expected: position.expected.map(lot => Lot { ..lot, arrives: @arrival(lot) }),
  }
}
