// Trying other dates for a product's deliveries, and one new purchase. A trial holds only what's
// being tried, so it follows the feed while it's open, and there's nothing to undo when it ends.
import ./history { Position }
import ./projection { Horizon }
import ./stock { Day, Lot }
import ./terms { Terms, new_purchase }

// `chosen` is the purchase that the keys move.
pub data Trial { chosen: Text = "", dates: Map<Text, Day> = Map(), added: NewPurchase? = none }

// `due` is the day that it started on. It's moved by `dates`, like any other delivery.
pub data NewPurchase { units: Size, due: Day }

// Returns the new purchase on its product's present terms, as it's being tried.
pub fn Trial.new_stock(self, position: Position) -> Lot? {
  (added, terms) = (try @added, try position.terms)
  terms.new_stock(added.units.round_up(terms.pack_units), @dates.get(new_purchase) else added.due)
}

// Returns the deliveries that can be chosen, before they're moved.
pub fn Trial.deliveries(self, position: Position) -> List<Lot> {
  unmoved = Trial { added: @added }
  if unmoved.new_stock(position) is some(lot) {
    position.expected + [lot]
  } else {
    position.expected
  }
}

// Returns the chosen delivery before it's moved, or none if it's no longer expected.
pub fn Trial.delivery(self, position: Position) -> Lot? {
  @deliveries(position).first_where(lot => lot.purchase == @chosen)
}

pub fn Trial.arrival(self, lot: Lot) -> Day {
  if lot.purchase is some(id) and @dates.get(id) is some(day) { day } else { lot.arrives }
}

pub fn Trial.choose_next(edit self, position: Position, today: Day) {
  require position.expected.size > 0 or @added is not none and position.terms is not none

  deliveries = @deliveries(position)
  current = deliveries.find_where(lot => lot.purchase == @chosen) else -1
  @choose(deliveries[(current + 1) % deliveries.size], today)
}

// If the trial has a new purchase already, this only chooses it.
pub fn Trial.add(edit self, purchase: NewPurchase, terms: Terms, today: Day) {
  added = @added else purchase
  @added = added
  @choose(terms.new_stock(added.units, added.due), today)
}

pub fn Trial.resize(edit self, packs: Int, terms: Terms) {
  edit added = @added else return
  added.units = max(added.units.ceil_div(terms.pack_units) + packs, 1) * terms.pack_units
}

// A late delivery starts from today, which is the soonest that it can still come.
fn Trial.choose(edit self, lot: Lot, today: Day) {
  @chosen = lot.purchase else panic("a delivery has a purchase")
  if @arrival(lot) < today { @dates[@chosen] = today }
}

// A delivery stops just past the horizon, where it leaves the strip.
pub fn Trial.move(edit self, days: Int, position: Position, today: Day, horizon: Horizon) {
  lot = @delivery(position) else return
  @dates[@chosen] = (@arrival(lot) + days).clamp(today, max(today + horizon, lot.arrives))
}

pub fn Trial.applied_to(self, position: Position) -> Position {
  // Apart from the dates, only the new purchase differs.
  spec moved = @with_dates(position)
  claim identical(result, Position { ..position, expected: result.expected })
  claim match @new_stock(position) {
    some(lot) => is_permutation(result.expected, moved.expected + [lot])
    none => result.expected == moved.expected
  }

  var tried = @with_dates(position)
  if @new_stock(position) is some(lot) {
    // This is the place that the feed would give it, which decides a tie between expiry dates.
    tried.expected.insert(position.expected.count(other => other.arrives <= lot.arrives), lot)
  }

  tried
}

fn Trial.with_dates(self, position: Position) -> Position {
  // Only the dates of deliveries differ.
  claim identical(result, Position { ..position, expected: result.expected })
  claim result.expected.size == position.expected.size
  claim every at, lot in result.expected {
    lot == Lot { ..position.expected[at], arrives: lot.arrives }
  }

  // Each has the date that's being tried for it, and the others keep their own.
  claim every at, lot in position.expected {
    if lot.purchase is some(id) {
      result.expected[at].arrives == (@dates.get(id) else lot.arrives)
    }
  }

  Position {
    ..position,
    expected: position.expected.map(lot => Lot { ..lot, arrives: @arrival(lot) }),
  }
}
