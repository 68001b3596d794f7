// Replays one product's events, to find what it has today and how fast it sells.
import ./demand { Demand, Rate }
import ./event { Event, Product, Purchase }
import ./setback { Setback }
import ./stock { Balance, Day, Lot, Policy }

// Where a product stands today.
pub data Position {
  name: Text,
  policy: Policy,
  // What's in the warehouse and not past its expiry date, whether or not it can be sold.
  on_hand: List<Lot>,
  // What's still to come of each purchase, in the order that they're due.
  expected: List<Lot>,
  // The setbacks that count by today. Each of the product's shortages shares them.
  setbacks: Frozen<Set<Setback>>,
  rate: Rate,
  // How many days with stock the rate rests on.
  whole_days: Size,
  ordered_today: Size,
  // How many events are dated after today, and so don't count yet.
  waiting: Size,
}

type Warehouse {
  name: Text,
  policy: Policy,
  day: Day,
  // These are kept in expiry order.
  balances: List<Balance> = [],
  purchases: Map<Text, Purchase> = Map(),
  received: Map<Text, Size> = Map(),
  demand: Demand = Demand.new(),
  ordered: Size = 0,
  has_run_out: Bool = true,
}

// Events count in the order of their dates, and in the feed's order within a day. Returns none if
// no event describes the product, since there's then no telling how much shelf life it needs.
pub fn replay(events: [Event], today: Day) -> Position? {
  // No recall is missed, whatever its date and wherever it is in the feed.
  claim if result is some(position) {
    every event in events {
      if event.change.value is :recall(recall) { position.policy.recalled.has(recall.batch) }
    }
  }

  in_order = events.sorted_by(event => event.date)
  first = try first_description(in_order)
  var warehouse = Warehouse {
    name: first.name,
    policy: Policy { min_shelf_days: first.min_shelf_days },
    day: min(in_order[0].date.day_number(), today),
  }

  past = in_order.partition_point(event => event.date.day_number() <= today)
  for event in in_order[..past] {
    warehouse.advance_to(event.date.day_number())
    warehouse.apply(event)
  }

  warehouse.advance_to(today)
  setbacks = setback.find_all(in_order[..past])
  var position = warehouse.position(setbacks, waiting: in_order.size - past)
  for event in events {
    if event.change.value is :recall(recall) { position.policy.recalled.add(recall.batch) }
  }

  position
}

// This one also covers the days before its own.
fn first_description(events: [Event]) -> Product? {
  for event in events {
    if event.change.value is :product(product) { return product }
  }

  none
}

fn Warehouse.is_out(self) -> Bool { stock.available(@balances, @policy, @day) == 0 }

fn Warehouse.advance_to(edit self, day: Day) {
  while @day < day {
    if @has_run_out { @demand.add_partial_day(@ordered) } else { @demand.add_whole_day(@ordered) }
    @day += 1
    @balances.retain(balance => balance.left > 0 and balance.lot.expires >= @day)

    // Days with neither stock nor orders say nothing, and there may be centuries of them.
    if @balances.is_empty() { @day = day }
    @ordered = 0
    @has_run_out = @is_out()
  }
}

fn Warehouse.apply(edit self, event: Event) {
  match event.change.value {
    :product(product) => (@name, @policy.min_shelf_days) = (product.name, product.min_shelf_days)
    :order(order) => {
      @ordered += order.units
      _ = stock.sell(edit @balances, @policy, @day, order.units)
    }
    :purchase(purchase) => @purchases[purchase.id] = purchase
    :receipt(receipt) => {
      expires = receipt.expires.day_number()
      lot = Lot { batch: receipt.batch, units: receipt.units, arrives: @day, expires }
      at = @balances.partition_point(balance => balance.lot.expires <= expires)
      @balances.insert(at, Balance.new(lot))
      if receipt.purchase is some(id) { @received.get_or_insert(id, 0) += receipt.units }
    }
    :recall(recall) => @policy.recalled.add(recall.batch)
  }

  if @is_out() { @has_run_out = true }
}

fn Warehouse.position(take self, take setbacks: Set<Setback>, waiting: Size) -> Position {
  var on_hand = List<Lot>(), expected = List<Lot>()
  for balance in @balances {
    if balance.left > 0 and balance.lot.expires >= @day {
      on_hand.push(Lot { ..balance.lot, units: balance.left })
    }
  }

  for id, purchase in @purchases {
    outstanding = purchase.units - (@received.get(id) else 0)
    if outstanding <= 0 { continue }
    expected.push(Lot {
      batch: purchase.batch,
      purchase: id,
      units: outstanding,
      arrives: purchase.due.day_number(),
      expires: purchase.expires.day_number(),
    })
  }

  expected.sort_by(lot => lot.arrives)
  @demand.add_partial_day(@ordered)
  Position {
    name: @name,
    policy: @policy,
    on_hand,
    expected,
    setbacks: Frozen.of(setbacks),
    rate: @demand.rate(),
    whole_days: @demand.whole_days(),
    ordered_today: @ordered,
    waiting,
  }
}
