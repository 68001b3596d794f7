// Replays one product's events, to find what it has today and how fast it sells.
part proofs/history_terms, proofs/history

import ./demand { Demand, Rate }
import ./event { Event, Product, Purchase }
import ./setback { Setback, are_setbacks_of, latest_line }
import ./stock { Balance, Day, Lot, Policy, is_available }
import ./terms { Terms, are_terms_of }

// Where a product stands today.
pub data Position {
  name: Text,
  policy: Policy,
  terms: Terms?,
  // What's in the warehouse and not past its expiry date, whether or not it can be sold.
  on_hand: List<Lot>,
  // What's still to come of each purchase, in the order that they're due.
  expected: List<Lot>,
  // The setbacks that count by today. Each of the product's shortages shares them.
  setbacks: Frozen<Set<Setback>>,
  rate: Rate,
  // How many days with stock the rate rests on.
  whole_days: Size,
  ordered_today: Size,
  // How many lines are dated after today. Only a recall among them can count yet.
  waiting: Size,
}

type Warehouse {
  name: Text,
  policy: Policy,
  day: Day,
  balances: List<Balance> = [],
  // The lots that have left the warehouse.
  gone: ProofOnly<List<Balance>> = proof_only([]),
  purchases: Map<Text, Purchase> = Map(),
  // The batch that each purchase last named. Its latest line may leave that out.
  batches: Map<Text, Text> = Map(),
  received: Map<Text, Size> = Map(),
  demand: Demand = Demand.new(),
  ordered: Size = 0,
  // Whether there has been a moment on this day with nothing to sell.
  has_run_out: Bool = true,
}
  // The lots are in expiry order, so the first to expire is sold first.
  claim every later in 0..@balances.size {
    every earlier in 0..later {
      @balances[earlier].lot.expires <= @balances[later].lot.expires
    }
  }

  // A lot leaves only when it's sold out or past its expiry date.
  claim every b in @gone { b.expired == 0 and (b.left == 0 or b.lot.expires < @day) }
  claim every b in @balances { b.expired == 0 and b.lot.arrives <= @day }

  // An empty shelf is never missed.
  claim @has_run_out or sellable(@balances, @policy, @day) > 0

// Events go by the dates that they count from, and in the feed's order within a day.
fn in_date_order(events: [Event]) -> List<Event> {
  claim is_in_date_order(result)
  claim keeps_ties(result, events, (a, b) => a.counts_from() < b.counts_from())

  events.sorted_by(event => event.counts_from())
}

// Returns none if no event describes the product, since there's then no telling how much shelf life
// it needs.
pub fn replay(events: [Event], today: Day) -> Position? {
  spec counted = up_to(in_date_order(events), today)

  // No recall is missed, whatever its date and wherever it is in the feed.
  claim if result is some(position) {
    every event in events {
      if event.change.value is :recall(recall) { position.policy.recalled.has(recall.batch) }
    }
  }

  // No other batch is taken to be recalled.
  claim if result is some(position) {
    every batch in position.policy.recalled {
      any event in events { is_recall_of(event, batch) }
    }
  }

  // The shelf life is that of the latest product line that counts, or else of the first there is.
  claim (result is none) == every event in events { event.change.value is not :product(_) }
  claim if result is some(position) {
    first_description(in_date_order(events)) is some(first)
      and position.policy.min_shelf_days == shelf_life_after(counted, first.min_shelf_days)
  }

  // Each buying term is the last that was given.
  claim if result is some(position) {
    first_description(in_date_order(events)) is some(first)
      and are_terms_of(position.terms, first, counted)
  }

  // Each purchase that has units to come is expected once, as its latest line has it.
  claim if result is some(position) {
    every lot in position.expected { is_expected(lot, counted) }
  }

  claim if result is some(position) {
    every id: Text {
      position.expected.count(lot => lot.purchase == id)
        == if units_to_come(counted, id) > 0 { 1 } else { 0 }
    }
  }

  // A delivery is of the batch that its purchase last named, so only naming another gets it past a
  // recall.
  claim if result is some(position) {
    every lot in position.expected {
      lot.purchase is some(id) and lot.batch == last_named_batch(counted, id)
    }
  }

  // Every unit that was received is sold, expired or on hand, exactly once.
  claim if result is some(position) {
    any fates: Fates { explains(fates, position.on_hand, counted, today) }
  }

  // The setbacks are just those among the lines that count by today.
  claim if result is some(position) { are_setbacks_of(position.setbacks.value, counted) }

  in_order = in_date_order(events)
  first = try first_description(in_order)
  past = in_order.partition_point(event => event.counts_from().day_number() <= today)
  proof past_is_counted(in_order, past, today)
  warehouse = Warehouse.after(in_order[..past], first, today)
  setbacks = setback.find_all(in_order[..past])
  proof shelf_is_explained(warehouse, unexpired(warehouse.balances, today), in_order[..past])
  waiting = events.count(event => event.date.day_number() > today)
  var position = warehouse.position(terms.in_force(first, in_order[..past]), setbacks, waiting)
  add_recalls(edit position.policy.recalled, events)
  position
}

fn add_recalls(edit recalled: Set<Text>, events: [Event]) {
  claim every batch: Text {
    recalled.has(batch)
      == ((old recalled).has(batch) or any event in events { is_recall_of(event, batch) })
  }

  for event in events {
    if event.change.value is :recall(recall) { recalled.add(recall.batch) }
  }
}

// Takes the events that count by today, in the order that they count.
fn Warehouse.after(events: [Event], first: Product, today: Day) -> Warehouse {
  proved require every event in events { event.counts_from().day_number() <= today }
  proved require is_in_date_order(events)

  claim result.day == today
  claim accounts_for(result.all_lots(), events)
  claim result.has_records_of(events, first)

  var warehouse = Warehouse {
    name: first.name,
    policy: Policy { min_shelf_days: first.min_shelf_days },
    day: if events.first() is some(event) { event.counts_from().day_number() } else { today },
  }

  for at, event in events {
    invariant warehouse.day <= today
    invariant at == events.size or warehouse.day <= events[at].counts_from().day_number()
    invariant accounts_for(warehouse.all_lots(), events[..at])
    invariant warehouse.has_records_of(events[..at], first)

    spec before = warehouse.all_lots()
    warehouse.advance_to(event.counts_from().day_number())
    proof order_is_irrelevant(before, warehouse.all_lots(), events[..at])
    warehouse.apply(event)
  }

  spec before = warehouse.all_lots()
  warehouse.advance_to(today)
  proof order_is_irrelevant(before, warehouse.all_lots(), events)
  warehouse
}

// This one also covers the days before its own.
fn first_description(events: [Event]) -> Product? {
  claim match events.first_where(event => event.change.value is :product(_)) {
    some(event) => event.change.value is :product(product) and result == product
    none => result is none
  }

  for event in events {
    if event.change.value is :product(product) { return product }
  }

  none
}

fn Warehouse.advance_to(edit self, day: Day) {
  claim @day == max(day, old @day)

  // However long the wait, only about a window's worth of its days are gone through.
  claim Demand.add_whole_day.calls.size + Demand.add_partial_day.calls.size <= 29

  // Time alone sells nothing, and loses no lot.
  claim is_permutation(@all_lots(), (old self).all_lots())

  // Each of the days between is counted once, and as having stock just if it had.
  claim Demand.add_quiet_days.calls.size == if day > old @day { 1 } else { 0 }
  claim before Demand.add_quiet_days(_, whole, partial) {
    whole + partial == day - old @day - 1 and every between in old @day + 1..day {
      (between <= old @day + whole) == has_stock(old @balances, old @policy, between)
    }
  }

  // Once there's nothing to sell, no number of days lowers the estimate.
  claim if (old self).sellable() == 0 {
    @demand.is_at_least(old @demand) and @demand.whole_days() == (old @demand).whole_days()
  }

  if day <= @day { return }
  @end_day()

  // The days between have no events, so they have stock until the last lot goes off sale.
  next = @day + 1
  empty_from = stock.lasts_until(@balances, @policy, next, day)
  @demand.add_quiet_days(empty_from - next, day - empty_from)
  @start_day(day)
}

fn Warehouse.end_day(edit self) {
  claim identical(self, Warehouse { ..old self, demand: @demand })

  // A day that had a moment with nothing to sell doesn't lower the estimate, or push another day
  // out of the window. Every other day joins the average, with its orders.
  claim if old @has_run_out {
    @demand.is_at_least(old @demand) and @demand.whole_days() == (old @demand).whole_days()
  } else {
    @demand.adds_whole_day_to(old @demand, old @ordered)
  }

  if @has_run_out { @demand.add_partial_day(@ordered) } else { @demand.add_whole_day(@ordered) }
}

fn Warehouse.start_day(edit self, day: Day) {
  proved require day > @day

  claim @day == day and @ordered == 0 and identical(@demand, old @demand)
  claim is_permutation(@all_lots(), (old self).all_lots())
  claim @sellable() <= (old self).sellable()
  claim @has_run_out == (@sellable() == 0)

  @day = day
  @gone = proof_only(@gone + @balances.filter(b => b.left == 0 or b.lot.expires < @day))
  @balances.retain(balance => balance.left > 0 and balance.lot.expires >= @day)
  @ordered = 0
  @has_run_out = stock.available(@balances, @policy, @day) == 0
}

fn Warehouse.apply(edit self, event: Event) {
  proved require event.counts_from().day_number() == @day

  claim @day == old @day and identical(@gone, old @gone)

  // Only a receipt adds units, and an order sells as many as there are to sell.
  claim @balances.sum(b => b.lot.units)
    == (old @balances).sum(b => b.lot.units) + units_received(event)
  claim @balances.sum(b => b.sold)
    == (old @balances).sum(b => b.sold) + min(units_ordered(event), (old self).sellable())
  claim every lot: Lot {
    @balances.count(b => b.lot == lot)
      == (old @balances).count(b => b.lot == lot) + if is_receipt_of(event, lot) { 1 } else { 0 }
  }

  // Once a recall counts, its batch fills no order.
  claim every batch in old @policy.recalled {
    units_sold_of(@balances, batch) == units_sold_of(old @balances, batch)
  }

  // Each record changes only by its own kind of line.
  claim @policy.min_shelf_days
    == if event.change.value is :product(product) {
      product.min_shelf_days
    } else {
      old @policy.min_shelf_days
    }

  claim every batch: Text {
    @policy.recalled.has(batch) == ((old @policy.recalled).has(batch) or is_recall_of(event, batch))
  }

  claim every id: Text {
    @purchases.get(id)
      == if event.change.value is :purchase(purchase) and purchase.id == id {
        purchase
      } else {
        (old @purchases).get(id)
      }
  }

  claim every id: Text {
    @batches.get(id)
      == if event.change.value is :purchase(line) and line.id == id and line.batch is some(batch) {
        batch
      } else {
        (old @batches).get(id)
      }
  }

  claim every id: Text {
    (@received.get(id) else 0) == ((old @received).get(id) else 0) + units_delivered(event, id)
  }

  // The day is without stock just if it was already, or there's now nothing to sell. An order
  // counts in full, whether or not it's filled.
  claim @has_run_out == (old @has_run_out or @sellable() == 0)
  claim @ordered == old @ordered + units_ordered(event) and identical(@demand, old @demand)

  match event.change.value {
    :product(product) => (@name, @policy.min_shelf_days) = (product.name, product.min_shelf_days)
    :order(order) => {
      @ordered += order.units
      _ = stock.sell(edit @balances, @policy, @day, order.units)
    }
    :purchase(purchase) => {
      @purchases[purchase.id] = purchase
      if purchase.batch is some(batch) { @batches[purchase.id] = batch }
    }
    :receipt(receipt) => {
      expires = receipt.expires.day_number()
      lot = Lot { batch: receipt.batch, units: receipt.units, arrives: @day, expires }
      at = @balances.partition_point(balance => balance.lot.expires <= expires)
      @balances.insert(at, Balance.new(lot))
      if receipt.purchase is some(id) { @received.get_or_insert(id, 0) += receipt.units }
    }
    :recall(recall) => @policy.recalled.add(recall.batch)
  }

  if stock.available(@balances, @policy, @day) == 0 { @has_run_out = true }
}

fn Warehouse.position(
  take self,
  buying_terms: Terms?,
  take setbacks: Set<Setback>,
  waiting: Size,
) -> Position {
  claim result.terms == buying_terms
  claim identical(result.setbacks.value, old setbacks)
  claim result.on_hand == unexpired((old self).balances, (old self).day)
  claim identical(result.policy, (old self).policy)
  claim every lot in result.expected {
    lot.purchase is some(id)
      and (old self).purchases.get(id) is some(purchase)
      and lot.units == (old self).units_to_come(id)
      and lot.batch == (old self).batches.get(id)
      and is_promised_by(purchase, lot)
  }

  claim every id: Text {
    result.expected.count(lot => lot.purchase == id)
      == if (old self).units_to_come(id) > 0 { 1 } else { 0 }
  }

  // Today isn't over, so it can't lower the estimate.
  claim if (old self).demand.rate() returns before { result.rate >= before }

  var on_hand = List<Lot>(), expected = List<Lot>()
  for balance in @balances {
    if balance.left > 0 and balance.lot.expires >= @day {
      on_hand.push(Lot { ..balance.lot, units: balance.left })
    }
  }

  for id, purchase in @purchases {
    invariant every each: Text {
      expected.count(lot => lot.purchase == each)
        == if not _rest.has(each) and @units_to_come(each) > 0 { 1 } else { 0 }
    }

    outstanding = purchase.units - (@received.get(id) else 0)
    if outstanding <= 0 { continue }
    expected.push(Lot {
      batch: @batches.get(id),
      purchase: id,
      units: outstanding,
      arrives: purchase.due.day_number(),
      expires: purchase.expires.day_number(),
    })
  }

  spec unsorted = expected
  expected.sort_by(lot => lot.arrives)
  prove every id: Text {
    expected.count(lot => lot.purchase == id) == unsorted.count(lot => lot.purchase == id)
  }

  @demand.add_partial_day(@ordered)
  Position {
    name: @name,
    policy: @policy,
    terms: buying_terms,
    on_hand,
    expected,
    setbacks: Frozen.of(setbacks),
    rate: @demand.rate(),
    whole_days: @demand.whole_days(),
    ordered_today: @ordered,
    waiting,
  }
}
