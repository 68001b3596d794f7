// The terms that the replay's claims are written in. They share only `Event.counts_from` with its
// code, and that has a claim of its own.
part of history

spec fn is_in_date_order(events: [Event]) -> Bool {
  every later in 0..events.size {
    every earlier in 0..later {
      events[earlier].counts_from().day_number() <= events[later].counts_from().day_number()
    }
  }
}

// The events that count by today.
spec fn up_to(events: [Event], today: Day) -> [Event] {
  events.filter(event => event.counts_from().day_number() <= today)
}

spec fn units_received(event: Event) -> Int {
  if event.change.value is :receipt(receipt) { receipt.units } else { 0 }
}

spec fn units_ordered(event: Event) -> Int {
  if event.change.value is :order(order) { order.units } else { 0 }
}

spec fn is_receipt_of(event: Event, lot: Lot) -> Bool {
  event.change.value is :receipt(receipt)
    and lot.batch == receipt.batch
    and lot.purchase is none
    and lot.units == receipt.units
    and lot.arrives == event.date.day_number()
    and lot.expires == receipt.expires.day_number()
}

// Whether each receipt has exactly one of these balances, and no more has been sold than ordered.
spec fn accounts_for(balances: [Balance], events: [Event]) -> Bool {
  balances.sum(b => b.lot.units) == events.sum(event => units_received(event))
    and balances.sum(b => b.sold) <= events.sum(event => units_ordered(event))
    and every lot: Lot {
      balances.count(b => b.lot == lot) == events.count(event => is_receipt_of(event, lot))
    }
}

spec fn unexpired(balances: [Balance], today: Day) -> [Lot] {
  balances
    .filter(b => b.left > 0 and b.lot.expires >= today)
    .map(b => Lot { ..b.lot, units: b.left })
}

spec fn units_sold_of(balances: [Balance], batch: Text) -> Int {
  balances.sum(b => if b.lot.batch == batch { b.sold } else { 0 })
}

spec fn units_expired(balances: [Balance], today: Day) -> Int {
  balances.sum(b => if b.lot.expires < today { b.left } else { 0 })
}

// What has become of each receipt. A balance's `left` has expired if its lot has.
spec data Fates { balances: List<Balance> }

spec fn explains(fates: Fates, on_hand: [Lot], events: [Event], today: Day) -> Bool {
  accounts_for(fates.balances, events)
    and on_hand == unexpired(fates.balances, today)
    and fates.balances.sum(b => b.sold)
        + units_expired(fates.balances, today)
        + on_hand.sum(lot => lot.units)
      == events.sum(event => units_received(event))
}

spec fn is_recall_of(event: Event, batch: Text) -> Bool {
  event.change.value is :recall(recall) and recall.batch == batch
}

// The shelf life that the last product line asks for, or `otherwise` if there's none.
spec fn shelf_life_after(events: [Event], otherwise: Int) -> Int {
  event = events.last() else return otherwise
  if event.change.value is :product(product) { return product.min_shelf_days }
  shelf_life_after(events[..events.size - 1], otherwise)
}

spec fn units_delivered(event: Event, id: Text) -> Int {
  if event.change.value is :receipt(receipt) and receipt.purchase == id { receipt.units } else { 0 }
}

// What the purchase's latest line promises, less the receipts that name it.
spec fn units_to_come(events: [Event], id: Text) -> Int {
  purchase = latest_line(events, id) else return 0
  purchase.units - events.sum(event => units_delivered(event, id))
}

// The batch on the last of the purchase's lines that names one.
spec fn last_named_batch(events: [Event], id: Text) -> Text? {
  event = try events.last()
  if event.change.value is :purchase(line) and line.id == id and line.batch is some(batch) {
    return batch
  }

  last_named_batch(events[..events.size - 1], id)
}

spec fn is_expected(lot: Lot, events: [Event]) -> Bool {
  lot.purchase is some(id)
    and latest_line(events, id) is some(purchase)
    and lot.units == units_to_come(events, id)
    and is_promised_by(purchase, lot)
}

spec fn is_promised_by(purchase: Purchase, lot: Lot) -> Bool {
  lot.arrives == purchase.due.day_number() and lot.expires == purchase.expires.day_number()
}

spec fn Warehouse.units_to_come(self, id: Text) -> Int {
  purchase = @purchases.get(id) else return 0
  purchase.units - (@received.get(id) else 0)
}

// Whether the purchases and the policy are as these events leave them.
spec fn Warehouse.has_records_of(self, events: [Event], first: Product) -> Bool {
  @policy.min_shelf_days == shelf_life_after(events, first.min_shelf_days)
    and (every batch: Text {
      @policy.recalled.has(batch) == any event in events { is_recall_of(event, batch) }
    })
    and (every id: Text { @purchases.get(id) == latest_line(events, id) })
    and (every id: Text { @batches.get(id) == last_named_batch(events, id) })
    and every id: Text {
      (@received.get(id) else 0) == events.sum(event => units_delivered(event, id))
    }
}

spec fn Warehouse.all_lots(self) -> [Balance] { @gone + @balances }

spec fn sellable(balances: [Balance], policy: Policy, day: Day) -> Int {
  balances.sum(b => if is_available(policy, b.lot, day) { b.left } else { 0 })
}

spec fn Warehouse.sellable(self) -> Int { sellable(@balances, @policy, @day) }

spec fn has_stock(balances: [Balance], policy: Policy, day: Int) -> Bool {
  any b in balances { b.left > 0 and is_available(policy, b.lot, day) }
}
