// The lemmas that the replay's claims rest on.
part of history

proof fn shelf_is_explained(warehouse: Warehouse, on_hand: [Lot], events: [Event]) {
  require accounts_for(warehouse.all_lots(), events)
  require on_hand == unexpired(warehouse.balances, warehouse.day)

  claim any fates: Fates { explains(fates, on_hand, events, warehouse.day) }

  prove unexpired(warehouse.gone, warehouse.day).size == 0

  every_unit_has_one_fate(warehouse.all_lots(), warehouse.day)
}

proof fn every_unit_has_one_fate(balances: [Balance], today: Day) {
  require every b in balances { b.expired == 0 }

  claim balances.sum(b => b.sold)
      + units_expired(balances, today)
      + unexpired(balances, today).sum(lot => lot.units)
    == balances.sum(b => b.lot.units)
}

proof fn past_is_counted(in_order: [Event], past: Int, today: Day) {
  require 0 <= past <= in_order.size
  require every at, event in in_order { (at < past) == (event.counts_from().day_number() <= today) }

  claim identical(
    in_order[..past],
    in_order.filter(event => event.counts_from().day_number() <= today),
  )
}

proof fn order_is_irrelevant(before: [Balance], after: [Balance], events: [Event]) {
  require is_permutation(after, before), accounts_for(before, events)

  claim accounts_for(after, events)
}
