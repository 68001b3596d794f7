import ./lines { order, position, product, purchase, recall, receipt, selling, today }
import ./outlook { Outlook }

test "a suggestion is due on the first short day that an order can reach" {
  feed = selling(10, 25) + purchase("P1", 30, 5)
  terms = Terms { lead_days: 5, life_days: 9, pack_units: 48, cover_days: 30, safety_days: 0 }
  expect suggest(position(feed), terms, today, 3) is none
  expect suggest(position(feed), terms, today, 4) == Suggestion {
    units: 144,
    order_by: today + 3,
    due: today + 8,
    short_before: 25,
    added_waste: 44,
  }
}

type Few = Int where 0 <= it <= 7
type Soon = Int where -2 <= it <= 30

data Supply { units: Few, due: Soon?, expires: Soon, is_recalled: Bool }

data Case {
  // Demand is `ordered` over `quiet_days` + 1 days, so it's often under a unit a day.
  ordered: Few,
  quiet_days: Few,
  has_order_today: Bool,
  min_shelf_days: Few,
  supplies: List<Supply>,
}

fn Case.feed(self) -> Text {
  var feed =
    product(@min_shelf_days) + receipt(-2 - @quiet_days, "OLD", @ordered + 1) + order(-1, @ordered)
  for at, supply in @supplies.first_items(8) {
    feed += if supply.due is some(due) {
      purchase("P{at}", supply.units * 2, due, supply.expires, batch: "B{at}")
    } else {
      receipt(0, "B{at}", supply.units * 2, supply.expires)
    }

    if supply.is_recalled and at < 2 { feed += recall(0, "B{at}") }
  }

  if @has_order_today { feed + order(0, 1) } else { feed }
}

// This is far enough to see every day that a suggestion below can cover.
fn look(feed: Str) -> Outlook { outlook.assess(position(feed), today, 60) }

test "in the feed, a suggestion leaves no covered day short, and a pack fewer does" (
  case: Case,
  lead_days: Few,
  spare_life: Few,
  pack: Few,
  cover: Few,
  reach: Few,
) {
  life_days = case.min_shelf_days + spare_life * 3
  terms = Terms {
    lead_days,
    life_days,
    pack_units: pack / 2 + 1,
    cover_days: cover * 3 + 1,
    safety_days: 0,
  }

  (feed, horizon) = (case.feed(), reach * 3 + 1)
  before = look(feed)
  order_in = before.days[lead_days..lead_days + horizon].find_where(day => day.is_short)
  suggested = suggest(position(feed), terms, today, horizon)
  expect suggested.map(each => each.order_by - today) == order_in
  found = suggested else return

  due = found.due - today
  expect found.due == found.order_by + lead_days and found.units % terms.pack_units == 0
  end = min(due + terms.cover_days, due + life_days - case.min_shelf_days + 1)
  bought = look(feed + purchase("NEW", found.units, due, due + life_days))
  fewer = look(feed + purchase("NEW", found.units - terms.pack_units, due, due + life_days))
  expect not bought.days[due..end].any(day => day.is_short)
  expect fewer.days[due..end].any(day => day.is_short)

  expect found.added_waste == bought.waste() - before.waste()
  expect found.short_before
    == if due == 0 { 0 } else { outlook.assess(position(feed), today, due).unmet() }
}
