import ./lines { order, position, product, purchase, recall, receipt, selling, today }
import ./outlook { Outlook }

test "a suggestion is due on the first short day that an order can reach" {
  feed = selling(10, 25) + purchase("P1", 30, 5)
  terms = Terms { lead_days: 5, life_days: 9, pack_units: 48, cover_days: 30, safety_days: 0 }
  expect suggest(position(feed), terms, today, 3) is none
  expect suggest(position(feed), terms, today, 4) == Suggestion {
    units: 144,
    order_by: today + 3,
    due: today + 8,
    short_before: 25,
    added_waste: 44,
  }
}

fn short_lived(safety_days: Int) -> Terms {
  Terms { lead_days: 0, life_days: 4, pack_units: 1, cover_days: 3, safety_days }
}

fn due_in(feed: Str, terms: Terms, horizon: Int = 90) -> Int? {
  suggest(position(feed), terms, today, horizon).map(found => found.due - today)
}

test "a purchase comes no sooner than still covers its days" {
  // The shelf empties on day 10, as its stock expires, so days 10 to 12 need the new stock itself.
  feed = selling(10, 100, expires: 9)
  expect [0, 1, 2, 3, 365].map(days => due_in(feed, short_lived(days)) else -1) == [10, 9, 8, 8, 8]
  expect due_in(feed, short_lived(5), horizon: 8) is none
  expect due_in(feed, short_lived(5), horizon: 9) == 8
}

test "the waste that a suggestion adds is that of the earlier purchase" {
  (days, waste) = each((0, 0), (2, 20))
  terms = Terms { ..short_lived(days), pack_units: 50 }
  expect suggest(position(selling(10, 100, expires: 9)), terms, today, 90)?.added_waste == waste
}

test "a short-lived purchase can come sooner if it saves stock that keeps" {
  expect due_in(selling(10, 100), short_lived(7)) == 3
}

test "a purchase takes the earliest day that covers its days, even if a later one doesn't" {
  // On days 5 to 9, new stock would only be sold in place of P1, which can't be kept.
  feed = selling(10, 50) + purchase("P1", 50, 5, expires: 9)
  terms = Terms { ..short_lived(0), life_days: 2 }
  expect [7, 8, 9].map(days => due_in(feed, Terms { ..terms, safety_days: days }) else -1)
    == [10, 2, 1]
}

type Few = Int where 0 <= it <= 7
type Soon = Int where -2 <= it <= 30

data Supply { units: Few, due: Soon?, expires: Soon, is_recalled: Bool }

data Case {
  // Demand is `ordered` over `quiet_days` + 1 days, so it's often under a unit a day.
  ordered: Few,
  quiet_days: Few,
  has_order_today: Bool,
  min_shelf_days: Few,
  supplies: List<Supply>,
}

fn Case.feed(self) -> Text {
  var feed =
    product(@min_shelf_days) + receipt(-2 - @quiet_days, "OLD", @ordered + 1) + order(-1, @ordered)
  for at, supply in @supplies.first_items(8) {
    feed += if supply.due is some(due) {
      purchase("P{at}", supply.units * 2, due, supply.expires, batch: "B{at}")
    } else {
      receipt(0, "B{at}", supply.units * 2, supply.expires)
    }

    if supply.is_recalled and at < 2 { feed += recall(0, "B{at}") }
  }

  if @has_order_today { feed + order(0, 1) } else { feed }
}

// This is far enough to see every day that a suggestion below can cover.
fn look(feed: Str) -> Outlook { outlook.assess(position(feed), today, 60) }

test "in the feed, a suggestion leaves no covered day short, and a pack fewer does" (
  case: Case,
  lead_days: Few,
  spare_life: Few,
  pack: Few,
  cover: Few,
  reach: Few,
) {
  life_days = case.min_shelf_days + spare_life * 3
  terms = Terms {
    lead_days,
    life_days,
    pack_units: pack / 2 + 1,
    cover_days: cover * 3 + 1,
    safety_days: 0,
  }

  (feed, horizon) = (case.feed(), reach * 3 + 1)
  before = look(feed)
  order_in = before.days[lead_days..lead_days + horizon].find_where(day => day.is_short)
  suggested = suggest(position(feed), terms, today, horizon)
  expect suggested.map(each => each.order_by - today) == order_in
  found = suggested else return

  due = found.due - today
  expect found.due == found.order_by + lead_days and found.units % terms.pack_units == 0
  end = min(due + terms.cover_days, due + life_days - case.min_shelf_days + 1)
  bought = look(feed + purchase("NEW", found.units, due, due + life_days))
  fewer = look(feed + purchase("NEW", found.units - terms.pack_units, due, due + life_days))
  expect not bought.days[due..end].any(day => day.is_short)
  expect fewer.days[due..end].any(day => day.is_short)

  expect found.added_waste == bought.waste() - before.waste()
  expect found.short_before
    == if due == 0 { 0 } else { outlook.assess(position(feed), today, due).unmet() }
}

test "safety days move the same purchase to the earliest day that leaves its days covered" (
  case: Case,
  lead_days: Few,
  spare_life: Few,
  pack: Few,
  cover: Few,
  safety: Few,
  reach: Few,
) {
  life_days = case.min_shelf_days + spare_life
  plain = Terms {
    lead_days,
    life_days,
    pack_units: pack / 2 + 1,
    cover_days: cover + 1,
    safety_days: 0,
  }

  (feed, horizon, safety_days) = (case.feed(), reach * 3 + 1, safety * 2)
  suggested = suggest(position(feed), Terms { ..plain, safety_days }, today, horizon)
  unmoved = suggest(position(feed), plain, today, 40) else {
    expect suggested is none
    return
  }

  start = unmoved.due - today
  end = start + min(plain.cover_days, spare_life + 1)
  var earliest = start
  for early in 1..=min(safety_days, unmoved.order_by - today) {
    tried = look(feed + purchase("NEW", unmoved.units, start - early, start - early + life_days))
    if not tried.days[start..end].any(day => day.is_short) { earliest = start - early }
  }

  expect (suggested is not none) == (earliest - lead_days < horizon)
  found = suggested else return

  bought = look(feed + purchase("NEW", found.units, earliest, earliest + life_days))
  fewer =
    look(feed + purchase("NEW", found.units - plain.pack_units, earliest, earliest + life_days))
  expect found == Suggestion {
    ..unmoved,
    order_by: today + earliest - lead_days,
    due: today + earliest,
    added_waste: bought.waste() - look(feed).waste(),
  }

  expect not bought.days[earliest..end].any(day => day.is_short)
  expect fewer.days[start..end].any(day => day.is_short)
}

test "safety days change no stock figure, strip or problem" (case: Case, safety: Few) {
  terms = "lead_days=2 life_days=9"
  without = product(case.min_shelf_days, day: 0, terms: terms)
  with_safety = product(case.min_shelf_days, day: 0, terms: "{terms} safety_days={safety}")
  expect look(case.feed() + with_safety) == look(case.feed() + without)
}
