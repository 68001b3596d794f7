import ./lines { order, position, product, purchase, recall, receipt, selling, today }

fn Position.units_on_hand(self) -> List<Size> { @on_hand.map(lot => lot.units) }

test "orders come out of the batch that expires first" {
  found = position(
    product() + receipt(-3, "late", 50, 200) + receipt(-3, "soon", 20, 100) + order(-2, 15)
  )
  expect found.on_hand.map(lot => (lot.batch, lot.units)) == [("SOON", 5), ("LATE", 50)]
}

test "events count by their dates, wherever they are in the feed" {
  found = position(order(-1, 10) + receipt(-2, "B1", 30) + product(day: 0))
  expect found.units_on_hand() == [20] and found.rate == 10_000
}

test "an order that couldn't be filled is demand, and isn't owed" {
  found = position(product() + order(-2, 10) + receipt(0, "B1", 30))
  expect found.units_on_hand() == [30] and found.rate == 10_000
}

test "a quiet day lowers the estimate only if there was stock to sell" {
  start = product(30) + receipt(-11, "B1", 100, 900) + order(-10, 20)
  expect position(start).rate == 2000
  expect position(start + order(-9, 20) + recall(-8, "B1")).rate == 20_000
  expect position(product(30) + receipt(-11, "B1", 100, 20) + order(-10, 20)).rate == 20_000
  expect position(product(30) + receipt(-11, "B1", 25) + order(-10, 20) + order(-9, 5)).rate
    == 20_000
}

test "a day on which stock ran out and came back doesn't lower the estimate" {
  feed = product() + receipt(-3, "B1", 22) + order(-2, 20) + order(-1, 2) + receipt(-1, "B2", 90)
  expect position(feed).rate == 20_000 and position(feed).whole_days == 1
}

test "today's orders so far can raise the estimate, and can't lower it" {
  expect position(selling(10, 100) + order(0, 2)).rate == 10_000
  busy = position(selling(10, 100) + order(0, 30))
  expect busy.rate == 20_000 and busy.ordered_today == 30
}

test "a recall stops sales from its date, even of units that come after it" {
  feed =
    product() + recall(-5, "b1") + receipt(-4, "B1", 10, 50) + receipt(-4, "B2", 10) + order(-3, 4)
  expect position(feed).units_on_hand() == [10, 6]
}

test "an event that's dated later waits, but a recall doesn't" {
  found = position(selling(10, 100) + order(1, 50) + receipt(2, "B2", 9) + recall(3, "B1"))
  expect found.units_on_hand() == [100] and found.policy.recalled.has("B1") and found.waiting == 3
}

test "a new minimum shelf life doesn't rewrite the past" {
  found = position(product(0) + receipt(-5, "B1", 30, 20) + order(-4, 10) + product(60, day: -2))
  expect found.units_on_hand() == [20] and found.policy.min_shelf_days == 60
}

test "a batch leaves the warehouse after its expiry date" {
  feed = product() + receipt(-5, "B1", 30, 0)
  expect position(feed).units_on_hand() == [30] and position(feed, 1).on_hand.is_empty()
}

test "a purchase is expected until it's received or canceled" {
  start = product() + purchase("P1", 100, 5)
  expect position(start + purchase("P1", 80, 9)).expected.map(lot => (lot.units, lot.arrives))
    == [(80, today + 9)]
  expect position(start + receipt(0, "B1", 30, purchase: "p1")).expected[0].units == 70
  expect position(start + receipt(0, "B1", 120, purchase: "P1")).expected.is_empty()
  expect position(start + purchase("P1", 0, 5)).expected.is_empty()
}

test "a product that nothing describes has no position" {
  expect replay([event.parse(order(0, 1))], today) is none
}
