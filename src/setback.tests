import ./lines { position, product, purchase, receipt }

fn setbacks(feed: Str, day: Int = 0) -> Set<Setback> {
  position(product() + feed, day).setbacks.value
}

test "a line that's worse in one way is a setback, even if it's better in the others" {
  change =
    each(purchase("P1", 99, 4, 901), purchase("P1", 101, 6, 901), purchase(" p1", 101, 4, 899))
  expect setbacks(purchase("P1", 100, 5, 900) + change + change).size == 1
}

test "a sound or empty receipt, a batch's name or another purchase isn't a setback" {
  change = each(
    receipt(0, "B1", 30, purchase: "P1"),
    receipt(0, "B1", 0, 899, purchase: "P1"),
    purchase("P1", 100, 5, batch: "B1"),
    purchase("P2", 0, 9),
  )
  expect setbacks(purchase("P1", 100, 5) + change).is_empty()
}

test "lines are compared in the order of their dates, and each waits for its day" {
  feed = purchase("P1", 0, 5, day: 1) + purchase("P1", 100, 5, day: 0)
  expect setbacks(feed).is_empty() and setbacks(feed, day: 1).size == 1
}

test "the same cancellation twice in a day is two setbacks" {
  expect setbacks((purchase("P1", 100, 5) + purchase("P1", 0, 5)).repeat(2)).size == 2
}

test "removing an old setback neither disguises a new one nor changes the rest" {
  first = purchase("P1", 100, 5) + purchase("P1", 0, 5)
  second = purchase("P2", 100, 5) + purchase("P2", 0, 5)
  expect not setbacks(first).has_all(setbacks(second))
  expect setbacks(first + second).has_all(setbacks(second))
}

test "a receipt is compared with its purchase's last line before it, if there is one" {
  (promise, unit) = (purchase("P1", 100, 5, 900), receipt(0, "B1", 1, 900, "p1"))
  longer = purchase("P1", 100, 5, 901, day: 0)
  expect setbacks(promise + longer + unit).size == 1
  expect setbacks(unit + purchase("P1", 100, 5, 901) + unit).size == 2
  expect setbacks(each("", promise) + unit + longer).is_empty()
}

test "a receipt isn't taken for a purchase line that had the same figures" {
  promise = purchase("P1", 100, 0, 900)
  recorded = setbacks(promise + purchase("P1", 100, 0, 20, day: 0))
  expect not recorded.has_all(setbacks(promise + receipt(0, "B1", 100, 20, "P1")))
}
