import ./lines { date, order, position, product, purchase, recall, receipt, selling, today }
import ./problem { Late, Loss, Recalled, Shortage, Withheld }

fn look(feed: Str) -> Outlook { assess(position(feed), today, 10) }

fn shortage(
  from: Int,
  until: Int?,
  units: Size,
  rate: Rate = 10_000,
  without: Withheld? = none,
) -> Problem {
  var withheld = Map<Withheld, Size>()
  if without is some(lot) { withheld[lot] = 1 }
  :shortage(Shortage {
    from: date(from),
    until: until.map(day => date(day)),
    units,
    rate,
    withheld: Frozen.of(withheld),
  })
}

test "enough stock is no problem" {
  outlook = look(selling(10, 100))
  expect outlook.available == 100
    and outlook.problems.is_empty()
    and outlook.first_shortage() is none
}

test "each gap is a problem, and a delivery ends one" {
  outlook = look(selling(10, 25) + purchase("P1", 30, 5))
  expect outlook.problems == [shortage(2, 4, 25), shortage(8, none, 20)]
  expect outlook.first_shortage() == 2 and outlook.unmet() == 45
  expect outlook.days.find_where(day => day.has_delivery) == 5
}

test "a batch that expires unsold is waste, and leaves a gap" {
  outlook = look(selling(10, 500, expires: 3))
  expect outlook.problems
    == [shortage(4, none, 60), :waste(Loss { lot: "batch B1", units: 460, rate: 10_000 })]
  expect outlook.days[3] == DayState { has_stock: true, is_short: false, has_waste: true }
}

test "a recalled batch isn't available, and isn't counted again as waste" {
  outlook = look(selling(10, 500, expires: 3) + recall(0, "B1"))
  expect outlook.available == 0 and outlook.balances.is_empty()
  expect outlook.problems == [
    shortage(0, none, 100, without: :recalled_receipt("B1", date(-2))),
    :recalled(Recalled { lot: "batch B1", units: 500 }),
  ]
}

test "a delivery of a recalled batch covers nothing" {
  outlook = look(selling(10, 20) + purchase("P1", 500, 1, batch: "B7") + recall(0, "B7"))
  expect outlook.first_shortage() == 2 and outlook.held.map(held => held.reason) == [:recalled]
}

test "short-dated receipts of one batch are one problem" {
  outlook = look(product(30) + receipt(-2, "B1", 5, 20) + receipt(-1, "B1", 7, 20))
  expect outlook.available == 0
    and outlook.problems == [:waste(Loss { lot: "batch B1", units: 12, rate: 0 })]
}

test "a late delivery isn't relied on, but one that's due today is" {
  late = look(selling(10, 20) + purchase("P1", 500, -1))
  expect late.problems == [
    shortage(2, none, 80, without: :late_delivery("P1", date(-1))),
    :late(Late { purchase: "P1", due: date(-1) }),
  ]
  due = look(selling(10, 20) + purchase("P1", 500, 0))
  expect due.problems.is_empty() and due.available == 20
}

test "a recall is the reason given for a lot that's also short-dated or late" {
  outlook = look(
    product(30)
      + receipt(-1, "B1", 5, 29)
      + receipt(-1, "B2", 6, 29)
      + receipt(-1, "B3", 7, 30)
      + purchase("P1", 8, -1, batch: "B1")
      + recall(0, "B1")
  )
  expect outlook.held.map(held => (held.lot.units, held.reason))
    == [(5, :recalled), (6, :short_dated), (8, :recalled)]
  expect outlook.available == 7
}

test "an empty shelf is a gap for a slow seller, and not for a product that nobody orders" {
  slow = product() + receipt(-29, "B1", 9) + order(-28, 1) + order(-1, 1, "B") + recall(0, "B1")
  expect look(slow).problems[0]
    == shortage(0, none, 0, rate: 36, without: :recalled_receipt("B1", date(-29)))
  expect look(product()).problems.is_empty()
}

test "waste is the same problem whatever the horizon" {
  feed = selling(10, 5000, expires: 119) + purchase("P1", 70, 200, expires: 150)
  outlook = assess(position(feed), today, each(1, 119, 120, 201, 3660))
  expect outlook.problems.filter(problem => problem is :waste(_)) == [
    :waste(Loss { lot: "batch B1", units: 3800, rate: 10_000 }),
    :waste(Loss { lot: "delivery P1", units: 70, rate: 10_000 }),
  ]
}

test "a lot is followed for 3,660 days and no more" {
  expect look(product(30) + receipt(0, "B1", 5, expires: 3689)).waste() == 5
  expect look(product(30) + receipt(0, "B1", 5, expires: 3690)).waste() == 0
  expect look(product() + purchase("P1", 5, 3660, expires: 9)).waste() == 0
}
