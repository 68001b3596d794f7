// A Session runs the view with no terminal.
import ./board { Board }
import ./lines { order, product, purchase, recall, receipt, selling, today }
import ./outlook { assess }

const escape = "\x1b"
const left = "\x1b[D"
const right = "\x1b[C"
const down = "\x1b[B"

type Desk { app: App, session: ui.Session }

fn Desk.new(feed: Str, size: (Int, Int) = (80, 24)) -> Desk {
  var app = App.new(Board.new(today, 20))
  app.catch_up(feed)
  Desk { app, session: ui.Session.new(size, theme) }
}

fn Desk.press(edit self, keys: Str) -> tui.Frame {
  @session.send_keys(keys)
  @session.render((edit provider) => with ui.View = edit provider {
    show(edit @app)

    // This stands in for main, which would save it first.
    if @app.request.take() is some(request) {
      var changed = copy @app.acknowledged
      changed.apply(request)
      @app.set_acknowledged(changed)
    }
  })
}

fn Desk.screen(edit self, keys: Str = "") -> Text { @press(keys).text() }

fn Desk.highlighted(edit self, keys: Str = "") -> Text { ui.highlighted_text(@press(keys)).trim() }

// Aspirin lasts, Baclofen runs out and Codeine expires.
fn three_products() -> Text {
  selling(10, 900)
    + selling(10, 50, code: "B", name: "Baclofen")
    + purchase("P1", 500, 8, code: "B")
    + selling(10, 500, expires: 11, code: "C", name: "Codeine")
}

test "each product has its figures and its strip, with the first shortage on top" {
  var desk = Desk(three_products())
  expect desk.screen().lines()[2..6].map(line => line.trim_end()) == [
    "  Product               Stock  A day  Waste   Short  ▏7 Jan",
    "! Baclofen                 50   10.0      -   in 5d  ▆▆▆▆▆░░░▲▆▆▆▆▆▆▆▆▆▆▆",
    "! Codeine                 500   10.0    380  in 12d  ▆▆▆▆▆▆▆▆▆▆▆▼░░░░░░░░",
    "  Aspirin                 900   10.0      -       -  ▆▆▆▆▆▆▆▆▆▆▆▆▆▆▆▆▆▆▆▆",
  ]
}

test "the selection stays on its product when the list is reordered" {
  var desk = Desk(three_products())
  expect desk.highlighted(down).starts_with("Codeine")
  desk.app.catch_up(three_products() + recall(0, "B1"))
  expect desk.highlighted().starts_with("Codeine") and desk.app.products.codes == ["A", "B", "C"]
}

test "the board's keys fit on one line of 80 columns" {
  var desk = Desk(three_products())
  expect desk.screen().lines()[23].starts_with("a acknowledge")
}

test "an empty feed and a bad line are both explained" {
  var desk = Desk("oops\n")
  expect desk.screen().contains("no products yet") and desk.screen().contains("Line 1 was skipped")
}

test "s goes through the orders, and selects the top product" {
  var desk = Desk(three_products())
  expect desk.screen().contains("3 products, by first shortage")
    and desk.app.products.codes == ["B", "C", "A"]
  expect desk.highlighted("s").starts_with("Codeine") and desk.app.products.codes == ["C", "A", "B"]
  expect desk.screen("s").contains("by name") and desk.app.products.codes == ["A", "B", "C"]
  expect desk.highlighted("s").starts_with("Baclofen")
}

test "/ finds products by name or code, and its letters aren't shortcuts" {
  var desk = Desk(three_products() + selling(1, 1, code: "QS7", name: "Éther"))
  expect desk.screen("/qs").contains("1 of 4 products") and desk.app.products.codes == ["QS7"]
  expect not desk.session.has_quit() and desk.app.sorting == :shortage
  expect desk.screen("\x7f\x7féTH\r").contains(`matching "éTH"`)
    and desk.app.products.codes == ["QS7"]
  expect desk.highlighted(escape).starts_with("Éther") and desk.app.products.codes.size == 4
  expect desk.screen("/qs7\u{a0}\r").contains("1 of 4 products")
  expect desk.screen("/zz\r").contains("0 of 4 products")
}

test "a product's page accounts for each of its lots" {
  var desk = Desk(
    selling(10, 500, expires: 11)
      + receipt(0, "B2", 70)
      + recall(0, "B2")
      + purchase("P1", 100, 15)
      + order(3, 1)
  )
  page = desk.screen("\r")
  for expected in [
    "500 units available. Demand is 10.0 a day, from 1 full day with stock.",
    "1 line of the feed is dated after today.",
    "Short of 30 units from 19 Jan to 21 Jan",
    "70 units of batch B2 recalled",
    "380 units of batch B1 can't be sold in time",
    "Lot                       Due     Expires     Sell by Units Sold Expired Left",
    "batch B1                           18 Jan      18 Jan   500  120     380    0",
    "delivery P1            22 Jan 25 Jun 2029 25 Jun 2029   100   50       0   50",
    "Total                                                   600  170     380   50",
    "batch B2                      25 Jun 2029    recalled    70    -       -    -",
  ] {
    expect page.contains(expected)
  }

  expect desk.screen(escape).contains("1 product, by")
}

test "a page says so if its product leaves the feed" {
  var desk = Desk(three_products())
  _ = desk.press("\r")
  desk.app.catch_up("")
  expect desk.screen().contains("B is no longer in the feed.")
}

test "an earlier delivery closes the gap, in the trial only" {
  var desk = Desk(three_products())
  before = copy desk.app.board
  expect desk.screen("t{left}").contains("First shortage 12 Jan → 12 Jan, units short 30 → 20")
  tried = desk.screen(left + left)
  expect tried.contains("Trial: P1 on 12 Jan (due 15 Jan)")
  expect tried.contains("First shortage 12 Jan → none, units short 30 → 0, waste 0 → 0")
  expect desk.screen(escape).contains("Short of 30 units from 12 Jan to 14 Jan")
  expect desk.app.board == before
}

test "a trial's date stays between today and the horizon" {
  var desk = Desk(three_products())
  expect desk.screen("t<<<").contains("P1 on 7 Jan")
  expect desk.screen(">>>>{right}").contains("P1 on 27 Jan")
}

test "t goes through the deliveries, keeps each one's date and starts a late one from today" {
  var desk = Desk(selling(10, 0) + purchase("P2", 50, 10) + purchase("P1", 50, -3))
  expect desk.screen("t").contains("P1 on 7 Jan (due 4 Jan)")
  expect desk.screen("{right}t<").contains("P2 on 10 Jan (due 17 Jan)")
  expect desk.screen("t").contains("P1 on 8 Jan") and desk.screen().contains("short 150 → 100")
}

test "a trial follows the feed" {
  var desk = Desk(three_products())
  _ = desk.press("t<")
  desk.app.catch_up(three_products() + receipt(0, "B2", 500, purchase: "P1", code: "B"))
  expect desk.screen(right).contains("P1 is no longer expected")
}

test "with no delivery to try, t says so for a moment" {
  var desk = Desk(selling(10, 50))
  expect desk.screen("t").contains("No delivery of Aspirin is expected")
  desk.session.advance(notice_time)
  expect not desk.screen().contains("No delivery")
}

test "on the board, a acknowledges the problem that's shown, one at a time" {
  var desk = Desk(three_products())
  expect desk.screen(down).contains("! Short of 80 units from 19 Jan onward (and 1 more)")
  expect desk.screen("a").contains("! 380 units of batch B1")
    and desk.screen().contains("! Codeine")
  expect desk.screen("a").contains("✓ Codeine") and desk.screen().contains("! Baclofen")
}

test "on a page, a acknowledges the selected problem and u reopens it" {
  var desk = Desk(three_products())
  page = desk.screen("{down}\r{down}a")
  expect page.contains("! Short of 80 units") and page.contains("✓ 380 units")
  expect desk.screen("u").contains("! 380 units")
}

test "an acknowledged problem comes back when the delivery slips" {
  var desk = Desk(three_products())
  expect desk.screen("a").contains("✓ Baclofen")
  desk.app.catch_up(three_products() + purchase("P1", 500, 9, code: "B"))
  expect desk.screen().contains("! Baclofen")
}

test "when a shortage with no end is split, just a part that starts over a week later is open" {
  (units, second) =
    each((40, "✓ Short of 80 units from 19 Jan"), (50, "! Short of 70 units from 20 Jan"))
  var desk = Desk(selling(10, 50))
  expect desk.screen("\ra").contains("✓ Short of 150 units from 12 Jan onward")
  desk.app.catch_up(selling(10, 50) + purchase("P1", units, 8))
  expect desk.screen().contains("✓ Short of 30 units") and desk.screen().contains(second)
}

test "acknowledged waste, recalls and late deliveries come back only when they're clearly worse" {
  (start, shown, about_the_same, worse) = each(
    (
      receipt(-1, "B1", 100, 5),
      "100 units of batch B1 can't be sold in time",
      receipt(0, "B1", 10, 5),
      receipt(0, "B1", 1, 5),
    ),
    (
      receipt(-1, "B1", 100) + recall(0, "B1"),
      "100 units of batch B1 recalled",
      recall(0, "B1"),
      receipt(0, "B1", 1),
    ),
    (
      purchase("P1", 100, -2),
      "Delivery P1 was due on 5 Jan",
      purchase("P1", 90, -2),
      purchase("P1", 90, -1),
    ),
  )
  var desk = Desk(product() + start)
  expect desk.screen().contains("! {shown}") and desk.screen("a").contains("✓ Aspirin")
  desk.app.catch_up(product() + start + about_the_same)
  expect desk.screen().contains("✓ Aspirin")
  desk.app.catch_up(product() + start + about_the_same + worse)
  expect desk.screen().contains("! Aspirin") and not desk.screen("\r").contains("✓")
}

test "a works after a trial that had no problems" {
  var desk = Desk(three_products())
  expect desk.screen("t<").contains("First shortage 12 Jan → none")
  expect desk.screen(escape).contains("! Short of 30 units")
  expect desk.screen("a").contains("✓ Short of 30 units")
}

type PageStep = try_a_week_earlier | try_a_week_later | close_the_gap | open_the_gap | press_down

test "a and u work on a page, however its problems have come and gone" (steps: List<PageStep>) {
  with_gap = selling(10, 50) + purchase("P1", 500, 8)
  var desk = Desk(with_gap)
  _ = desk.press("\r")
  for step in steps.first_items(20) {
    match step {
      :try_a_week_earlier => for keys in ["t<", escape] { _ = desk.press(keys) }
      :try_a_week_later => for keys in ["t>", escape] { _ = desk.press(keys) }
      :close_the_gap => desk.app.catch_up(with_gap + receipt(0, "B2", 30))
      :open_the_gap => desk.app.catch_up(with_gap)
      :press_down => _ = desk.press(down)
    }

    if desk.screen().contains("Short of") {
      expect desk.screen("a").contains("✓ Short of") and desk.screen("u").contains("! Short of")
    }
  }
}

test "nothing can be acknowledged in a trial" {
  var desk = Desk(three_products())
  _ = desk.press("t>a")
  expect desk.app.acknowledged == App.new(desk.app.board).acknowledged
}

test "o lists only the products that have an open problem" {
  var desk = Desk(three_products())
  expect desk.screen("o").contains("2 of 3 products (only open problems)")
  expect desk.highlighted("a").starts_with("Codeine") and desk.app.products.codes == ["C"]
  desk.app.catch_up(three_products() + recall(0, "B1", code: "B"))
  expect desk.app.products.codes == ["B", "C"]
  expect desk.screen("o").contains("3 products, by")
}

test "w lists every warning" {
  var desk = Desk(three_products() + "oops\n" + order(0, 1, "Z"))
  expect desk.screen().contains("2 warnings (press w). Line 11 was skipped")
  expect desk.screen("w").contains("Z isn't shown, since it has no product line")
  expect not desk.screen(escape).contains("Z isn't shown")
}

type Recent = Int where -8 <= it <= 2

// Product B has no product line.
type FeedStep =
  | order(Recent, is_of_b: Bool)
  | other_lines(Recent)
  | drop_first_line
  | move_day(Recent)

test "each screen has the alarm just while the latest order up to today is over 3 days old" (
  steps: List<FeedStep>,
  is_on_page: Bool,
) {
  var desk = Desk(product()), day = 0, written = List<(Text, Int?)>()
  if is_on_page { _ = desk.press("\r") }
  for step in steps.first_items(20) {
    match step {
      :order(offset, is_of_b) =>
        written.push((order(day + offset, 1, if is_of_b { "B" } else { "A" }), day + offset))
      :other_lines(offset) =>
        written.push((receipt(day + offset, "B1", 9) + recall(day + offset, "B1"), none))
      :drop_first_line => if written.size > 0 { _ = written.remove(0) }
      :move_day(offset) => day -= offset
    }

    desk.app.set_today(today + day)
    desk.app.catch_up(product() + written.map(line => line.0).join(""))
    latest = written.filter_map(line => line.1).filter(ordered => ordered <= day).max()
    if latest is some(ordered) and day - ordered >= 4 {
      since = calendar.near_day(today + ordered, today + day)
      expect desk.screen().contains("No orders since {since}. If the feed has stopped")
    } else {
      expect not desk.screen().contains("No orders")
    }
  }
}

fn two_to_buy() -> Text {
  three_products()
    + product(code: "B", name: "Baclofen", terms: "lead_days=2 life_days=100")
    + product(code: "C", name: "Codeine", terms: "lead_days=10 life_days=100")
}

test "Enter opens a page from the buying list, and Esc goes back a step at a time" {
  var desk = Desk(two_to_buy())
  board = desk.screen("/asp\r")
  expect desk.screen("b").lines()[1..5].map(line => line.trim_end()) == [
    "Buying list: 2 products, by order day",
    "Product                                       Units      Order by           Due",
    "Codeine                                         300         9 Jan        19 Jan",
    "Baclofen                                         30        10 Jan        12 Jan",
  ]

  list = desk.screen("{down}a")
  expect list.contains("Buy 30 units by 10 Jan, due 12 Jan.")
  expect desk.screen("\r").contains("! Short of 30 units")
  expect desk.screen(escape) == list and desk.screen(escape) == board
}

test "the buying list follows the feed and the date, and its selection stays on its product" {
  var desk = Desk("")
  expect desk.screen("b\r").contains("Nothing to buy")
  desk.app.catch_up(two_to_buy())
  expect desk.highlighted().starts_with("Codeine")
  desk.app.catch_up(two_to_buy() + product(code: "B", name: "Baclofen", terms: "lead_days=5"))
  expect desk.highlighted().starts_with("Codeine") and desk.app.buying_list?.selected == 1
  desk.app.set_today(today + 9)
  expect desk.highlighted().lines().last() == "Codeine"
    and desk.screen().contains("by 16 Jan, due 26 Jan")
  desk.app.catch_up("")
  expect desk.screen().contains("Nothing to buy")
}

test "a long name doesn't hide a row's units or its order day" {
  var desk = Desk(
    product(name: "Aspirin ".repeat(20), terms: "lead_days=2 life_days=100")
      + order(-1, 4_000_000_000)
  )
  expect desk.screen("b").lines()[3].contains(" 120,000,000,000         7 Jan")
}

test "n joins a trial, and its purchase is chosen and moved like any delivery" {
  var desk = Desk(two_to_buy())
  expect desk.screen("t{left}n")
    .contains("new purchase of 30 units on 12 Jan, which expires on 22 Apr.")
  expect desk.screen("<").contains("30 units on 7 Jan, which expires on 17 Apr.")
  expect desk.screen("t+").contains("Trial: P1 on 14 Jan (due 15 Jan)")
  expect desk.screen(each("t", "n")).contains("new purchase of 31 units on 7 Jan")
  expect desk.screen("n").count("delivery (new)") == 1
  expect desk.screen().contains("Buy 30 units by 10 Jan, due 12 Jan.")
}

test "with no suggestion, n tries one pack at the lead time, and - stops there" {
  terms = "lead_days=30 life_days=100 pack_units=12 safety_days={each(0, 3)}"
  var desk = Desk(selling(10, 900) + product(terms: terms))
  expect desk.screen("\rn").contains("new purchase of 12 units on 6 Feb")
  expect desk.screen("++").contains("new purchase of 36 units")
  expect desk.screen("---t<>>").contains("new purchase of 12 units on 6 Feb")
  expect not desk.screen().contains("No delivery")
}

test "a trial's new purchase follows the product's terms" {
  var desk = Desk(two_to_buy())
  _ = desk.press("\rn")
  desk.app.catch_up(two_to_buy() + product(code: "B", name: "Baclofen", terms: "pack_units=25"))
  expect desk.screen().contains("purchase of 50 units") and desk.screen("-").contains("of 25 units")
  desk.app.catch_up(three_products())
  expect desk.screen("+{right}").contains("(new) is no longer expected")
  expect desk.screen("t").contains("Trial: P1")
}

test "a trial's new purchase has the problems that it would have in the feed" {
  feed = selling(10, 50)
    + product(terms: "lead_days=2 life_days=100 pack_units=2000")
    + purchase("P1", 20, each(4, 7, 9), 107)
  var desk = Desk(feed)
  _ = desk.press("\rn<>")
  trial = desk.app.page?.trial else panic("n starts a trial")
  tried = assess(trial.applied_to(lines.position(feed)), today, 20)
  bought = assess(lines.position(feed + purchase("(new)", 2000, 7, 107)), today, 20)
  expect tried.problems.map(problem => problem.describe(today).upper_ascii())
    == bought.problems.map(problem => problem.describe(today).upper_ascii())
}

fn troubled_products() -> Text {
  two_to_buy()
    + purchase("P2", 40, -2, code: "B")
    + purchase("P3", 40, 3, expires: -700_000, code: "B")
    + recall(0, "B1")
    + "oops\n"
}

test "no keys or clicks change the forecast, or move the selection off the list" (
  choices: List<u8>,
) {
  var desk = Desk(troubled_products())
  before = copy desk.app.board
  _ = desk.press("")
  for choice in choices.first_items(60) {
    events = desk.session.active_events()
    desk.session.send_event(events[choice % events.size])
    _ = desk.press("")
    expect desk.app.products.codes.is_empty()
      or desk.app.products.selected < desk.app.products.codes.size
  }

  expect desk.app.board == before
}

test "every screen can be drawn at any size" (columns: u8, rows: u8) {
  var desk = Desk(troubled_products(), (Int(columns), Int(rows)))
  for keys in ["", down, "\r", "t", "t", escape, escape, "b", "\r", "n", "t", "t", "w"] {
    _ = desk.press(keys)
  }
}

test "the largest demand can be shown over the longest horizon, at the end of the calendar" {
  day = (Date.of(9988, 12, 31) else panic("that's a date")).day_number() - today
  var desk = Desk("")
  desk.app = App.new(Board.new(today + day, 3660))
  desk.app.catch_up(
    product()
      + purchase("P1", 1, day + 3659, day + 4000)
      + order(day - 1, 4_000_000_000).repeat(249)
  )
  expect desk.screen().contains("Short of 3,645,359,999,999,999 units")
  expect desk.screen("t>").contains("P1 on 8 Jan 9999")
}

test "a purchase can be suggested and tried on the longest terms, past the end of the calendar" {
  day = (Date.of(9988, 12, 31) else panic("that's a date")).day_number() - today
  var desk = Desk("")
  desk.app = App.new(Board.new(today + day, 3660))
  desk.app.catch_up(
    product(terms: "lead_days=365 life_days=3660 cover_days=365")
      + receipt(day - 2, "B1", 9000, expires: day + 4017)
      + order(day - 1, 1)
  )
  expect desk.screen("b").contains("Buy 365 units by 1 Jan 9999, due 1 Jan 10000.")
  expect desk.screen("\rn").contains("8 Jan 10010")
}
