import ./lines { order, position, product, purchase, recall, receipt, selling, today }

fn Position.units_on_hand(self) -> List<Size> { @on_hand.map(lot => lot.units) }

test "orders come out of the batch that expires first" {
  found = position(
    product() + receipt(-3, "late", 50, 200) + receipt(-3, "soon", 20, 100) + order(-2, 15)
  )
  expect found.on_hand.map(lot => (lot.batch, lot.units)) == [("SOON", 5), ("LATE", 50)]
}

test "events count by their dates, wherever they are in the feed" {
  found = position(order(-1, 10) + receipt(-2, "B1", 30) + product(day: 0))
  expect found.units_on_hand() == [20] and found.rate == 10_000
}

test "an order that couldn't be filled is demand, and isn't owed" {
  found = position(product() + order(-2, 10) + receipt(0, "B1", 30))
  expect found.units_on_hand() == [30] and found.rate == 10_000
}

test "a quiet day lowers the estimate only if there was stock to sell" {
  start = product(30) + receipt(-11, "B1", 100, 900) + order(-10, 20)
  expect position(start).rate == 2000
  expect position(start + order(-9, 20) + recall(-8, "B1")).rate == 20_000
  expect position(product(30) + receipt(-11, "B1", 100, 20) + order(-10, 20)).rate == 20_000
  expect position(product(30) + receipt(-11, "B1", 25) + order(-10, 20) + order(-9, 5)).rate
    == 20_000
}

test "a day on which stock ran out and came back doesn't lower the estimate" {
  feed = product() + receipt(-3, "B1", 22) + order(-2, 20) + order(-1, 2) + receipt(-1, "B2", 90)
  expect position(feed).rate == 20_000 and position(feed).whole_days == 1
}

test "today's orders so far can raise the estimate, and can't lower it" {
  expect position(selling(10, 100) + order(0, 2)).rate == 10_000
  busy = position(selling(10, 100) + order(0, 30))
  expect busy.rate == 20_000 and busy.ordered_today == 30
}

test "a recall stops sales from its date, even of units that come after it" {
  feed =
    product() + recall(-5, "b1") + receipt(-4, "B1", 10, 50) + receipt(-4, "B2", 10) + order(-3, 4)
  expect position(feed).units_on_hand() == [10, 6]
}

test "an event that's dated later waits, but a recall doesn't" {
  found = position(selling(10, 100) + order(1, 50) + receipt(2, "B2", 9) + recall(3, "B1"))
  expect found.units_on_hand() == [100] and found.policy.recalled.has("B1") and found.waiting == 3
}

test "a recall keeps its date just if that's at most a day after the latest order above it" {
  start = selling(10, 100)
  expect position(start + order(4, 1, "B") + order(0, 1, "B") + recall(5, "B1"), 50).rate == 1667
  expect position(start + order(3, 1, "B") + recall(5, "B1"), 50).rate == 2500
  expect position(start + recall(5, "B1") + order(4, 1, "B"), 50).rate == 10_000
}

test "a recall with no order above it keeps its date, though its batch is held back at once" {
  feed = recall(5, "B1") + selling(10, 100)
  expect position(feed).policy.recalled.has("B1") and position(feed).rate == 10_000
  expect position(feed, 1).rate == 5000
  expect position(feed, 5).rate == position(feed, 50).rate
}

test "a rush from before there was stock counts until 28 days with stock have followed it" {
  feed = product() + order(-2, 290) + receipt(-1, "B1", 5)
  expect position(feed, 27).rate == 10_358 and position(feed, 28).rate == 0
}

test "stock that was received on an unknown date is quick to replay" {
  year_one = -719_162 - today
  for units in 1..=2000 {
    found = position(product() + receipt(year_one, "B1", units + 28) + order(-1, 28))
    expect found.units_on_hand() == [units] and (found.rate, found.whole_days) == (1000, 28)
  }
}

test "the largest orders can end the longest run without stock" {
  feed = product() + order(-719_162 - today, 1) + order(0, 4_000_000_000).repeat(249)
  expect position(feed).rate == 996_000_000_001_000.ceil_div(719_163 + today)
}

test "a new minimum shelf life doesn't rewrite the past" {
  found = position(product(0) + receipt(-5, "B1", 30, 20) + order(-4, 10) + product(60, day: -2))
  expect found.units_on_hand() == [20] and found.policy.min_shelf_days == 60
}

test "a batch leaves the warehouse after its expiry date" {
  feed = product() + receipt(-5, "B1", 30, 0)
  expect position(feed).units_on_hand() == [30] and position(feed, 1).on_hand.is_empty()
}

test "a purchase is expected until it's received or canceled" {
  start = product() + purchase("P1", 100, 5)
  expect position(start + purchase("P1", 80, 9)).expected.map(lot => (lot.units, lot.arrives))
    == [(80, today + 9)]
  expect position(start + receipt(0, "B1", 30, purchase: "p1")).expected[0].units == 70
  expect position(start + receipt(0, "B1", 120, purchase: "P1")).expected.is_empty()
  expect position(start + purchase("P1", 0, 5)).expected.is_empty()
}

test "a product that nothing describes has no position" {
  expect replay([event.parse(order(0, 1))], today) is none
}

type Name = a | b | c
type Few = Int where 0 <= it <= 6

// `wait` moves the next lines on by some days, and `backdate` puts them before those written.
type Step =
  | describe(min_shelf_days: Few)
  | order(units: Few)
  | order_another_product
  | receive(batch: Name, units: Few, life: Few, is_lasting: Bool, purchase: Name?)
  | buy(id: Name, units: Few, due: Few, batch: Name?)
  | recall(batch: Name)
  | wait(days: Few)
  | backdate(days: Few)

data Dated { day: Int, step: Step }

fn code(name: Name) -> Text { name.name.upper_ascii() }

fn expiry(day: Int, life: Few, is_lasting: Bool) -> Int {
  day + life - 1 + if is_lasting { 60 } else { 0 }
}

fn dated(steps: [Step]) -> List<Dated> {
  var written: List<Dated> = [Dated { day: 2, step: :describe(1) }], day = 0
  for step in steps.first_items(40) {
    match step {
      :wait(days) => day += days
      :backdate(days) => day -= days
      else => written.push(Dated { day, step })
    }
  }

  written
}

fn Dated.line(self) -> Text {
  match @step {
    :describe(days) => product(days, @day)
    :order(units) => order(@day, units)
    :order_another_product => order(@day, 1, "B")
    :receive(batch, units, life, is_lasting, id) => receipt(
      @day,
      batch.name,
      units * 3,
      expiry(@day, life, is_lasting),
      id.map(each => each.name),
    )
    :buy(id, units, due, batch) =>
      purchase(id.name, units * 4, @day + due, batch: batch.map(each => each.name), day: @day)
    :recall(batch) => recall(@day, batch.name)
    :wait(_) | :backdate(_) => ""
  }
}

fn feed_of(written: [Dated]) -> Text { written.map(line => line.line()).join("") }

// Gives each recall the day that it counts from, by the rule in NOTES.md.
fn as_counted(written: [Dated]) -> List<Dated> {
  List.filled_by(written.size, at => {
    line = written[at]
    orders = written[..at].filter(above => above.step is :order(_) | :order_another_product)
    latest = orders.map(above => above.day).max() else return line
    if line.step is :recall(_) and line.day > latest + 1 {
      Dated { ..line, day: latest }
    } else {
      line
    }
  })
}

// `receipt` is the place of the unit's line in the feed.
data Unit { receipt: Size, batch: Name, expires: Int }

// The model goes through every day and follows each unit, as README.md and NOTES.md say.
type Model {
  min_shelf_days: Int,
  shelf: List<Unit> = [],
  recalled: List<Name> = [],
  whole_days: List<(Int, Size)> = [],
  other_days: List<(Int, Size)> = [],
}

fn Model.next_to_sell(self, day: Int) -> Size? {
  var best: Size? = none
  for at, unit in @shelf {
    if @recalled.has(unit.batch) or unit.expires - day < @min_shelf_days { continue }
    if best is some(other) and @shelf[other].expires <= unit.expires { continue }
    best = at
  }

  best
}

fn Model.live_through(edit self, written: [Dated], day: Int, is_today: Bool) {
  var ordered = 0, always_had_stock = @next_to_sell(day) is not none
  for at, line in written {
    if line.day != day { continue }
    match line.step {
      :describe(days) => @min_shelf_days = days
      :order(units) => {
        ordered += units
        for _ in 0..units { _ = @shelf.remove(@next_to_sell(day) else break) }
      }
      :receive(batch, units, life, is_lasting, _) => @shelf.grow_by(units * 3, Unit {
        receipt: at,
        batch,
        expires: expiry(day, life, is_lasting),
      })
      :recall(batch) => @recalled.push(batch)
      :order_another_product | :buy(_, _, _, _) | :wait(_) | :backdate(_) => {}
    }

    if @next_to_sell(day) is none { always_had_stock = false }
  }

  if always_had_stock and not is_today {
    @whole_days.push((day, ordered))
  } else {
    @other_days.push((day, ordered))
  }

  @shelf.retain(unit => unit.expires >= day)
}

fn Model.after(written: [Dated], last_day: Int) -> Model {
  first = written.filter(line => line.step is :describe(_)).min_by(line => line.day)
  some(:describe(min_shelf_days)) = first?.step else panic("there's a product line")
  var model = Model { min_shelf_days }
  for day in min(written.map(line => line.day).min() else 0, last_day)..=last_day {
    model.live_through(written, day, is_today: day == last_day)
  }

  model
}

fn Model.rate(self) -> Rate { max(@average(), @least_rate()) }

fn Model.least_rate(self) -> Rate {
  if @whole_days.last_items(28).any(day => day.1 > 0) { return 0 }
  latest = @whole_days.find_last_where(day => day.1 > 0) else return 0
  since = @whole_days[latest..]
  if since.size > 182 { 0 } else { (since[0].1 * 1000).ceil_div(since.size) }
}

// Tries every way for the runs of other days to join the average.
fn Model.average(self) -> Rate {
  recent = @whole_days.last_items(28)
  others = @other_days.filter(other => recent.size < 28 or other.0 > recent[0].0)

  // The most units that any choices give, by the number of their days.
  var most = Map.of_pairs([(recent.size, recent.sum(day => day.1))])
  for run in unbroken_runs(others) {
    first = run.find_where(ordered => ordered > 0) else continue
    for days, units in copy most {
      var total = units
      for at, ordered in run[first..] {
        total += ordered
        edit best = most.get_or_insert(days + at + 1, total)
        best = max(best, total)
      }
    }
  }

  most
      .filter_map((days, units) => if days > 0 { (units * 1000).ceil_div(days) } else { none })
      .max()
    else 0
}

fn unbroken_runs(days: [(Int, Size)]) -> List<List<Size>> {
  var runs = List<List<Size>>()
  for at, (day, ordered) in days {
    if at == 0 or day != days[at - 1].0 + 1 { runs.push([]) }
    runs[runs.size - 1].push(ordered)
  }

  runs
}

// Returns the units still to come of this purchase, the day that they're due and their batch.
fn outstanding(counted: [Dated], id: Name) -> (Int, Int, Text?)? {
  lines = counted
    .filter(line => line.step is :buy(bought, _, _, _) and bought == id)
    .sorted_by(line => line.day)
  latest = try lines.last()
  :buy(_, units, due, _) = latest.step else panic("it's a purchase")
  named = lines.filter_map(line => if line.step is :buy(_, _, _, batch) { batch } else { none })
  received = counted.sum(line => {
    if line.step is :receive(_, got, _, _, against) and against == id { got * 3 } else { 0 }
  })

  if units * 4 <= received { return none }
  (units * 4 - received, today + latest.day + due, named.last().map(batch => code(batch)))
}

type LastDay = Int where -2 <= it <= 70

test "the replay agrees with a model that follows each unit through each day" (
  steps: List<Step>,
  last_day: LastDay,
) {
  written = dated(steps)
  found = position(feed_of(written), last_day)
  model = Model.after(as_counted(written), last_day)

  shelf = model.shelf.sorted_by(unit => unit.expires)
  expect found.on_hand == shelf.chunks_by(unit => unit.receipt).map(units => Lot {
    batch: code(units[0].batch),
    units: units.size,
    arrives: today + written[units[0].receipt].day,
    expires: today + units[0].expires,
  })

  expect found.policy.min_shelf_days == model.min_shelf_days
  expect (found.rate, found.whole_days) == (model.rate(), min(model.whole_days.size, 28))
  expect found.ordered_today == model.other_days.last()?.1

  counted = written.filter(line => line.day <= last_day)
  expect found.waiting
    == written.count(line => line.day > last_day and line.step != :order_another_product)
  for name in Name.all {
    expect found.policy.recalled.has(code(name)) == written.any(line => line.step == :recall(name))
    expect found.expected
        .first_where(lot => lot.purchase == code(name))
        .map(lot => (lot.units, lot.arrives, lot.batch))
      == outstanding(counted, name)
  }
}

// An order of no units makes the replay go through its day.
test "skipping quiet days changes nothing" (steps: List<Step>, last_day: LastDay) {
  feed = feed_of(dated(steps))
  var every_day = ""
  for day in -240..=last_day { every_day += order(day, 0) }
  expect position(feed + every_day, last_day) == position(feed, last_day)
}

// This doesn't ask the model, or the replay, which days count as without stock. A recall takes a
// day's stock away only once it counts.
test "while there's nothing to sell, the estimate doesn't fall from one day to the next" (
  steps: List<Step>,
) {
  written = dated(steps)
  counted = as_counted(written)
  for day in 0..12 {
    before = position(feed_of(written), day)
    can_sell = before.on_hand.any(lot => {
      lot.expires - (today + day) >= before.policy.min_shelf_days
        and not counted.any(
          line => line.day <= day and line.step is :recall(batch) and lot.batch == code(batch)
        )
    })

    if not can_sell {
      expect position(feed_of(written), day + 1).rate >= before.rate
    }
  }
}

// This doesn't ask which day the recalls count from.
test "putting recalls further ahead changes neither the demand nor the stock" (
  steps: List<Step>,
  delay: Few,
) {
  written = dated(steps)
  end = written.map(line => line.day).max() else panic("there's a product line")
  feed = feed_of(written) + order(end, 1)
  var sooner = copy feed, later = copy feed
  for name in Name.all {
    sooner += recall(end + 2, name.name)
    later += recall(end + 3 + delay, name.name)
  }

  below = order(end + 2, 1)
  expect position(later + below, end + 10) == position(sooner + below, end + 10)
}

type Interval = Int where 1 <= it <= 182

// This doesn't ask the model, or the rule for days that are all quiet.
test "regular orders always leave some demand, and all of theirs if they're four weeks apart" (
  interval: Interval,
  units: u16,
  wait: u8,
) {
  var feed = product() + receipt(-1, "B1", 1_000_000)
  for number in 0..3 { feed += order(number * interval, units) }
  rate = position(feed, 2 * interval + 1 + wait % interval).rate
  expect (rate > 0) == (units > 0)
  expect interval < 28 or rate * interval >= Int(units) * 1000
}

type Often = Int where 1 <= it <= 28

// This doesn't ask which days join the average. The days with stock and those without can each
// have up to one order more than their share.
test "however long a shortage is, regular orders read at most two orders in 28 days too high" (
  interval: Often,
  units: u16,
  unfilled: u8,
) {
  filled = 28 / interval + 1
  var feed = product() + receipt(-1, "B1", filled * units + 1)
  for number in 0..=filled + unfilled { feed += order(number * interval, units) }
  rate = position(feed, (filled + unfilled) * interval).rate
  expect rate <= (Int(units) * 1000).ceil_div(interval) + (Int(units) * 2000).ceil_div(28)
}

type Length = Int where 1 <= it <= 100

// Its stock lasts just to its end. `units` are ordered on its second day.
data Spell { days: Length, has_stock: Bool, units: Few }

// The steps above seldom reach half a year, or a second long wait.
test "the estimate agrees with the model over long spells with and without stock" (
  spells: List<Spell>,
) {
  var feed = product(), model = Model { min_shelf_days: 0 }, start = 0
  for spell in spells.first_items(8) {
    end = start + spell.days
    if spell.has_stock { feed += receipt(start, "B1", 100, expires: end) }
    if spell.units > 0 { feed += order(start + 1, spell.units) }
    for day in start..=end {
      noted = (day, if day == start + 1 { spell.units } else { 0 })
      if spell.has_stock and day > start {
        model.whole_days.push(noted)
      } else {
        model.other_days.push(noted)
      }
    }

    start = end + 1
    expect position(feed, start).rate == model.rate()
  }
}
