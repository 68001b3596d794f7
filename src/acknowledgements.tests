import ./app { App }
import ./board { Board }
import ./lines { date, order, product, purchase, recall, receipt, selling, today }
import ./problem { Late, Loss }

fn gap(from: Int, until: Int?, rate: Size = 10_000, units: Size = 1) -> Problem {
  :shortage(Shortage { from: date(from), until: until.map(day => date(day)), units, rate })
}

fn waste(lot: Str, units: Size) -> Problem { :waste(Loss { lot, units }) }

fn recalled(lot: Str, units: Size, delivery_batch: Text? = none) -> Problem {
  :recalled(problem.Recalled { lot, units, delivery_batch })
}

fn late(purchase: Str, due: Int) -> Problem { :late(Late { purchase, due: date(due) }) }

test "a shortage stays quiet as it shrinks, and comes back if it spreads or deepens" {
  expect looks_no_worse(gap(5, 20), gap(15, 20))
    and looks_no_worse(gap(5, 20), gap(5, 9, rate: 11_000))
  expect not looks_no_worse(
    gap(5, 20),
    each(gap(4, 20), gap(5, 21), gap(5, none), gap(30, 31), gap(5, 20, 11_001)),
  )
}

test "a shortage with no end in sight doesn't hide one that starts over a week later" {
  expect looks_no_worse(gap(5, none), gap(12, none)) and looks_no_worse(gap(5, none), gap(5, 9))
  expect not looks_no_worse(gap(5, none), gap(13, none))
}

test "a shortage that had an end may grow by a tenth or one unit, and one that had none by any" {
  (seen, most) = each((0, 1), (1, 2), (19, 20), (20, 22), (200, 220))
  expect looks_no_worse(gap(5, 20, units: seen), gap(5, 20, units: most))
  expect not looks_no_worse(gap(5, 20, units: seen), gap(5, 20, units: most + 1))
  expect looks_no_worse(gap(5, none, units: seen), gap(5, none, units: 641))
  expect looks_no_worse(gap(5, none, units: seen), gap(5, 20, units: 641))
}

test "waste may grow by a tenth, but a recall not at all" {
  expect looks_no_worse(waste("B1", 100), waste("B1", 110))
    and looks_no_worse(recalled("B1", 100), recalled("B1", 99))
  expect not looks_no_worse(
    waste("B1", 100),
    each(waste("B1", 111), waste("B2", 1), recalled("B1", 1)),
  )
  expect not looks_no_worse(recalled("B1", 100), each(recalled("B1", 101), recalled("B2", 1)))
}

test "a recalled delivery is covered only by an acknowledgement of its own batch" {
  expect looks_no_worse(recalled("P1", 100, "B1"), recalled("P1", 99, "B1"))
  expect not looks_no_worse(
    each(recalled("P1", 100, "B2"), recalled("P1", 100)),
    recalled("P1", 99, "B1"),
  )
}

test "a delivery that misses its new date is late again" {
  expect not looks_no_worse(late("P1", -5), each(late("P1", -1), late("P2", -5)))
}

test "acknowledging and reopening touch one problem of one product" {
  var seen = Acknowledgements.new()
  for code in ["A", "B"] {
    seen.apply(:acknowledge(code, waste("B1", 50)))
    seen.apply(:acknowledge(code, waste("B1", 90)))
    seen.apply(:acknowledge(code, gap(5, 9)))
  }

  seen.apply(:reopen("A", waste("B1", 40)))
  expect not seen.has("A", waste("B1", 40)) and seen.has("A", gap(5, 9))
  expect seen.has("B", waste("B1", 40)) and not seen.has("C", gap(5, 9))
  expect json.decode_saved<Acknowledgements>(json.encode(seen)) == seen
}

fn problems_with(more: Str, day: Int = 0) -> List<Problem> {
  var board = Board.new(today + day, 20)
  board.catch_up(selling(10, 60) + order(0, 10) + purchase("P1", 500, 10) + more)
  row = board.rows.get("A") else panic("it's in the feed")
  row.outlook.problems
}

fn shortage_with(more: Str, day: Int = 0) -> Problem { problems_with(more, day)[0] }

test "a recalled lot or a late delivery is new even if it has the name of an earlier one" {
  (seen, more) = each(
    (purchase("P2", 90, -2), purchase("P2", 90, -3)),
    (purchase("P2", 90, -2, batch: "B2"), recall(0, "B2")),
    (
      purchase("P2", 90, 2, batch: "B2") + recall(0, "B2"),
      purchase("P2", 90, 2, batch: "B3") + recall(0, "B3"),
    ),
    (
      receipt(0, "B2", 90) + recall(0, "B2"),
      purchase("P2", 90, 2) + receipt(0, "B2", 90, purchase: "P2"),
    ),
  )
  (then, now) = (shortage_with(seen), shortage_with(seen + more))
  expect then is :shortage(_) and looks_no_worse(then, now) and not deals_with(then, now)
}

test "a recalled lot or a late delivery isn't new because it ages, changes size or goes" {
  (seen, more) = each(
    (purchase("P2", 90, -2), purchase("P2", 95, -2)),
    (purchase("P2", 90, -2), receipt(0, "B2", 10, purchase: "P2")),
    (purchase("P2", 90, -2), purchase("P2", 90, -2, batch: "B2")),
    (purchase("P2", 90, 0, batch: "B2") + recall(0, "B2"), recall(1, "B2")),
    (receipt(0, "B2", 90, expires: 0) + recall(0, "B2"), recall(1, "B9")),
  )
  then = shortage_with(seen)
  expect then is :shortage(_) and deals_with(then, shortage_with(seen + more, day: 1))
}

type Name = a | b
type Offset = Int where -1 <= it <= 1

// With so few values, a line often repeats another or differs from it in just one way.
data Terms { is_small: Bool, is_soon: Bool, is_slow: Bool, is_short_dated: Bool }

fn Terms.units(self) -> Int {
  if @is_small { 10 } else { 20 }
}

fn Terms.expires(self) -> Int {
  if @is_short_dated { 500 } else { 900 }
}

fn Terms.due(self) -> Int {
  if @is_soon {
    return if @is_slow { 0 } else { -1 }
  }

  if @is_slow { 12 } else { 8 }
}

type Expiry = Int where 499 <= it <= 501

data Goods { batch: Name, purchase: Name?, is_empty: Bool, expires: Expiry }

fn Goods.units(self) -> Int {
  if @is_empty { 0 } else { 10 }
}

type Step =
  | buy(code: Name, id: Name, Offset, Terms, batch: Name?)
  | receive(code: Name, Offset, Goods)
  | recall(code: Name, batch: Name, Offset)
  | acknowledge(which: u8)
  | reopen(which: u8)
  | next_day
  | remove_old_days
  | restart

// The model knows each purchase line and receipt by the step that wrote it, which the feed doesn't
// say.
data Written { step: Size, code: Text, id: Name, day: Int, terms: Terms, batch: Name? }
data Received { step: Size, code: Text, day: Int, goods: Goods }
data Recalled { code: Text, batch: Name, day: Int }

type Trouble =
  | setback(step: Size)
  | recalled_receipt(step: Size)
  | recalled_delivery(id: Name, batch: Name)
  | late(id: Name, due: Int)

data Noted { code: Text, problem: Problem, troubles: List<Trouble> }

fn Written.line(self) -> Text {
  batch = @batch.map(each => each.name)
  purchase(@id.name, @terms.units(), @terms.due(), @terms.expires(), batch, @code, @day)
}

fn Received.line(self) -> Text {
  id = @goods.purchase.map(each => each.name)
  receipt(@day, @goods.batch.name, @goods.units(), @goods.expires, id, @code)
}

fn line_before(written: [Written], code: Str, id: Name, day: Int, step: Size) -> Written? {
  written
    .filter(line => line.code == code and line.id == id and (line.day, line.step) < (day, step))
    .max_by(line => (line.day, line.step))
}

fn Received.is_setback(self, written: [Written]) -> Bool {
  id = @goods.purchase else return false
  promise = line_before(written, @code, id, @day, @step) else return false
  not @goods.is_empty and @goods.expires < promise.terms.expires()
}

fn Written.is_setback(self, written: [Written]) -> Bool {
  previous = line_before(written, @code, @id, @day, @step) else return false
  @terms.is_small > previous.terms.is_small
    or @terms.due() > previous.terms.due()
    or @terms.is_short_dated > previous.terms.is_short_dated
}

type Model {
  day: Int = 0,
  written: List<Written> = [],
  received: List<Received> = [],
  recalled: List<Recalled> = [],
  noted: List<Noted> = [],
}

// Each product has waste as well as shortages.
fn Model.feed(self) -> Text {
  supplies =
    @written.map(each => (each.step, each.line())) + @received.map(each => (each.step, each.line()))
  selling(10, 90, expires: 3)
    + selling(10, 90, expires: 3, code: "B")
    + supplies.sorted().map(each => each.1).join("")
    + @recalled.map(each => recall(each.day, each.batch.name, each.code)).join("")
}

fn Model.is_recalled(self, code: Str, batch: Name) -> Bool {
  @recalled.any(each => each.code == code and each.batch == batch)
}

fn Model.troubles(self, code: Str) -> List<Trouble> {
  counted = @written.filter(line => line.code == code and line.day <= @day)
  var found =
    counted.filter(line => line.is_setback(@written)).map(line => Trouble.setback(line.step))
  arrived = @received.filter(lot => lot.code == code and lot.day <= @day)
  for lot in arrived {
    if lot.is_setback(@written) { found.push(:setback(lot.step)) }
    if not lot.goods.is_empty and @is_recalled(code, lot.goods.batch) {
      found.push(:recalled_receipt(lot.step))
    }
  }

  for id in Name.all {
    its_lines = counted.filter(line => line.id == id).sorted_by(line => line.day)
    latest = its_lines.last() else continue
    delivered = arrived.filter(lot => lot.goods.purchase == id).sum(lot => lot.goods.units())
    if delivered >= latest.terms.units() { continue }
    if its_lines.filter_map(line => line.batch).last() is some(batch)
        and @is_recalled(code, batch) {
      found.push(:recalled_delivery(id, batch))
    } else if latest.terms.due() < @day {
      found.push(:late(id, latest.terms.due()))
    }
  }

  found
}

// `looks_no_worse` has the other reasons for a problem to come back, and its own claims.
fn Model.is_open(self, code: Str, problem: Problem) -> Bool {
  not @noted.any(noted => {
    noted.code == code
      and looks_no_worse(noted.problem, problem)
      and (problem is not :shortage(_) or @troubles(code).all(each => noted.troubles.has(each)))
  })
}

fn pick_problem(app: App, which: u8) -> (Text, Problem)? {
  var problems = List<(Text, Problem)>()
  for code, row in app.board.rows {
    for problem in row.outlook.problems { problems.push((code, problem)) }
  }

  if problems.is_empty() { none } else { problems[which % problems.size] }
}

test "an acknowledged shortage reopens just for a new setback, recalled lot or late delivery" (
  steps: List<Step>,
) {
  var model = Model {}, saved = Acknowledgements.new(), app = App.new(Board.new(today, 20))
  app.catch_up(model.feed())
  for at, step in steps.first_items(60) {
    match step {
      :buy(name, id, offset, terms, batch) => {
        code = name.name.upper_ascii()
        model.written.push(Written { step: at, code, id, day: model.day + offset, terms, batch })
      }
      :receive(name, offset, goods) => {
        code = name.name.upper_ascii()
        model.received.push(Received { step: at, code, day: model.day + offset, goods })
      }
      :recall(name, batch, offset) => {
        code = name.name.upper_ascii()
        model.recalled.push(Recalled { code, batch, day: model.day + offset })
      }
      :acknowledge(which) => if pick_problem(app, which) is some((code, problem)) {
        if not model.is_open(code, problem) { continue }
        saved.apply(:acknowledge(code, problem))
        model.noted.push(Noted { code, problem, troubles: model.troubles(code) })
      }
      :reopen(which) => if pick_problem(app, which) is some((code, problem)) {
        saved.apply(:reopen(code, problem))
        model.noted.retain(
          noted => noted.code != code or not looks_no_worse(noted.problem, problem)
        )
      }
      :next_day => model.day += 1
      :remove_old_days => {
        yesterday = model.day - 1
        model.written.retain(line => line.day >= yesterday)
      }
      :restart => app = App.new(Board.new(today + model.day, 20))
    }

    app.set_today(today + model.day)
    app.catch_up(model.feed())
    app.set_acknowledged(json.decode_saved<Acknowledgements>(json.encode(saved)))
    for code, row in app.board.rows {
      expect app.open_problems(row)
        == row.outlook.problems.filter(problem => model.is_open(code, problem))
    }
  }
}

type Soon = Int where -1 <= it <= 12
type Tens = Int where 0 <= it <= 6

// What can become of a purchase.
type Turn =
  | rewritten(units: Tens, due: Soon, expires: Soon)
  | received(units: Tens, expires: Soon)
  | recalled

// This doesn't ask what a setback is.
test "whatever becomes of the purchase that closed a shortage, it doesn't come back dealt with" (
  turns: List<Turn>,
) {
  seen = shortage_with("")
  var more = purchase("P2", 50, 0, 10, "B2")
  expect problems_with(more).all(problem => problem is not :shortage(_))
  for turn in turns.first_items(6) {
    more += match turn {
      :rewritten(tens, due, expires) => purchase("P2", tens * 10, due, expires, day: 0)
      :received(tens, expires) => receipt(0, "B2", tens * 10, expires, "P2")
      :recalled => recall(0, "B2")
    }

    expect not problems_with(more).any(problem => deals_with(seen, problem))
  }
}

type Trade = order(units: Tens) | next_day | acknowledge | reopen

// The model notes the figures that were on the board, and not what the problem recorded.
test "waste is dealt with just while its units and the demand are near those that a buyer saw" (
  trades: List<Trade>,
  is_short_dated: Bool,
) {
  var feed = product(if is_short_dated { 90 } else { 0 }) + receipt(-3, "B1", 100_000, 60)
  var board = Board.new(today, 1), saved = Acknowledgements.new(), noted = List<(Size, Size)>()
  for trade in trades.first_items(40) {
    if trade is :order(tens) { feed += order(board.today - today, tens * 10) }
    if trade == :next_day { board.set_today(board.today + 1) }
    board.catch_up(feed)
    row = board.rows.get("A") else panic("it's in the feed")
    problem = row.outlook.problems.last() else panic("most of the batch is waste")
    (units, rate) = (row.outlook.waste(), row.position.rate)
    is_dealt_with = noted.any(seen => units * 10 <= seen.0 * 11 and rate <= seen.1 * 2)
    expect json.decode_saved<Acknowledgements>(json.encode(saved)).has("A", problem)
      == is_dealt_with

    if trade == :acknowledge and not is_dealt_with {
      saved.apply(:acknowledge("A", problem))
      noted.push((units, rate))
    } else if trade == :reopen and is_dealt_with {
      saved.apply(:reopen("A", problem))
      noted.retain(seen => units * 10 > seen.0 * 11)
    }
  }
}
