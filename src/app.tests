import ./lines { selling, today }

type Life = Int where 0 <= it <= 25

data Stocked { units: u8, life: Life, is_dealt_with: Bool }

// These are worked out for sales of 10 a day and a horizon of 20 days.
fn Stocked.covered_days(self) -> Int { min(min(Int(@units) / 10, @life + 1), 20) }

fn Stocked.waste(self) -> Int { max(@units - (@life + 1) * 10, 0) }

test "the list has just the products that it should, in each order" (
  products: List<Stocked>,
  shows_only_open: Bool,
) {
  var app = App.new(Board.new(today, 20)), saved = Acknowledgements.new(), feed = ""
  for at, product in products { feed += selling(10, product.units, product.life, "{at}") }
  app.catch_up(feed)

  var wanted = List<Int>()
  for at, product in products {
    row = app.board.rows.get("{at}") else panic("it's in the feed")
    if product.is_dealt_with {
      for problem in row.outlook.problems { saved.apply(:acknowledge(row.code, problem)) }
    }

    has_problem = product.covered_days() < 20 or product.waste() > 0
    if not shows_only_open or (has_problem and not product.is_dealt_with) { wanted.push(at) }
  }

  if shows_only_open { app.toggle_only_open() }
  app.set_acknowledged(saved)
  for _ in Sorting.all {
    listed = app.products.codes.map(code => code.to_int() else panic("the codes are numbers"))
    expect listed.sorted() == wanted
    if app.sorting == :shortage {
      expect listed.map(at => products[at].covered_days()).is_sorted()
    }

    if app.sorting == :waste { expect listed.map(at => -products[at].waste()).is_sorted() }
    app.next_sorting()
  }
}

test "the buying list has every product with advice, by order day and then by name" (
  products: List<(Stocked, Life?)>,
  days_later: Life,
) {
  var app = App.new(Board.new(today, 20)), feed = ""
  for at, (stocked, lead_days) in products {
    (code, name) = ("{at}", ["b", "C", "A"][at % 3])
    feed += selling(10, stocked.units, stocked.life, code, name)
    if lead_days is some(days) {
      feed += lines.product(code: code, name: name, terms: "lead_days={days} life_days=9")
    }
  }

  app.search_for("nothing")
  app.open_buying_list()
  app.catch_up(feed)
  app.set_today(today + days_later)

  var wanted = List<(Bool, Int, Text, Text)>()
  for code, row in app.board.rows {
    advice = row.advice else continue
    day = if advice is :buy(purchase, _) { purchase.order_by } else { 0 }
    wanted.push((advice is :cannot_buy(_), day, row.position.name.upper_ascii(), code))
  }

  expect app.buying_list?.codes == wanted.sorted().map(key => key.3)
}
