// The state of the interface, and what a buyer can do to it. It uses no ports.
import unicode
import ./acknowledgements { Acknowledgements, Request }
import ./board { Board, Row }
import ./event
import ./problem { Problem }
import ./product_list { ProductList }
import ./stock { Day }
import ./trial { NewPurchase, Trial }

pub table Sorting | title: Str {
  shortage        | "first shortage"
  waste           | "most waste"
  alphabetical    | "name"
}

// `problem` and `lot` are the selected rows of the page's two lists.
pub data Page { code: Text, problem: Size = 0, lot: Size = 0, trial: Trial? = none }

pub type App {
  pub readonly board: Board,
  pub products: ProductList = ProductList.new(),
  pub readonly sorting: Sorting = :shortage,
  pub readonly search: Text = "",
  pub readonly shows_only_open: Bool = false,
  pub is_typing_search: Bool = false,
  // While this is open, it's shown in place of the list of all products.
  pub buying_list: ProductList? = none,
  // The product whose own page is showing, in place of either list.
  pub page: Page? = none,
  pub shows_warnings: Bool = false,
  // The answer to a key that couldn't do its job.
  pub notice: Text = "",
  // Why a file can't be read just now.
  pub alarms: List<Text> = [],
  pub readonly acknowledged: Acknowledgements = Acknowledgements.new(),
  // What the last key asked for, until main takes it to be saved.
  pub request: Request? = none,
}

pub fn App.new(take board: Board) -> App { App { board } }

pub fn App.catch_up(edit self, feed: [u8]) {
  @board.catch_up(feed)
  @update_products()
  @update_buying_list()
}

pub fn App.set_today(edit self, today: Day) {
  if today == @board.today { return }
  @board.set_today(today)
  @update_products()
  @update_buying_list()
}

pub fn App.set_acknowledged(edit self, take acknowledged: Acknowledgements) {
  if acknowledged == @acknowledged { return }
  @acknowledged = acknowledged
  @update_products()
}

pub fn App.open_problems(self, row: Row) -> List<Problem> {
  // A problem is left out only if it's dealt with.
  claim every problem in row.outlook.problems {
    result.has(problem) or @acknowledged.has(row.code, problem)
  }

  claim every problem in result {
    row.outlook.problems.has(problem) and not @acknowledged.has(row.code, problem)
  }

  row.outlook.problems.filter(problem => not @acknowledged.has(row.code, problem))
}

pub fn App.row_at(self, place: Size) -> read Row? {
  @board.rows.get(try @products.codes.get(place))
}

// Returns the problem that the keys act on, after its product's code. A trial has none, and nor has
// the buying list.
pub fn App.selected_problem(self) -> (Text, Problem)? {
  page = @page else {
    if @buying_list is not none { return none }
    row = try @row_at(@products.selected)
    return (row.code, try @open_problems(row).first())
  }

  if page.trial is not none { return none }

  // If the list has just become shorter, its last row is about to be selected.
  problems = (try @board.rows.get(page.code)).outlook.problems
  (page.code, try (problems.get(page.problem) else problems.last()))
}

// Returns whether the selected problem is another than `before`, or has become clearly worse.
pub fn App.selects_other_than(self, before: (Text, Problem)?) -> Bool {
  (code, problem) = @selected_problem() else return false
  (seen_code, seen) = before else return true
  code != seen_code or not acknowledgements.deals_with(seen, problem)
}

pub fn App.refuse(edit self, request: Request) {
  done = if request is :acknowledge(_, _) { "acknowledged" } else { "reopened" }
  @notice = "That wasn't {done}, since the problem had just changed. Check it first."
}

pub fn App.open_selected(edit self) {
  selected = match @buying_list {
    some(list) => list.selected_code()
    none => @products.selected_code()
  }

  if selected is some(code) { @page = Page { code } }
}

pub fn App.open_buying_list(edit self) {
  // It changes neither the board nor the acknowledgements, and asks for nothing to be saved.
  claim identical(self, App { ..old self, buying_list: @buying_list })

  @buying_list = ProductList.new()
  @update_buying_list()
}

// Starts a trial on the open page, or moves on to its next delivery.
pub fn App.try_next_delivery(edit self) {
  // A trial changes neither the board nor the acknowledgements, and asks for nothing to be saved.
  claim identical(self, App { ..old self, page: @page, notice: @notice })

  edit page = @page else return
  row = @board.rows.get(page.code) else return
  var trial = page.trial else Trial {}
  if trial.deliveries(row.position).is_empty() {
    @notice = "No delivery of {row.position.name} is expected, so there's no date to try."
    return
  }

  trial.choose_next(row.position, @board.today)
  page.trial = trial
}

// Starts or joins a trial on the open page, and chooses its new purchase.
pub fn App.try_new_purchase(edit self) {
  claim identical(self, App { ..old self, page: @page, notice: @notice })

  edit page = @page else return
  row = @board.rows.get(page.code) else return
  terms = row.position.terms else {
    @notice = "{row.position.name} has no buying terms, so there's no purchase to try."
    return
  }

  purchase = if row.advice is some(:buy(suggested, _)) {
    NewPurchase { units: suggested.units, due: suggested.due }
  } else {
    NewPurchase { units: terms.pack_units, due: @board.today + terms.lead_days }
  }

  var trial = page.trial.take() else Trial {}
  trial.add(purchase, terms, @board.today)
  page.trial = trial
}

pub fn App.resize_purchase(edit self, packs: Int) {
  claim identical(self, App { ..old self, page: @page })

  edit page = @page else return
  terms = @board.rows.get(page.code)?.position.terms else return
  if edit page.trial is some(trial) { trial.resize(packs, terms) }
}

pub fn App.move_delivery(edit self, days: Int) {
  claim identical(self, App { ..old self, page: @page })

  edit page = @page else return
  row = @board.rows.get(page.code) else return
  if edit page.trial is some(trial) { trial.move(days, row.position, @board.today, @board.horizon) }
}

pub fn App.next_sorting(edit self) {
  @sorting = Sorting.all[(Int(@sorting) + 1) % Sorting.all.size]
  @update_products()
  @products.selected = 0
}

pub fn App.toggle_only_open(edit self) {
  @shows_only_open = not @shows_only_open
  @update_products()
}

pub fn App.search_for(edit self, text: Str) {
  if text == @search { return }
  @search = text
  @update_products()
  if not text.is_empty() { @products.selected = 0 }
}

fn App.update_products(edit self) {
  wanted = unicode.lower(event.trimmed(@search))
  @products = @products.refilled(@board, row => @rank(row, wanted))
}

fn App.rank(self, row: Row, wanted: Str) -> Int? {
  if @shows_only_open and @open_problems(row).is_empty() { return none }
  if not wanted.is_empty() and not is_match(row, wanted) { return none }
  match @sorting {
    :shortage => row.outlook.first_shortage() else @board.horizon
    :waste => -row.outlook.waste()
    :alphabetical => 0
  }
}

fn is_match(row: Row, wanted: Str) -> Bool {
  unicode.lower(row.position.name).contains(wanted) or unicode.lower(row.code).contains(wanted)
}

fn App.update_buying_list(edit self) {
  edit list = @buying_list else return
  list = list.refilled(@board, row => buying_rank(row, @board))
}

fn buying_rank(row: Row, board: Board) -> Int? {
  match try row.advice {
    :buy(purchase, _) => purchase.order_by - board.today
    :cannot_buy(_) => board.horizon
  }
}
