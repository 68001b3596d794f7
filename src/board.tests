import ./lines { order, product, purchase, recall, receipt, selling, today }

pub fn board_of(feed: Str, day: Day = today) -> Board {
  var board = Board.new(day, 20)
  board.catch_up(feed)
  board
}

fn Board.available(self, code: Str) -> Size? { @rows.get(code)?.outlook.available }

test "a recall takes the batch off the board at once" {
  feed = selling(10, 100) + selling(10, 70, code: "B")
  var board = board_of(feed)
  board.catch_up(feed + recall(0, "b1"))
  expect board.available("A") == 0 and board.available("B") == 70 and board.last_event_day == today
}

test "a recall that was pasted with a no-break space stops its batch" {
  expect board_of(selling(10, 100) + recall(0, "B1\u{a0}")).available("A") == 0
}

test "the last event goes by the date that's written on a recall" {
  feed = selling(10, 100) + recall(5, "B1")
  expect board_of(feed).last_event_day == today - 1
    and board_of(feed, today + 5).last_event_day == today + 5
}

test "a batch that's short-dated by the next day stops counting then" {
  var board = board_of(product(30) + receipt(-1, "B1", 50, 30))
  expect board.available("A") == 50
  board.set_today(today + 1)
  expect board.available("A") == 0
}

test "events wait for their product's line, and the board says so" {
  feed = recall(0, "B1") + "oops\n"
  var board = board_of(feed)
  expect board.rows.is_empty() and board.warnings[0].contains("B1 matches no receipt")
  expect board.warnings[1].starts_with("Line 2 was skipped")
  expect board.warnings[2] == "A isn't shown, since it has no product line"

  board.catch_up(feed + selling(10, 100))
  expect board.available("A") == 0 and board.warnings.size == 1
}

test "the ends of the calendar and the largest counts are fine" {
  (first, last) = (-719_528 - today, 2_932_896 - today)
  board = board_of(
    product(65_535, day: last)
      + receipt(first, "B1", 4_294_967_295, last)
      + receipt(0, "B2", 1, first)
      + purchase("P1", 1, first, first)
      + purchase("P2", 1, last, first)
      + order(0, 4_294_967_295).repeat(230)
  )
  expect board.warnings.is_empty() and board.available("A") == 0
}

type Near = Int where -6 <= it <= 6
type Name = a | b

type Step =
  | describe(Name, Near, min_shelf_days: Near)
  | order(Name, Near, units: u8)
  | receive(Name, Near, batch: Name, units: u8, expires: Near)
  | buy(Name, id: Name, units: u8, due: Near, expires: Near)
  | recall(Name, Near, batch: Name)
  | drop_first_line
  | next_day

fn Board.take_step(edit self, step: Step, edit feed: Text) {
  match step {
    :describe(code, day, days) => feed += product(days.abs(), day, code.name)
    :order(code, day, units) => feed += order(day, units, code.name)
    :receive(code, day, batch, units, expires) => {
      feed += receipt(day, batch.name, units, expires + 6, batch.name, code.name)
    }
    :buy(code, id, units, due, expires) => {
      feed += purchase(id.name, units, due, expires + 6, id.name, code.name)
    }
    :recall(code, day, batch) => feed += recall(day, batch.name, code.name)
    :drop_first_line => feed = feed.cut('\n').1 else ""
    :next_day => return @set_today(@today + 1)
  }

  @catch_up(feed)
}

test "a live board is the same as one that has just been opened" (steps: List<Step>) {
  var feed = "", live = board_of("")
  for step in steps.first_items(40) {
    live.take_step(step, edit feed)
    expect live == board_of(feed, live.today)
  }
}

// This goes only by what a buyer sees.
test "a product with no stock on the board keeps its estimate, unless a recall is dated ahead" (
  steps: List<Step>,
) {
  var feed = product() + receipt(-2, "A", 100) + order(-1, 10), board = board_of(feed)
  for step in steps.first_items(40) {
    board.take_step(step, edit feed)
    for code, row in board_of(feed, board.today + 1).rows {
      before = board.rows.get(code) else panic("the day doesn't change what's listed")
      if before.outlook.available == 0 and row.position.rate < before.position.rate {
        expect board.warnings.any(
          warning => warning.starts_with(code) and warning.contains("is dated ahead")
        )
      }
    }
  }
}
