import ./lines { order, product, purchase, recall, receipt, selling, today }

fn board_of(feed: Str, day: Day = today) -> Board {
  var board = Board.new(day, 20)
  board.catch_up(feed)
  board
}

fn Board.available(self, code: Str) -> Size? { @rows.get(code)?.outlook.available }

test "a recall takes the batch off the board at once" {
  feed = selling(10, 100) + selling(10, 70, code: "B")
  var board = board_of(feed)
  board.catch_up(feed + recall(0, "b1"))
  expect board.available("A") == 0 and board.available("B") == 70 and board.latest == today
}

test "a recall that was pasted with a no-break space stops its batch" {
  expect board_of(selling(10, 100) + recall(0, "B1\u{a0}")).available("A") == 0
}

test "a recall that's dated ahead has a warning until it, or another of its batch, counts" {
  feed = selling(10, 100) + recall(40, "B1")
  var board = board_of(feed)
  expect board.warnings.size == 1
  expect board.warnings[0].starts_with("A's recall of batch B1 is dated ahead, on 16 Feb.")
  expect board_of(feed + receipt(0, "B2", 1) + recall(0, "B2")).warnings == board.warnings
  expect board_of(feed + recall(0, "B1")).warnings.is_empty()

  board.set_today(today + 40)
  expect board.warnings.is_empty()
}

test "the last event goes by the date that's written on a recall" {
  feed = selling(10, 100) + recall(5, "B1")
  expect board_of(feed).latest == today - 1 and board_of(feed, today + 5).latest == today + 5
}

test "a batch that's short-dated by the next day stops counting then" {
  var board = board_of(product(30) + receipt(-1, "B1", 50, 30))
  expect board.available("A") == 50
  board.set_today(today + 1)
  expect board.available("A") == 0
}

test "events wait for their product's line, and the board says so" {
  feed = recall(0, "B1") + "oops\n"
  var board = board_of(feed)
  expect board.rows.is_empty() and board.warnings[0].contains("B1 matches no receipt")
  expect board.warnings[1].starts_with("Line 2 was skipped")
  expect board.warnings[2] == "A isn't shown, since it has no product line"

  board.catch_up(feed + selling(10, 100))
  expect board.available("A") == 0 and board.warnings.size == 1
}

test "the ends of the calendar and the largest counts are fine" {
  (first, last) = (-719_528 - today, 2_932_896 - today)
  board = board_of(
    product(65_535, day: last)
      + receipt(first, "B1", 4_294_967_295, last)
      + receipt(0, "B2", 1, first)
      + purchase("P1", 1, first, first)
      + purchase("P2", 1, last, first)
      + order(0, 4_294_967_295).repeat(230)
  )
  expect board.warnings.is_empty() and board.available("A") == 0
}

type Near = Int where -6 <= it <= 6
type Name = a | b

type Step =
  | describe(Name, Near, min_shelf_days: Near)
  | order(Name, Near, units: u8)
  | receive(Name, Near, batch: Name, units: u8, expires: Near)
  | buy(Name, id: Name, units: u8, due: Near, expires: Near)
  | recall(Name, Near, batch: Name)
  | drop_first_line
  | next_day

fn Board.take_step(edit self, step: Step, edit feed: Text) {
  match step {
    :describe(code, day, days) => feed += product(days.abs(), day, code.name)
    :order(code, day, units) => feed += order(day, units, code.name)
    :receive(code, day, batch, units, expires) => {
      feed += receipt(day, batch.name, units, expires + 6, batch.name, code.name)
    }
    :buy(code, id, units, due, expires) => {
      feed += purchase(id.name, units, due, expires + 6, id.name, code.name)
    }
    :recall(code, day, batch) => feed += recall(day, batch.name, code.name)
    :drop_first_line => feed = feed.cut('\n').1 else ""
    :next_day => return @set_today(@today + 1)
  }

  @catch_up(feed)
}

test "a live board is the same as one that has just been opened" (steps: List<Step>) {
  var feed = "", live = board_of("")
  for step in steps.first_items(40) {
    live.take_step(step, edit feed)
    expect live == board_of(feed, live.today)
  }
}

// This goes only by what a buyer sees.
test "a product with no stock on the board keeps its estimate, unless a recall is dated ahead" (
  steps: List<Step>,
) {
  var feed = product() + receipt(-2, "A", 100) + order(-1, 10), board = board_of(feed)
  for step in steps.first_items(40) {
    board.take_step(step, edit feed)
    for code, row in board_of(feed, board.today + 1).rows {
      before = board.rows.get(code) else panic("the day doesn't change what's listed")
      if before.outlook.available == 0 and row.position.rate < before.position.rate {
        expect board.warnings.any(
          warning => warning.starts_with(code) and warning.contains("is dated ahead")
        )
      }
    }
  }
}

type Kind = receipt | purchase | cancellation | recall | order
type Around = Int where -9 <= it <= 3

data Mention { kind: Kind, code: Name, batch: Name, day: Around }

fn Mention.line(self) -> Text {
  match @kind {
    :receipt => receipt(@day, @batch.name, 5, expires: @day, code: @code.name)
    :purchase => purchase("P1", 5, 9, batch: @batch.name, code: @code.name, day: @day)
    :cancellation => purchase("P1", 0, 9, batch: @batch.name, code: @code.name, day: @day)
    :recall => recall(@day, @batch.name, @code.name)
    :order => order(@day, 0, @code.name)
  }
}

// Whether anything says that this recall was written in the last 7 days.
fn is_recent(mentions: [Mention], at: Size) -> Bool {
  mentions[at].day >= -7 or mentions[..at].any(above => above.kind == :order and above.day >= -7)
}

test "just the recently recalled batches that no other line names get a warning, once each" (
  mentions: List<Mention>,
) {
  // The old order makes a recall count from long before its own date, until there's a newer one.
  var feed = product() + order(-30, 1), board = board_of(feed)
  for at, mention in mentions.first_items(12) {
    feed += mention.line()
    board.catch_up(feed)

    var wanted = List<Text>()
    for code in Name.all {
      for batch in Name.all {
        same = List.filled_by(at + 1, place => place).filter(place => {
          line = mentions[place]
          line.kind != :order and line.code == code and line.batch == batch
        })

        if same.all(place => mentions[place].kind == :recall)
            and same.any(place => is_recent(mentions, place)) {
          wanted.push("{code.name}'s recall of batch {batch.name} matches no receipt or purchase")
        }
      }
    }

    found = board.warnings.filter(warning => warning.contains("matches no"))
    expect found.map(warning => warning.lower_ascii()).sorted() == wanted
  }
}

type Fault =
  | junk
  | unknown_product
  | recall_dated_ahead
  | unmatched_recall
  | recall_with_bad_date
  | recall_with_blank_batch
  | recall_in_words

// Each of these gets one warning.
fn Fault.line(self, number: Size) -> Text {
  batch = "N{number}"
  match self {
    :junk => "oops\n"
    :unknown_product => order(0, 1, "Z{number}")
    :recall_dated_ahead => recall(9, "B{number}")
    :unmatched_recall => recall(0, batch)
    :recall_with_bad_date => recall(0, batch).replace("-", "/")
    :recall_with_blank_batch => recall(0, " ")
    :recall_in_words => "{batch} is ReCalled\n"
  }
}

test "skipped recalls come first, latest first, and then unmatched ones, whatever else is wrong" (
  faults: List<Fault>,
  has_last_line_break: Bool,
) {
  var written: List<Text> = [product()], skipped_recalls = List<Size>(), unmatched = 0
  for at, fault in faults {
    written.extend([receipt(0, "B{at}", 1), fault.line(at)])
    if fault == :unmatched_recall { unmatched += 1 }
    if fault is :recall_with_bad_date | :recall_with_blank_batch | :recall_in_words {
      skipped_recalls.insert(0, written.size)
    }
  }

  feed = written.join("")
  warnings = board_of(if has_last_line_break { feed } else { feed.trim() }).warnings
  expect warnings.size == faults.size
  for at, warning in warnings {
    if skipped_recalls.get(at) is some(line) {
      expect warning.starts_with("Line {line} may be a recall, and was skipped: ")
    } else {
      expect warning.contains("matches no") == (at < skipped_recalls.size + unmatched)
      expect not warning.contains("may be a recall")
    }
  }
}
