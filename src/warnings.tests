import ./board { board_of }
import ./lines { order, product, purchase, recall, receipt, selling, today }

test "a recall that's dated ahead has a warning until it, or another of its batch, counts" {
  feed = selling(10, 100) + recall(40, "B1")
  var board = board_of(feed)
  expect board.warnings.size == 1
  expect board.warnings[0].starts_with("A's recall of batch B1 is dated ahead, on 16 Feb.")
  expect board_of(feed + receipt(0, "B2", 1) + recall(0, "B2")).warnings == board.warnings
  expect board_of(feed + recall(0, "B1")).warnings.is_empty()

  board.set_today(today + 40)
  expect board.warnings.is_empty()
}

type Name = a | b
type Kind = receipt | purchase | cancellation | recall | order
type Around = Int where -9 <= it <= 3

data Mention { kind: Kind, code: Name, batch: Name, day: Around }

fn Mention.line(self) -> Text {
  match @kind {
    :receipt => receipt(@day, @batch.name, 5, expires: @day, code: @code.name)
    :purchase => purchase("P1", 5, 9, batch: @batch.name, code: @code.name, day: @day)
    :cancellation => purchase("P1", 0, 9, batch: @batch.name, code: @code.name, day: @day)
    :recall => recall(@day, @batch.name, @code.name)
    :order => order(@day, 0, @code.name)
  }
}

// Whether anything says that this recall was written in the last 7 days.
fn is_recent(mentions: [Mention], at: Size) -> Bool {
  mentions[at].day >= -7 or mentions[..at].any(above => above.kind == :order and above.day >= -7)
}

test "just the recently recalled batches that no other line names get a warning, once each" (
  mentions: List<Mention>,
) {
  // The old order makes a recall count from long before its own date, until there's a newer one.
  var feed = product() + order(-30, 1), board = board_of(feed)
  for at, mention in mentions.first_items(12) {
    feed += mention.line()
    board.catch_up(feed)

    var wanted = List<Text>()
    for code in Name.all {
      for batch in Name.all {
        same = List.filled_by(at + 1, place => place).filter(place => {
          line = mentions[place]
          line.kind != :order and line.code == code and line.batch == batch
        })

        if same.all(place => mentions[place].kind == :recall)
            and same.any(place => is_recent(mentions, place)) {
          wanted.push("{code.name}'s recall of batch {batch.name} matches no receipt or purchase")
        }
      }
    }

    found = board.warnings.filter(warning => warning.contains("matches no"))
    expect found.map(warning => warning.lower_ascii()).sorted() == wanted
  }
}

type Fault =
  | junk
  | unknown_product
  | recall_dated_ahead
  | unmatched_recall
  | recall_with_bad_date
  | recall_with_blank_batch
  | recall_in_words

// Each of these gets one warning.
fn Fault.line(self, number: Size) -> Text {
  batch = "N{number}"
  match self {
    :junk => "oops\n"
    :unknown_product => order(0, 1, "Z{number}")
    :recall_dated_ahead => recall(9, "B{number}")
    :unmatched_recall => recall(0, batch)
    :recall_with_bad_date => recall(0, batch).replace("-", "/")
    :recall_with_blank_batch => recall(0, " ")
    :recall_in_words => "{batch} is ReCalled\n"
  }
}

test "skipped recalls come first, latest first, and then unmatched ones, whatever else is wrong" (
  faults: List<Fault>,
  has_last_line_break: Bool,
) {
  var written: List<Text> = [product()], skipped_recalls = List<Size>(), unmatched = 0
  for at, fault in faults {
    written.extend([receipt(0, "B{at}", 1), fault.line(at)])
    if fault == :unmatched_recall { unmatched += 1 }
    if fault is :recall_with_bad_date | :recall_with_blank_batch | :recall_in_words {
      skipped_recalls.insert(0, written.size)
    }
  }

  feed = written.join("")
  warnings = board_of(if has_last_line_break { feed } else { feed.trim() }).warnings
  expect warnings.size == faults.size
  for at, warning in warnings {
    if skipped_recalls.get(at) is some(line) {
      expect warning.starts_with("Line {line} may be a recall, and was skipped: ")
    } else {
      expect warning.contains("matches no") == (at < skipped_recalls.size + unmatched)
      expect not warning.contains("may be a recall")
    }
  }
}
