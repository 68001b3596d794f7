// Every product's outlook, kept up to date with the feed and the calendar.
import time { Date }
import ./advice { Advice, advise }
import ./calendar
import ./event { Event }
import ./feed { Feed, Skipped }
import ./history { Position }
import ./outlook { Outlook }
import ./projection { Horizon }
import ./stock { Day }

// After this many days with no order, the feed may have stopped.
const max_quiet_days = 3

// Many recalls are of batches that were never stocked, so their warnings last only this long.
const unmatched_recall_days = 7

pub data Row { code: Text, position: Position, outlook: Outlook, advice: Advice? }

pub type Board {
  pub readonly today: Day,
  pub readonly horizon: Horizon,
  pub readonly rows: Map<Text, Row> = Map(),
  // What the feed says that the board couldn't take into account.
  pub readonly warnings: List<Text> = [],
  // The last day that has an event, up to today.
  pub readonly latest: Day? = none,
  // The last day that has an order, up to today.
  latest_order: Day? = none,
  feed: Feed = Feed.new(),
}
  // No row is ever left out of date. A new board is up to date, so every board is.
  claim every method {
    if (old self).is_up_to_date() { @is_up_to_date() }
  }

// Whether this product's row is what its events give today, or missing just if they give none.
spec fn Board.is_current(self, code: Text) -> Bool {
  ledger = @feed.ledgers.get(code) else return not @rows.has(code)
  identical(@rows.get(code), row_for(code, ledger.events, @today, @horizon))
}

spec fn Board.is_up_to_date(self) -> Bool {
  every code: Text { @is_current(code) }
}

pub fn Board.new(today: Day, horizon: Horizon) -> Board {
  claim result.is_up_to_date()

  Board { today, horizon }
}

// Takes all that the feed's file now holds.
pub fn Board.catch_up(edit self, contents: [u8]) {
  match @feed.catch_up(contents) {
    :restarted => @reassess_all()
    :added_to(products) => for code in products { @reassess(code) }
  }

  @warnings = @list_warnings()
}

pub fn Board.set_today(edit self, today: Day) {
  claim @today == today and identical(@feed, old @feed)

  @today = today
  @reassess_all()
  @warnings = @list_warnings()
}

// Returns the day of the latest order, if it's so long ago that the feed may have stopped.
pub fn Board.quiet_since(self) -> Day? {
  if @latest_order is some(day) and @today - day > max_quiet_days { day } else { none }
}

fn Board.reassess_all(edit self) {
  claim @is_up_to_date()

  @rows.clear()
  @latest = none
  @latest_order = none
  for code in @feed.ledgers.keys() { @reassess(code) }
}

fn Board.reassess(edit self, code: Str) {
  claim @is_current(code)
  claim every other: Text {
    other == code or identical(@rows.get(other), (old @rows).get(other))
  }

  ledger = @feed.ledgers.get(code) else panic("the feed named this product")
  for event in ledger.events {
    day = event.written_date().day_number()
    if day > @today { continue }
    @latest = max(day, @latest else day)
    if event.change.value is :order(_) { @latest_order = max(day, @latest_order else day) }
  }

  match take row_for(code, ledger.events, @today, @horizon) {
    some(row) => @rows[code] = row
    none => _ = @rows.swap_remove(code)
  }
}

fn row_for(code: Str, events: [Event], today: Day, horizon: Horizon) -> Row? {
  position = try history.replay(events, today)
  ahead = outlook.assess(position, today, horizon)
  Row { code, advice: advise(position, ahead, today, horizon), outlook: ahead, position }
}

// The screen quotes only the first warning. A recall that failed may have left its batch on sale,
// so those come before all the others.
fn Board.list_warnings(self) -> List<Text> {
  var skipped_recalls = List<Text>(), unmatched = List<Text>(), others = List<Text>()
  for skipped in @feed.skipped {
    if skipped.may_be_recall {
      skipped_recalls.push(skipped_recall_warning(skipped))
    } else {
      others.push("Line {skipped.line} was skipped: {skipped.reason}")
    }
  }

  if @feed.unfinished is some(last) {
    if last.may_be_recall {
      skipped_recalls.push(skipped_recall_warning(last))
    } else {
      others.push("Line {last.line} is unfinished or wrong: {last.reason}")
    }
  }

  for code, ledger in @feed.ledgers {
    if not @rows.has(code) {
      others.push("{code} isn't shown, since it has no product line")
    }

    recalls = recall_dates(ledger.events)
    for batch, dates in recalls {
      if dates.first.day_number() <= @today { continue }
      date = calendar.near(dates.first, @today)
      others.push(
        "{code}'s recall of batch {batch} is dated ahead, on {date}. "
          + "The batch is held back, but the stock and demand may be wrong. "
          + "If its sales have stopped, add a recall that's dated the day they did."
      )
    }

    for batch in unmatched_batches(recalls, ledger.events, @today) {
      unmatched.push("{code}'s recall of batch {batch} matches no receipt or purchase")
    }
  }

  skipped_recalls.reverse()
  skipped_recalls + unmatched + others
}

fn skipped_recall_warning(skipped: Skipped) -> Text {
  "Line {skipped.line} may be a recall, and was skipped: {skipped.reason}"
}

// `first` is the earliest date that's written on a recall of one batch. `last` is the latest on one
// of them or on an order above it, since a recall can be entered long after the date of its notice.
data RecallDates { first: Date, last: Date }

fn recall_dates(events: [Event]) -> Map<Text, RecallDates> {
  var recalls = Map<Text, RecallDates>()
  for event in events {
    :recall(recall) = event.change.value else continue
    date = event.written_date()
    edit dates = recalls.get_or_insert(recall.batch, RecallDates { first: date, last: date })
    entered = max(date, recall.latest_order else date)
    dates = RecallDates { first: min(dates.first, date), last: max(dates.last, entered) }
  }

  recalls
}

// Returns the recently recalled batches that no receipt or purchase line names.
fn unmatched_batches(recalls: Map<Text, RecallDates>, events: [Event], today: Day) -> Set<Text> {
  var batches = Set<Text>()
  for batch, dates in recalls {
    if today <= dates.last.day_number() + unmatched_recall_days { batches.add(batch) }
  }

  if batches.is_empty() { return batches }
  batches.difference(Set.of(events.filter_map(event => event.supplied_batch())))
}
