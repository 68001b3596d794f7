// Every product's outlook, kept up to date with the feed and the calendar.
import ./advice { Advice, advise }
import ./event { Event }
import ./feed { Feed }
import ./history { Position }
import ./outlook { Outlook }
import ./projection { Horizon }
import ./stock { Day }
import ./warnings

// After this many days with no order, the feed may have stopped.
const max_quiet_days = 3

pub data Row { code: Text, position: Position, outlook: Outlook, advice: Advice? }

pub type Board {
  pub readonly today: Day,
  pub readonly horizon: Horizon,
  pub readonly rows: Map<Text, Row> = Map(),
  // What the feed says that the board couldn't take into account.
  pub readonly warnings: List<Text> = [],
  // These go by the dates on the lines, and leave out those after today.
  pub readonly last_event_day: Day? = none,
  last_order_day: Day? = none,
  feed: Feed = Feed.new(),
}
  // No row is ever left out of date. A new board is up to date, so every board is.
  claim every method {
    if (old self).is_up_to_date() { @is_up_to_date() }
  }

// Whether this product's row is what its events give today, or missing just if they give none.
spec fn Board.is_current(self, code: Text) -> Bool {
  ledger = @feed.ledgers.get(code) else return not @rows.has(code)
  identical(@rows.get(code), row_for(code, ledger.events, @today, @horizon))
}

spec fn Board.is_up_to_date(self) -> Bool {
  every code: Text { @is_current(code) }
}

pub fn Board.new(today: Day, horizon: Horizon) -> Board {
  claim result.is_up_to_date()

  Board { today, horizon }
}

// Takes all that the feed's file now holds.
pub fn Board.catch_up(edit self, contents: [u8]) {
  match @feed.catch_up(contents) {
    :restarted => @reassess_all()
    :added_to(products) => for code in products { @reassess(code) }
  }

  @update_warnings()
}

pub fn Board.set_today(edit self, today: Day) {
  claim @today == today and identical(@feed, old @feed)

  @today = today
  @reassess_all()
  @update_warnings()
}

// Returns the day of the latest order, if it's so long ago that the feed may have stopped.
pub fn Board.quiet_since(self) -> Day? {
  if @last_order_day is some(day) and @today - day > max_quiet_days { day } else { none }
}

fn Board.reassess_all(edit self) {
  claim @is_up_to_date()

  @rows.clear()
  @last_event_day = none
  @last_order_day = none
  for code in @feed.ledgers.keys() { @reassess(code) }
}

fn Board.reassess(edit self, code: Str) {
  claim @is_current(code)
  claim every other: Text {
    other == code or identical(@rows.get(other), (old @rows).get(other))
  }

  ledger = @feed.ledgers.get(code) else panic("the feed named this product")
  for event in ledger.events {
    day = event.date.day_number()
    if day > @today { continue }
    @last_event_day = max(day, @last_event_day else day)
    if event.change.value is :order(_) { @last_order_day = max(day, @last_order_day else day) }
  }

  match take row_for(code, ledger.events, @today, @horizon) {
    some(row) => @rows[code] = row
    none => _ = @rows.swap_remove(code)
  }
}

fn Board.update_warnings(edit self) {
  @warnings = warnings.list(@feed, @today, code => @rows.has(code))
}

fn row_for(code: Str, events: [Event], today: Day, horizon: Horizon) -> Row? {
  position = try history.replay(events, today)
  ahead = outlook.assess(position, today, horizon)
  Row { code, advice: advise(position, ahead, today, horizon), outlook: ahead, position }
}
