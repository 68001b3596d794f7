// Every product's outlook, kept up to date with the feed and the calendar.
import ./feed { Feed }
import ./history { Position }
import ./outlook { Outlook }
import ./projection { Horizon }
import ./stock { Day }

pub data Row { code: Text, position: Position, outlook: Outlook }

pub type Board {
  pub readonly today: Day,
  pub readonly horizon: Horizon,
  pub readonly rows: Map<Text, Row> = Map(),
  // What the feed says that the board couldn't take into account.
  pub readonly warnings: List<Text> = [],
  // The last day that has an event, up to today. It shows whether the feed has stalled.
  pub readonly latest: Day? = none,
  feed: Feed = Feed.new(),
}

pub fn Board.new(today: Day, horizon: Horizon) -> Board { Board { today, horizon } }

// Takes all that the feed's file now holds.
pub fn Board.catch_up(edit self, contents: [u8]) {
  match @feed.catch_up(contents) {
    :restarted => @reassess_all()
    :added_to(products) => for code in products { @reassess(code) }
  }

  @warnings = @list_warnings()
}

pub fn Board.set_today(edit self, today: Day) {
  @today = today
  @reassess_all()
}

fn Board.reassess_all(edit self) {
  @rows.clear()
  @latest = none
  for code in @feed.ledgers.keys() { @reassess(code) }
}

fn Board.reassess(edit self, code: Str) {
  ledger = @feed.ledgers.get(code) else panic("the feed named this product")
  for event in ledger.events {
    day = event.date.day_number()
    if day <= @today { @latest = max(day, @latest else day) }
  }

  position = history.replay(ledger.events, @today) else return
  @rows[code] = Row { code, outlook: outlook.assess(position, @today, @horizon), position }
}

fn Board.list_warnings(self) -> List<Text> {
  var warnings = @feed.skipped.map(skipped => "Line {skipped.line} was skipped: {skipped.reason}")
  if @feed.unfinished is some(last) {
    warnings.push("Line {last.line} is unfinished or wrong: {last.reason}")
  }

  for code, _ in @feed.ledgers {
    if not @rows.has(code) {
      warnings.push("{code} isn't shown, since it has no product line")
    }
  }

  warnings
}
