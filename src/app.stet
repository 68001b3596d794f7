// The state of the interface, and what a buyer can do to it. It uses no ports.
import ./board { Board, Row }
import ./stock { Day }

pub type App {
  pub readonly board: Board,
  // The codes of the products in the list, from the top.
  pub readonly listed: List<Text> = [],
  pub selected: Size = 0,
  // Why the feed can't be read just now.
  pub feed_failure: Text? = none,
}

pub fn App.new(take board: Board) -> App { App { board } }

pub fn App.catch_up(edit self, feed: [u8]) {
  @board.catch_up(feed)
  @relist()
}

pub fn App.set_today(edit self, today: Day) {
  if today == @board.today { return }
  @board.set_today(today)
  @relist()
}

pub fn App.row_at(self, place: Size) -> read Row? { @board.rows.get(try @listed.get(place)) }

// The selection stays with its product, so that a key doesn't land on another that has moved up.
fn App.relist(edit self) {
  var keyed =
    @board.rows.map((code, row) => (row.outlook.first_shortage() else @board.horizon, code))
  keyed.sort()
  listed = keyed.map(key => key.1)
  kept = if @listed.get(@selected) is some(code) { listed.find(code) } else { none }
  @selected = kept else min(@selected, max(listed.size - 1, 0))
  @listed = listed
}
