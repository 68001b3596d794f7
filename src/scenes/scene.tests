// A scene runs the real main on a simulated machine, where waiting takes no time.
import extra/tui
import server/scenarios { HostProcess, becomes_true, read_file, start_command, write_file }
import ../lines { date, order, product, purchase, receipt }
import ../main

pub const feed = "stock/feed.jsonl"
pub const acknowledged = "stock/acknowledged.json"

pub const usual_terms = "lead_days=5 life_days=400"
pub const first_gap = "Short of 200 units from 17 Jan to 5 Feb"
pub const first_advice = "Buy 200 units by 12 Jan, due 17 Jan."

// This feed has `first_gap`, and on the usual terms `first_advice`.
pub fn usual_feed(terms: Str = usual_terms) -> Text {
  product(30, day: -3, terms: terms)
    + receipt(-3, "B1", 120, 400)
    + order(-2, 10)
    + order(-1, 10)
    + bought("P1", 2000, due: 30, day: -1)
}

// It has no orders yet, so all of its stock reads as waste.
pub fn new_product() -> Text {
  product(day: -3, terms: usual_terms) + receipt(-3, "B1", 1000, 29)
}

pub fn bought(id: Str, units: Int, due: Int = 8, day: Int = 0, batch: Str? = none) -> Text {
  purchase(id, units, due, expires: 500, batch: batch, day: day)
}

pub fn with_feed(contents: Str, story: fn()) {
  scenarios.run(main.main, autostart: false, settings: ["TZ=UTC"], files: [(feed, contents)], story)
}

pub fn add_to_feed(more: Str) {
  so_far = read_file(feed) else panic("there's a feed")
  write_file(feed, "{so_far}{more}")
}

pub fn open_board(day: Int = 0, horizon: Int? = none) -> HostProcess {
  option = if horizon is some(days) { " --days {days}" } else { "" }
  start_command("stock --today {date(day)}{option}", has_terminal: true)
}

pub fn open_page(day: Int = 0, horizon: Int? = none) -> HostProcess {
  board = open_board(day, horizon)
  board.type_text("\r")
  expect shows(board, "Aspirin (A)")
  board
}

// Until this has passed, the board refuses to acknowledge a problem that has just changed.
pub fn take_time_to_read() { scenarios.wait(main.reading_time) }

pub fn quit(board: HostProcess) {
  board.type_text("q")
  expect board.wait_for_exit(1s) == 0
}

pub fn screen(board: HostProcess) -> Text {
  var pane = tui.Pane.new(80, 24, 0)
  _ = pane.push(board.terminal_output().bytes)
  pane.frame(0).text()
}

pub fn shows(board: HostProcess, text: Str) -> Bool {
  becomes_true(2s, () => screen(board).contains(text))
}

pub fn shows_line(board: HostProcess, text: Str) -> Bool {
  becomes_true(2s, () => screen(board).lines().any(line => line.trim() == text))
}

// Ignores the spacing, and where a line is wrapped.
pub fn shows_words(board: HostProcess, text: Str) -> Bool {
  becomes_true(2s, () => screen(board).words().list().join(" ").contains(text))
}

// Goes by the first word of each name.
pub fn lists(board: HostProcess, names: [Str]) -> Bool {
  becomes_true(2s, () => {
    screen(board).lines()[3..3 + names.size].map(line => line.cut(' ').0) == names
  })
}

pub fn problems_shown(page: HostProcess) -> List<Text> {
  screen(page)
    .lines()
    .filter_map(line => line.cut_text("! ").1.map(rest => copy rest.cut_text("  ").0))
}
