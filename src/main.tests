// These tests run the real main on a simulated machine, where waiting takes no time.
import sim
import server/scenarios {
  HostProcess, becomes_true, move_clock, power_loss, read_file, remove_file, run_command,
  set_disk_fault, start_command, write_file,
}
import ./lines { date, order, product, purchase, recall, receipt, selling }
import ./scenes/scene {
  acknowledged, add_to_feed, bought, feed, first_advice, first_gap, open_board, open_page,
  problems_shown, quit, screen, shows, shows_line, take_time_to_read, usual_feed, usual_terms,
  with_feed,
}

test "the board follows the feed until q is pressed" with scenarios {
  with_feed(selling(10, 50), () => {
    board = open_board()
    expect shows(board, "in 5d")
    write_file(feed, selling(10, 50) + recall(0, "B1"))
    expect shows(board, " now ")
    board.type_text("q")
    expect board.wait_for_exit(1s) == 0
  })
}

test "the board notices an edit that leaves the feed the same size" with scenarios {
  with_feed(selling(10, 50), () => {
    board = open_board()
    expect shows(board, "in 5d")
    write_file(feed, selling(10, 70))
    expect shows(board, "in 7d")
  })
}

test "the board says that it's out of date while the feed is missing" with scenarios {
  with_feed(selling(10, 50), () => {
    board = open_board()
    expect shows(board, "in 5d")
    remove_file(feed)
    expect shows(board, "Out of date!") and shows(board, "in 5d")
    write_file(feed, selling(10, 70))
    expect shows(board, "in 7d") and not screen(board).contains("Out of date!")
    board.type_text("\x03")
    expect board.wait_for_exit(1s) == 130
  })
}

test "the board moves on to the next day by itself" with scenarios {
  with_feed("", () => {
    board = start_command("stock", has_terminal: true)
    expect shows(board, "from {time.date(Clock.now())}")
    tomorrow = time.date(Clock.now() + 24h)
    move_clock(24h)
    expect shows(board, "from {tomorrow}")
  })
}

test "it refuses to start without a feed, a terminal or sound options" with scenarios {
  with_feed("", () => {
    missing = run_command("elsewhere", has_terminal: true)
    expect missing.exit_code == 1 and missing.stderr.contains("feed.jsonl")
    piped = run_command("stock")
    expect piped.exit_code == 1 and piped.stderr.contains("can't use the terminal")
    expect run_command("stock --days 0").exit_code == 2
    expect run_command("stock --today 9999-12-31").exit_code == 2
  })
}

fn two_shortages() -> Text {
  selling(10, 50) + selling(10, 70, code: "B", name: "Baclofen")
}

test "two buyers acknowledge at once, and each sees both" with scenarios {
  with_feed(two_shortages(), () => {
    boards = [open_board(), open_board()]
    expect boards.all(board => shows(board, "! Baclofen"))
    simulate(only: [], () => {
      // The simulator may otherwise pause a board for longer than `shows` waits.
      sim.set_max_delay(20ms)
      boards[0].type_text("a")
      boards[1].type_text("\x1b[Ba")
      expect boards.all(board => shows(board, "✓ Aspirin") and shows(board, "✓ Baclofen"))
    })
  })
}

// Acknowledges a second problem while things fail, cuts the power and starts again.
fn check_nothing_shown_is_lost(replay: Str = "") {
  with_feed(two_shortages(), () => {
    board = open_board()
    expect shows(board, "! Aspirin")
    board.type_text("a")
    expect shows(board, "✓ Aspirin")
    was_shown = simulate(replay: replay, () => {
      board.type_text("\x1b[Ba")
      shows(board, "✓ Baclofen")
    })

    power_loss()
    reopened = open_board()
    expect shows(reopened, "✓ Aspirin")
    if was_shown { expect shows(reopened, "✓ Baclofen") }
  })
}

test "whatever fails during a save, no acknowledgement that was shown is lost" with scenarios {
  check_nothing_shown_is_lost()
}

test "a save that fails after its file is in place isn't shown as done" with scenarios {
  check_nothing_shown_is_lost(replay: "error(Disk.sync_yielding, 2, failed(other))")
}

test "a problem stays open if its acknowledgement can't be saved" with scenarios {
  with_feed(two_shortages(), () => {
    board = open_board()
    expect shows(board, "! Aspirin")
    set_disk_fault(:full)
    board.type_text("a")
    expect shows(board, "That wasn't saved") and shows(board, "! Aspirin")
    set_disk_fault(:ok)
    board.type_text("a")
    expect shows(board, "✓ Aspirin")
  })
}

test "a damaged file of acknowledgements is reported, and left alone" with scenarios {
  with_feed(two_shortages(), () => {
    write_file(acknowledged, "oops")
    board = open_board()
    expect shows(board, "Every problem shows as open")
    board.type_text("a")
    expect shows(board, "That wasn't saved") and read_file(acknowledged) == "oops"
  })
}

fn with_first_gap_acknowledged(story: fn(HostProcess)) {
  with_feed(usual_feed(), () => {
    board = open_board()
    expect shows(board, "! {first_gap}")
    board.type_text("a")
    expect shows(board, "✓ Aspirin")
    story(board)
  })
}

test "a shortage reopens when its remedy is canceled, cut or put off" with scenarios {
  (remedy, setback, gap) = each(
    (bought("P2", 300), bought("P2", 0), first_gap),
    (bought("P2", 300), bought("P2", 50), "Short of 150 units from 22 Jan to 5 Feb"),
    (bought("P2", 300), bought("P2", 300, due: 25), "Short of 150 units from 17 Jan to 31 Jan"),
    (bought("P1", 2000, due: 9), bought("P1", 2000, due: 30), first_gap),
  )
  with_first_gap_acknowledged(board => {
    add_to_feed(remedy)
    expect shows(board, "No problems")
    add_to_feed(setback)
    expect shows(board, "! {gap}")
    board.type_text("o")
    expect shows(board, "1 product (only open problems)") and shows(board, "! Aspirin")
  })
}

test "a setback counts with no board open, and can be acknowledged for everyone" with scenarios {
  with_first_gap_acknowledged(board => {
    quit(board)
    add_to_feed(bought("P2", 300) + bought("P2", 0))
    (mine, theirs) = (open_board(), open_board())
    expect shows(mine, "! {first_gap}") and shows(theirs, "! {first_gap}")
    mine.type_text("a")
    expect shows(mine, "✓ Aspirin") and shows(theirs, "✓ Aspirin")
    quit(mine)
    expect shows(open_board(), "✓ Aspirin")
  })
}

test "new, repeated, better and other products' purchases reopen nothing" with scenarios {
  with_first_gap_acknowledged(board => {
    add_to_feed(bought("P2", 50) + bought("P2", 50) + bought("P2", 80))
    add_to_feed(
      product(day: 0, code: "B", name: "Baclofen")
        + purchase("P2", 300, 8, code: "B", day: 0)
        + purchase("P2", 0, 8, code: "B", day: 0)
    )
    expect shows(board, "2 products")
    board.type_text("\r")
    expect shows(board, "✓ Short of 120 units from 25 Jan to 5 Feb")
  })
}

test "a setback that's dated tomorrow reopens the shortage then" with scenarios {
  with_first_gap_acknowledged(board => {
    add_to_feed(order(0, 10) + bought("P2", 300) + bought("P2", 0, day: 1))
    expect shows(board, "No problems")
    expect shows(open_board(day: 1), "! {first_gap}")
  })
}

test "an acknowledgement in the old format holds only while nothing has gone wrong" with scenarios {
  (wrong, afterward) = each(
    (bought("P2", 300, day: -3) + bought("P2", 0, day: -2), "✓ Aspirin"),
    (bought("P2", 300, batch: "B2") + recall(0, "B2"), "! 300 units of delivery P2"),
    (bought("P2", 300, due: -1), "! Delivery P2 was due"),
  )
  with_feed(usual_feed(), () => {
    write_file(
      acknowledged,
      `{"by_product":{"A":[{"shortage":{"from":"2027-01-17","until":"2027-02-05","units":200,"rate":10000}}]}}`,
    )
    board = open_board()
    expect shows(board, "✓ Aspirin")
    add_to_feed(wrong)
    expect shows(board, "! {first_gap}")
    take_time_to_read()
    board.type_text("a")
    expect shows(board, afterward)
  })
}

test "a key that was meant for a small shortage doesn't acknowledge a large one" with scenarios {
  with_feed(selling(10, 50) + purchase("P1", 5000, 6), () => {
    board = open_board()
    expect shows(board, "! Short of 10 units on 12 Jan")
    add_to_feed(purchase("P1", 0, 6))
    expect shows(board, "! Short of 850 units")
    board.type_text("a")
    expect shows(board, "That wasn't acknowledged") and read_file(acknowledged) is none

    scenarios.wait(1s)
    board.type_text("a")
    expect shows(board, "✓ Aspirin") and not screen(board).contains("That wasn't")
  })
}

// Aspirin has a shortage and waste, and Baclofen has a later shortage.
fn three_problems() -> Text {
  selling(10, 90, expires: 4)
    + purchase("P1", 5000, 8)
    + selling(10, 70, code: "B", name: "Baclofen")
}

type Meanwhile = longer_gap | setback | gap_closed | product_gone | small_order | other_product

fn Meanwhile.feed(self) -> Text {
  match self {
    :longer_gap => three_problems() + recall(0, "B1")
    :setback => three_problems() + purchase("P1", 4000, 8, day: 0)
    :gap_closed => three_problems() + receipt(0, "B2", 30)
    :product_gone => selling(10, 70, code: "B") + order(0, 1, "B")
    :small_order => three_problems() + order(0, 11)
    :other_product => three_problems() + recall(0, "B1", "B")
  }
}

test "as the screen changes, a counts just if the buyer has read that problem" with scenarios {
  (meanwhile, keys) = (each(Meanwhile.all), each("", "o", "\r"))
  with_feed(three_problems(), () => {
    board = open_board()
    board.type_text(keys)
    expect shows(board, "! Short of 30 units")
    write_file(feed, meanwhile.feed())
    expect shows(board, "last event 7 Jan")
    board.type_text("a")
    scenarios.wait(1s)
    expect (read_file(acknowledged) is not none) == (meanwhile is :small_order | :other_product)
  })
}

// Reading takes no time here, but a large feed would hold an early key up until it counted.
test "the feed isn't read while the buyer reads a problem that has just changed" with scenarios {
  with_feed(three_problems(), () => {
    board = open_board()
    expect shows(board, "! Short of 30 units")
    add_to_feed(recall(0, "B1"))
    while screen(board).contains("! Short of 30 units") { scenarios.wait(50ms) }

    add_to_feed(product(code: "C"))
    scenarios.wait(600ms)
    expect screen(board).contains("2 products") and shows(board, "3 products")
  })
}

test "two buyers who go for the same problem don't acknowledge the next" with scenarios {
  with_feed(three_problems(), () => {
    (mine, theirs) = (open_board(), open_board())
    expect shows(mine, "! Short of 30 units") and shows(theirs, "! Short of 30 units")
    theirs.type_text("a")
    expect shows(mine, "! 40 units of batch B1")
    mine.type_text("a")
    scenarios.wait(1s)
    expect shows(mine, "! 40 units of batch B1") and shows(theirs, "! 40 units of batch B1")
  })
}

test "a recalled delivery is held back until its purchase names another batch" with scenarios {
  recalled = usual_feed() + bought("P2", 300, batch: "B2") + recall(0, "B2")
  with_feed(recalled + each("", bought("P2", 0)) + bought("P2", 300), () => {
    board = open_board()
    expect shows(board, "! {first_gap} (and 1 more)")
    board.type_text("a")
    expect shows(board, "! 300 units of delivery P2 recalled")
    add_to_feed(bought("P2", 300, batch: "B3"))
    expect shows(board, "No problems")
  })
}

test "a recall that's dated well after the orders above it counts from the last" with scenarios {
  (above, day, figures, gap) = each(
    ("", 3, " 0   10.0 ", "Short of 270 units from 10 Jan to 5 Feb"),
    ("", 13, " 0   10.0 ", "Short of 170 units from 20 Jan to 5 Feb"),
    (order(6, 1, "B"), 13, " 0    2.3 ", "Short of 37 units from 20 Jan to 5 Feb"),
  )
  with_feed(usual_feed() + above + recall(7, "B1"), () => {
    board = open_board(day)
    expect shows(board, "! {gap}") and shows(board, figures)
  })
}

test "a recall that's dated ahead fills no order below it, and keeps its warning" with scenarios {
  more = receipt(0, "B2", 500, 500) + recall(7, "B1") + order(0, 10)
  with_feed(usual_feed() + more, () => {
    board = open_board()
    board.type_text("\r")
    expect shows(board, "490 units available") and shows(board, "100 units of batch B1 recalled")
    expect shows(board, "A's recall of batch B1 is dated ahead, on 14 Jan.")
  })
}

test "a shortage reopens for every buyer when the stock that closed it is recalled" with scenarios {
  (remedy, lot) =
    each((bought("P2", 300, batch: "B2"), "delivery P2"), (receipt(0, "B2", 300, 500), "batch B2"))
  with_first_gap_acknowledged(mine => {
    theirs = open_board()
    add_to_feed(remedy + recall(0, "B2"))
    expect shows(mine, "! {first_gap}") and shows(theirs, "! {first_gap}")

    take_time_to_read()
    mine.type_text("\r\x1b[Ba")
    expect shows(mine, "✓ 300 units of {lot} recalled") and shows(mine, "! {first_gap}")
    mine.type_text("\x1b[Aa")
    expect shows(mine, "✓ {first_gap}") and shows(theirs, "✓ Aspirin")
    quit(mine)
    expect shows(open_board(), "✓ Aspirin")
  })
}

test "a shortage reopens when the delivery that closed it is late" with scenarios {
  with_feed(usual_feed() + order(0, 10), () => {
    board = open_board()
    board.type_text("a")
    expect shows(board, "✓ Aspirin")
    add_to_feed(bought("P2", 300, due: 0))
    expect shows(board, "No problems")
    expect shows(open_board(day: 1), "! {first_gap} (and 1 more)")
  })
}

test "a shortage comes back if it grows on the same days, but not by one unit" with scenarios {
  start = usual_feed() + bought("P1", 2000, due: 11)
  received = receipt(0, "B2", 9, 500)
  (changed, shown) = each(
    (received + order(0, 12), "! Short of 10 units on 17 Jan"),
    (receipt(0, "B2", 8, 500), "✓ Short of 2 units on 17 Jan"),
  )
  with_feed(start + received, () => {
    board = open_board()
    board.type_text("\ra")
    expect shows(board, "✓ Short of 1 unit on 17 Jan")
    write_file(feed, start + changed)
    expect shows(board, shown)
  })
}

test "a feed with no orders for over three days has an alarm until one comes" with scenarios {
  alarm = "No orders since 6 Jan. If the feed has stopped, the figures are wrong."
  with_feed(usual_feed(), () => {
    earlier = open_board(day: 2)
    expect shows(earlier, "Aspirin") and not screen(earlier).contains("No orders")

    board = open_board(day: 3)
    expect shows(board, alarm) and shows(board, " 100    4.0 ")
    board.type_text("\r")
    add_to_feed(receipt(3, "B2", 5, 500) + order(4, 10))
    expect shows(board, "105 units available") and shows(board, alarm)
    add_to_feed(order(3, 10))
    expect shows(board, "95 units available") and not screen(board).contains("No orders")
  })
}

test "a recall that matches nothing has a warning for a week, and still holds" with scenarios {
  warning = "1 warning (press w). A's recall of batch BI matches no receipt or purchase"
  with_feed(usual_feed() + recall(0, "BI").repeat(2), () => {
    (board, last_day, day_after) = (open_board(), open_board(day: 7), open_board(day: 8))
    expect shows(board, warning) and shows(board, " 100   10.0 ") and shows(last_day, warning)
    expect shows(day_after, "Aspirin") and not screen(day_after).contains("warning")

    add_to_feed(receipt(0, "BI", 50, 500))
    board.type_text("\r")
    expect shows(board, "! 50 units of batch BI recalled") and shows(board, "100 units available")
    expect not screen(board).contains("warning")
  })
}

test "a recalled delivery's own problem comes back when it's of another batch" with scenarios {
  with_feed(usual_feed() + bought("P2", 300, batch: "B2") + recall(0, "B2"), () => {
    board = open_board()
    board.type_text("\r\x1b[Ba")
    expect shows(board, "✓ 300 units of delivery P2 recalled")
    add_to_feed(bought("P2", 290))
    expect shows(board, "✓ 290 units of delivery P2 recalled")
    add_to_feed(bought("P2", 300, batch: "B3") + recall(0, "B3"))
    expect shows(board, "! 300 units of delivery P2 recalled")
  })
}

test "an old acknowledgement covers a recalled batch, but not a recalled delivery" with scenarios {
  with_feed(usual_feed() + bought("P2", 300, batch: "B1") + recall(0, "B1"), () => {
    write_file(
      acknowledged,
      `{"by_product":{"A":[{"recalled":{"lot":"batch B1","units":100}},{"recalled":{"lot":"delivery P2","units":300}}]}}`,
    )
    board = open_board()
    board.type_text("\r")
    expect shows(board, "✓ 100 units of batch B1 recalled")
    expect shows(board, "! 300 units of delivery P2 recalled")
  })
}

test "waste past the horizon is a problem, but isn't in the strip or the lots" with scenarios {
  waste = "590 units of delivery P1 can't be sold in time"
  with_feed(usual_feed(), () => {
    board = open_board()
    expect shows(board, "   -  in 10d  ▆▆▆░░░░░░▆▆▆▆▆▆▆▆▆▆▆▆▆▆▆▆▆")
    add_to_feed(bought("P1", 5000, due: 30))
    expect shows(board, " 590  in 10d  ▆▆▆░░░░░░▆▆▆▆▆▆▆▆▆▆▆▆▆▆▆▆▆")
    board.type_text("\r")
    expect shows(board, "! {waste}") and shows(board, "5,000  600       0 4,400")
    board.type_text("\x1b[Ba")
    expect shows(board, "✓ {waste}")

    longer = open_board(horizon: 500)
    longer.type_text("\r")
    expect shows(longer, "✓ {waste}")
  })
}

test "a purchase is suggested once its order day is within the horizon" with scenarios {
  with_feed(usual_feed(), () => {
    expect shows_line(open_page(), first_advice) and shows_line(open_page(horizon: 6), first_advice)
    expect not screen(open_page(horizon: 5)).lower_ascii().contains("buy")
  })
}

test "a suggestion is in whole packs, for the days that it covers" with scenarios {
  with_feed(usual_feed(), () => {
    page = open_page()
    add_to_feed(product(30, day: 0, terms: "pack_units=48"))
    expect shows_line(page, "Buy 240 units by 12 Jan, due 17 Jan.")
    add_to_feed(product(30, day: 0, terms: "cover_days=7"))
    expect shows_line(page, "Buy 96 units by 12 Jan, due 17 Jan.")
    add_to_feed(bought("P2", 96, due: 10))
    expect shows_line(page, "Buy 96 units by 21 Jan, due 26 Jan.")
    add_to_feed(product(30, day: 0, terms: "pack_units=0"))
    expect shows(page, "Line 9 was skipped") and shows(page, "Buy 96 units by 21 Jan, due 26 Jan.")
  })
}

test "a long lead time misses some of a shortage, or all of it" with scenarios {
  with_feed(usual_feed(), () => {
    page = open_page()
    for (days, advice) in [
      (30, "Too late to buy."),
      (15, "Buy 150 units by 7 Jan, due 22 Jan. 50 units short before then."),
      (140, "Too late to buy."),
      (141, "Buy 300 units by 6 Apr, due 25 Aug. 200 units short before then."),
    ] {
      add_to_feed(product(30, day: 0, terms: "lead_days={days}"))
      expect shows_line(page, advice)
    }
  })
}

test "a short life limits a suggestion, adds waste or rules it out" with scenarios {
  with_feed(usual_feed(), () => {
    page = open_page()
    for (line, advice) in [
      (product(30, day: 0, terms: "life_days=30"), "Buy 10 units by 12 Jan, due 17 Jan."),
      (product(30, day: 0, terms: "life_days=39"), "Buy 100 units by 12 Jan, due 17 Jan."),
      (
        product(30, day: 0, terms: "pack_units=48"),
        "Buy 144 units by 12 Jan, due 17 Jan. Adds 44 units of waste.",
      ),
      (product(30, day: 0, terms: "life_days=29"), "New stock would be short-dated."),
    ] {
      add_to_feed(line)
      expect shows_line(page, advice)
    }

    write_file(feed, usual_feed(terms: "") + product(30, day: 0, terms: "lead_days=5"))
    expect shows_line(page, "No buying terms.")
    page.type_text("n")
    expect shows(page, "there's no purchase to try") and not screen(page).contains("trial")
  })
}

test "a suggestion's waste includes what it adds to another lot's" with scenarios {
  with_feed(
    usual_feed() + bought("P1", 5000, due: 30) + product(30, day: 0, terms: "pack_units=48"),
    () => {
      expect shows_line(open_page(), "Buy 240 units by 12 Jan, due 17 Jan. Adds 40 units of waste.")
    },
  )
}

test "the buying list shows all of a product's advice, whatever is acknowledged" with scenarios {
  with_feed(usual_feed() + bought("P2", 300, due: -1) + recall(0, "B1"), () => {
    board = open_board()
    board.type_text("aaao")
    expect shows(board, "0 of 1 product")
    board.type_text("b")
    expect shows(board, "Aspirin")
    expect screen(board)
      .words()
      .list()
      .join(" ")
      .contains(
        "Buy 250 units by 7 Jan, due 12 Jan. 50 units short before then. A delivery is late."
      )
  })
}

fn lists(board: HostProcess, names: [Str]) -> Bool {
  becomes_true(2s, () => {
    screen(board).lines()[3..3 + names.size].map(line => line.cut(' ').0) == names
  })
}

fn zopiclone() -> Text {
  product(30, -3, "ZOP", "Zopiclone", terms: "lead_days=2 life_days=400 cover_days=11")
    + receipt(-3, "Z1", 3, 500, code: "ZOP")
    + order(-2, 1, "ZOP")
}

test "the buying list is by order day, and follows the feed" with scenarios {
  others = zopiclone() + product(day: 0, code: "B", name: "Baclofen") + order(0, 1, "B")
  with_feed(usual_feed() + others, () => {
    board = open_board()
    board.type_text("b")
    expect shows_line(board, "Buy 6 units by 9 Jan, due 11 Jan.")
    expect lists(board, ["Zopiclone", "Aspirin", "Baclofen"])
    add_to_feed(product(30, day: 0, terms: "lead_days=8"))
    expect lists(board, ["Aspirin", "Zopiclone", "Baclofen"])
  })
}

test "trying the suggestion changes neither the advice nor the folder" with scenarios {
  contents = usual_feed() + product(30, day: 0, terms: "pack_units=48")
  advice = "Buy 240 units by 12 Jan, due 17 Jan."
  with_feed(contents, () => {
    page = open_page()
    before = screen(page)
    page.type_text("n")
    expect shows(page, "a new purchase of 240 units on 17 Jan, which expires on 21 Feb 2028")
    expect problems_shown(page).is_empty() and shows(page, advice)
    page.type_text("-")
    expect shows(page, "Short of 8 units on 5 Feb") and shows(page, advice)
    page.type_text("\x1b[C")
    expect shows(page, "192 units on 18 Jan, which expires on 22 Feb 2028") and shows(page, advice)
    expect problems_shown(page) == ["Short of 10 units on 17 Jan"]

    page.type_text("\x1b")
    expect becomes_true(2s, () => screen(page) == before)
    expect read_file(feed) == contents and read_file(acknowledged) is none
  })
}

const early_advice = "Buy 200 units by 9 Jan, due 14 Jan."

test "safety days bring a suggestion forward, and are kept like any term" with scenarios {
  with_feed(usual_feed(), () => {
    page = open_page()
    add_to_feed(product(30, day: 0, terms: "safety_days=3"))
    expect shows_line(page, early_advice)
    add_to_feed(product(30, day: 0, terms: "cover_days=7"))
    expect shows_line(page, "Buy 70 units by 9 Jan, due 14 Jan.")
    for (days, warnings) in [(366, "1 warning"), (-1, "2 warnings")] {
      add_to_feed(product(30, day: 0, terms: "safety_days={days}"))
      expect shows(page, warnings) and shows_line(page, "Buy 70 units by 9 Jan, due 14 Jan.")
    }

    add_to_feed(product(30, day: 0, terms: "safety_days=0"))
    expect shows_line(page, "Buy 70 units by 12 Jan, due 17 Jan.")
  })
}

test "safety days never put an order day before today" with scenarios {
  with_feed(usual_feed() + product(30, day: 0, terms: "safety_days={each(5, 6, 365)}"), () => {
    page = open_page()
    expect shows_line(page, "Buy 200 units by 7 Jan, due 12 Jan.")
    add_to_feed(product(30, day: 0, terms: "lead_days=15"))
    expect shows_line(page, "Buy 150 units by 7 Jan, due 22 Jan. 50 units short before then.")
  })
}

test "it's the earlier order day that has to be within the horizon" with scenarios {
  with_feed(usual_feed() + product(30, day: 0, terms: "safety_days=3"), () => {
    expect shows_line(open_page(horizon: 3), early_advice)
    expect not screen(open_page(horizon: 2)).lower_ascii().contains("buy")
    page = open_page()
    add_to_feed(product(30, day: 0, terms: "lead_days=137"))
    expect shows_line(page, "Too late to buy.")
    add_to_feed(product(30, day: 0, terms: "lead_days=138"))
    expect shows_line(page, "Buy 300 units by 6 Apr, due 22 Aug. 200 units short before then.")
  })
}

test "the buying list goes by the earlier order day" with scenarios {
  with_feed(usual_feed() + zopiclone(), () => {
    board = open_board()
    board.type_text("b")
    expect shows_line(board, "Buy 6 units by 9 Jan, due 11 Jan.")
    expect lists(board, ["Zopiclone", "Aspirin"])
    add_to_feed(product(30, day: 0, terms: "safety_days=4"))
    expect lists(board, ["Aspirin", "Zopiclone"])
    expect screen(board).lines()[3].words().list().join(" ") == "Aspirin 200 8 Jan 13 Jan"
  })
}

test "n tries the earlier purchase, which can slip by its safety days" with scenarios {
  with_feed(usual_feed() + product(30, day: 0, terms: "safety_days=3"), () => {
    page = open_page()
    page.type_text("n")
    expect shows(page, "a new purchase of 200 units on 14 Jan, which expires on 18 Feb 2028")
    expect problems_shown(page).is_empty()
    page.type_text("\x1b[C".repeat(3))
    expect shows(page, "200 units on 17 Jan") and problems_shown(page).is_empty()
    page.type_text("\x1b[C")
    expect shows(page, "200 units on 18 Jan")
    expect problems_shown(page) == ["Short of 10 units on 17 Jan"]
  })
}

test "safety days leave the strip and an acknowledgement as they were" with scenarios {
  with_feed(usual_feed() + product(30, day: 0, terms: "safety_days=0"), () => {
    page = open_page()
    page.type_text("a")
    expect shows(page, "✓ {first_gap}")
    before = screen(page)
    add_to_feed(product(30, day: 0, terms: "safety_days=3"))
    expect shows_line(page, early_advice) and shows(page, "✓ {first_gap}")
    expect screen(page) == before.replace(first_advice, early_advice)

    add_to_feed(purchase("P2", 200, 7, expires: 407, day: 0))
    expect shows(page, "delivery P2") and problems_shown(page).is_empty()
    expect not screen(page).contains("✓") and not screen(page).lower_ascii().contains("buy")
  })
}

test "an earlier purchase is still in whole packs, and says what waste it adds" with scenarios {
  early = usual_feed()
    + product(30, day: 0, terms: "pack_units=48")
    + product(30, day: 0, terms: "safety_days=3")
  with_feed(early + bought("P1", 5000, due: 30), () => {
    expect shows_line(open_page(), "Buy 240 units by 9 Jan, due 14 Jan. Adds 40 units of waste.")
  })
}

test "a skipped line that may be a recall is the warning that's quoted" with scenarios {
  mistyped = recall(0, "B1").replace("2027-01-07", "07/01/2027")
  with_feed("oops\n" + usual_feed() + mistyped, () => {
    page = open_page()
    expect shows(page, `2 warnings (press w). Line 7 may be a recall, and was skipped: "date"`)
    expect shows(page, "100 units available")

    add_to_feed(recall(0, "BI"))
    page.type_text("w")
    expect shows(page, "batch BI")
    listed = screen(page).cut_text("Faults in the feed").1 else panic("w opens the list")
    (above, some(below)) = listed.cut_text("batch BI") else panic("it's in the list")
    expect above.contains("Line 7 may be a recall") and below.contains("Line 1 was skipped")

    page.type_text("\x1b")
    add_to_feed("RECALL B1\n")
    expect shows(page, "4 warnings (press w). Line 9 may be a recall, and was skipped:")
  })
}

test "an old recall that matches nothing has a week from the latest order above it" with scenarios {
  warning = "2 warnings (press w). A's recall of batch BI matches no receipt or purchase"
  with_feed("oops\n" + usual_feed() + recall(-8, "BI"), () => {
    expect shows(open_board(), warning) and shows(open_board(day: 6), warning)
    expect shows(open_board(day: 7), "1 warning (press w). Line 1 was skipped:")
  })
}

test "a product that's ordered monthly keeps its shortage until the next order" with scenarios {
  orders = [-89, -59, -29].map(day => order(day, 300)).join("")
  with_feed(
    product(30, day: -90, terms: usual_terms) + receipt(-90, "B1", 1000, 400) + orders,
    () => {
      page = open_page()
      expect shows(page, "Demand is 10.4 a day")
      expect problems_shown(page) == ["Short of 831 units from 16 Jan onward"]
      expect shows_line(page, "Buy 303 units by 11 Jan, due 16 Jan.")
      for (day, demand) in [(-1, "10.8"), (153, "1.7"), (154, "0.0")] {
        expect shows(open_page(day), "Demand is {demand} a day")
      }

      add_to_feed(order(1, 300))
      expect shows(open_page(day: 1), "Demand is 10.4 a day")
    },
  )
}

test "a shortage reopens when the delivery that closed it arrives short-dated" with scenarios {
  (expires, gap) =
    each((20, first_gap), (-3153, first_gap), (31, "Short of 180 units from 19 Jan to 5 Feb"))
  with_first_gap_acknowledged(board => {
    add_to_feed(bought("P2", 200, due: 0))
    expect shows(board, "No problems")
    add_to_feed(receipt(0, "B2", 200, expires, "P2"))
    expect shows(board, "! {gap}")

    take_time_to_read()
    board.type_text("\ra")
    expect shows(board, "✓ {gap}")
    quit(board)
    expect shows(open_page(), "✓ {gap}")
  })
}

test "a receipt that names no purchase, or is as promised, reopens nothing" with scenarios {
  with_first_gap_acknowledged(board => {
    board.type_text("\r")
    add_to_feed(receipt(0, "B2", 200, 20))
    expect shows(board, "! 200 units of batch B2") and shows(board, "✓ {first_gap}")
    add_to_feed(receipt(0, "B3", 50, 500, "P1"))
    expect shows(board, "✓ Short of 150 units from 22 Jan to 5 Feb")
  })
}

test "an acknowledgement from before receipts were setbacks holds until one is" with scenarios {
  with_feed(usual_feed() + bought("P2", 300) + bought("P2", 0), () => {
    write_file(
      acknowledged,
      `{"by_product":{"A":[{"shortage":{"from":"2027-01-17","until":"2027-02-05","units":200,"rate":10000,"setbacks":[{"line":{"date":"2027-01-07","id":"P2","units":0,"due":"2027-01-15","expires":"2028-05-21"},"occurrence":1}],"withheld":[]}}]}}`,
    )
    page = open_page()
    expect shows(page, "✓ {first_gap}")
    add_to_feed(receipt(0, "B2", 200, 20, "P2"))
    expect shows(page, "! {first_gap}")
  })
}

test "demand stays put through a long shortage, until the orders change" with scenarios {
  weekly = List.filled_by(22, week => order(7 * week - 147, 70)).join("")
  with_feed(
    product(30, day: -150, terms: usual_terms) + receipt(-150, "B1", 281, 400) + weekly,
    () => {
      for (day, demand) in [(-120, "10.0"), (-119, "12.1"), (-60, "12.1"), (0, "12.1")] {
        expect shows(open_page(day), "Demand is {demand} a day")
      }

      page = open_page()
      expect shows_line(page, "Buy 362 units by 7 Jan, due 12 Jan. 48 units short before then.")
      add_to_feed(order(0, 1420))
      expect shows(page, "Demand is 20.0 a day")
        and shows(open_page(day: 30), "Demand is 20.0 a day")
    },
  )
}

test "a product that has never had stock goes by its days from the first order" with scenarios {
  orders = order(-4, 10) + order(-2, 50) + order(-1, 4)
  with_feed(product(30, day: -30, terms: usual_terms) + orders, () => {
    expect shows(open_page(), "Demand is 20.0 a day")
  })
}

fn new_product() -> Text {
  product(day: -3, terms: usual_terms) + receipt(-3, "B1", 1000, 29)
}

test "waste that was acknowledged before the first order comes back after it" with scenarios {
  with_feed(new_product(), () => {
    page = open_page()
    page.type_text("a")
    expect shows(page, "✓ 1,000 units of batch B1 can't be sold in time")
    add_to_feed(order(0, 200))
    expect shows(open_page(day: 10), "! 467 units of batch B1 can't be sold in time")
  })
}

test "waste comes back once demand has more than doubled, and can be acknowledged" with scenarios {
  with_feed(new_product() + order(-2, 10) + order(-1, 10), () => {
    page = open_page()
    page.type_text("\x1b[Ba")
    expect shows(page, "✓ 680 units of batch B1")
    add_to_feed(order(0, 40))
    expect shows(page, "Demand is 20.0 a day") and shows(page, "✓ 360 units of batch B1")
    add_to_feed(order(0, 3))
    expect shows(page, "Demand is 21.0 a day") and shows(page, "! 328 units of batch B1")

    take_time_to_read()
    page.type_text("a")
    expect shows(page, "✓ 328 units of batch B1") and shows(open_page(), "✓ 328 units of batch B1")
  })
}

test "an old acknowledgement of waste holds whatever the demand, until it grows" with scenarios {
  with_feed(new_product() + order(0, 200), () => {
    write_file(acknowledged, `{"by_product":{"A":[{"waste":{"lot":"batch B1","units":450}}]}}`)
    expect shows(open_page(day: 10), "✓ 467 units of batch B1")
    expect shows(open_page(day: 11), "! 508 units of batch B1")
  })
}
