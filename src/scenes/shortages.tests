// Acknowledging a shortage, and when it comes back.
import server/scenarios { HostProcess, write_file }
import ../lines { order, product, purchase, recall, receipt }
import ./scene {
  add_to_feed, bought, feed, first_gap, open_board, open_page, quit, shows, take_time_to_read,
  usual_feed, with_feed,
}

// What's left of `first_gap` if 50 units come on 22 Jan.
const first_part = "Short of 50 units from 17 Jan to 21 Jan"
const second_part = "Short of 100 units from 27 Jan to 5 Feb"

fn with_first_gap_acknowledged(story: fn(HostProcess)) {
  with_feed(usual_feed(), () => {
    board = open_board()
    expect shows(board, "! {first_gap}")
    board.type_text("a")
    expect shows(board, "✓ Aspirin")
    story(board)
  })
}

test "a shortage comes back if it grows on the same days, but not by one unit" with scenarios {
  start = usual_feed() + bought("P1", 2000, due: 11)
  received = receipt(0, "B2", 9, 500)
  (changed, shown) = each(
    (received + order(0, 12), "! Short of 10 units on 17 Jan"),
    (receipt(0, "B2", 8, 500), "✓ Short of 2 units on 17 Jan"),
  )
  with_feed(start + received, () => {
    board = open_board()
    board.type_text("\ra")
    expect shows(board, "✓ Short of 1 unit on 17 Jan")
    write_file(feed, start + changed)
    expect shows(board, shown)
  })
}

test "a shortage reopens when its remedy is canceled, cut or put off" with scenarios {
  (remedy, setback, gap) = each(
    (bought("P2", 300), bought("P2", 0), first_gap),
    (bought("P2", 300), bought("P2", 50), "Short of 150 units from 22 Jan to 5 Feb"),
    (bought("P2", 300), bought("P2", 300, due: 25), "Short of 150 units from 17 Jan to 31 Jan"),
    (bought("P1", 2000, due: 9), bought("P1", 2000, due: 30), first_gap),
  )
  with_first_gap_acknowledged(board => {
    add_to_feed(remedy)
    expect shows(board, "No problems")
    add_to_feed(setback)
    expect shows(board, "! {gap}")
    board.type_text("o")
    expect shows(board, "1 product (only open problems)") and shows(board, "! Aspirin")
  })
}

test "a setback counts with no board open, and can be acknowledged for everyone" with scenarios {
  with_first_gap_acknowledged(board => {
    quit(board)
    add_to_feed(bought("P2", 300) + bought("P2", 0))
    (mine, theirs) = (open_board(), open_board())
    expect shows(mine, "! {first_gap}") and shows(theirs, "! {first_gap}")
    mine.type_text("a")
    expect shows(mine, "✓ Aspirin") and shows(theirs, "✓ Aspirin")
    quit(mine)
    expect shows(open_board(), "✓ Aspirin")
  })
}

test "a setback that's dated tomorrow reopens the shortage then" with scenarios {
  with_first_gap_acknowledged(board => {
    add_to_feed(order(0, 10) + bought("P2", 300) + bought("P2", 0, day: 1))
    expect shows(board, "No problems")
    expect shows(open_board(day: 1), "! {first_gap}")
  })
}

test "a shortage reopens when the delivery that closed it arrives short-dated" with scenarios {
  (expires, gap) =
    each((20, first_gap), (-3153, first_gap), (31, "Short of 180 units from 19 Jan to 5 Feb"))
  with_first_gap_acknowledged(board => {
    add_to_feed(bought("P2", 200, due: 0))
    expect shows(board, "No problems")
    add_to_feed(receipt(0, "B2", 200, expires, "P2"))
    expect shows(board, "! {gap}")

    take_time_to_read()
    board.type_text("\ra")
    expect shows(board, "✓ {gap}")
    quit(board)
    expect shows(open_page(), "✓ {gap}")
  })
}

test "a shortage reopens for every buyer when the stock that closed it is recalled" with scenarios {
  (remedy, lot) =
    each((bought("P2", 300, batch: "B2"), "delivery P2"), (receipt(0, "B2", 300, 500), "batch B2"))
  with_first_gap_acknowledged(mine => {
    theirs = open_board()
    add_to_feed(remedy + recall(0, "B2"))
    expect shows(mine, "! {first_gap}") and shows(theirs, "! {first_gap}")

    take_time_to_read()
    mine.type_text("\r\x1b[Ba")
    expect shows(mine, "✓ 300 units of {lot} recalled") and shows(mine, "! {first_gap}")
    mine.type_text("\x1b[Aa")
    expect shows(mine, "✓ {first_gap}") and shows(theirs, "✓ Aspirin")
    quit(mine)
    expect shows(open_board(), "✓ Aspirin")
  })
}

test "a shortage reopens when the delivery that closed it is late" with scenarios {
  with_feed(usual_feed() + order(0, 10), () => {
    board = open_board()
    board.type_text("a")
    expect shows(board, "✓ Aspirin")
    add_to_feed(bought("P2", 300, due: 0))
    expect shows(board, "No problems")
    expect shows(open_board(day: 1), "! {first_gap} (and 1 more)")
  })
}

test "new, repeated, better and other products' purchases reopen nothing" with scenarios {
  with_first_gap_acknowledged(board => {
    add_to_feed(bought("P2", 50) + bought("P2", 50) + bought("P2", 80))
    add_to_feed(
      product(day: 0, code: "B", name: "Baclofen")
        + purchase("P2", 300, 8, code: "B", day: 0)
        + purchase("P2", 0, 8, code: "B", day: 0)
    )
    expect shows(board, "2 products")
    board.type_text("\r")
    expect shows(board, "✓ Short of 120 units from 25 Jan to 5 Feb")
  })
}

test "a receipt that names no purchase, or is as promised, reopens nothing" with scenarios {
  with_first_gap_acknowledged(board => {
    board.type_text("\r")
    add_to_feed(receipt(0, "B2", 200, 20))
    expect shows(board, "! 200 units of batch B2") and shows(board, "✓ {first_gap}")
    add_to_feed(receipt(0, "B3", 50, 500, "P1"))
    expect shows(board, "✓ Short of 150 units from 22 Jan to 5 Feb")
  })
}

test "a split shortage's parts reopen together, and are then acknowledged apart" with scenarios {
  with_first_gap_acknowledged(board => {
    board.type_text("\r")
    add_to_feed(bought("P2", 50, due: 15))
    expect shows(board, "✓ {first_part}") and shows(board, "✓ {second_part}")
    board.type_text("\x1b[Bu")
    expect shows(board, "! {first_part}") and shows(board, "! {second_part}")
    board.type_text("a")
    expect shows(board, "✓ {second_part}") and shows(board, "! {first_part}")
  })
}

test "while the lots have the focus, no key selects or reopens a shortage" with scenarios {
  with_feed(usual_feed() + bought("P2", 50, due: 15), () => {
    page = open_page()
    page.type_text("\t\x1b[B\ta")
    expect shows(page, "✓ {first_part}") and shows(page, "! {second_part}")
    page.type_text("\tu")
    scenarios.wait(1s)
    expect shows(page, "✓ {first_part}")
  })
}
