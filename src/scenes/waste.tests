// Waste, and when it comes back after it's acknowledged.
import server/scenarios
import ../lines { order }
import ./scene {
  add_to_feed, bought, new_product, open_board, open_page, shows, take_time_to_read, usual_feed,
  with_feed,
}

test "waste past the horizon is a problem, but isn't in the strip or the lots" with scenarios {
  waste = "590 units of delivery P1 can't be sold in time"
  with_feed(usual_feed(), () => {
    board = open_board()
    expect shows(board, "   -  in 10d  ▆▆▆░░░░░░▆▆▆▆▆▆▆▆▆▆▆▆▆▆▆▆▆")
    add_to_feed(bought("P1", 5000, due: 30))
    expect shows(board, " 590  in 10d  ▆▆▆░░░░░░▆▆▆▆▆▆▆▆▆▆▆▆▆▆▆▆▆")
    board.type_text("\r")
    expect shows(board, "! {waste}") and shows(board, "5,000  600       0 4,400")
    board.type_text("\x1b[Ba")
    expect shows(board, "✓ {waste}")

    longer = open_board(horizon: 500)
    longer.type_text("\r")
    expect shows(longer, "✓ {waste}")
  })
}

test "waste that was acknowledged before the first order comes back after it" with scenarios {
  with_feed(new_product(), () => {
    page = open_page()
    page.type_text("a")
    expect shows(page, "✓ 1,000 units of batch B1 can't be sold in time")
    add_to_feed(order(0, 200))
    expect shows(open_page(day: 10), "! 467 units of batch B1 can't be sold in time")
  })
}

test "waste comes back once demand has more than doubled, and can be acknowledged" with scenarios {
  with_feed(new_product() + order(-2, 10) + order(-1, 10), () => {
    page = open_page()
    page.type_text("\x1b[Ba")
    expect shows(page, "✓ 680 units of batch B1")
    add_to_feed(order(0, 40))
    expect shows(page, "Demand is 20.0 a day") and shows(page, "✓ 360 units of batch B1")
    add_to_feed(order(0, 3))
    expect shows(page, "Demand is 21.0 a day") and shows(page, "! 328 units of batch B1")

    take_time_to_read()
    page.type_text("a")
    expect shows(page, "✓ 328 units of batch B1") and shows(open_page(), "✓ 328 units of batch B1")
  })
}
