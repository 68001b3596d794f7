// What a recall holds back, and from which day.
import server/scenarios
import ../lines { order, recall, receipt }
import ./scene { add_to_feed, bought, first_gap, open_board, shows, usual_feed, with_feed }

test "a recalled delivery is held back until its purchase names another batch" with scenarios {
  recalled = usual_feed() + bought("P2", 300, batch: "B2") + recall(0, "B2")
  with_feed(recalled + each("", bought("P2", 0)) + bought("P2", 300), () => {
    board = open_board()
    expect shows(board, "! {first_gap} (and 1 more)")
    board.type_text("a")
    expect shows(board, "! 300 units of delivery P2 recalled")
    add_to_feed(bought("P2", 300, batch: "B3"))
    expect shows(board, "No problems")
  })
}

test "a recalled delivery's own problem comes back when it's of another batch" with scenarios {
  with_feed(usual_feed() + bought("P2", 300, batch: "B2") + recall(0, "B2"), () => {
    board = open_board()
    board.type_text("\r\x1b[Ba")
    expect shows(board, "✓ 300 units of delivery P2 recalled")
    add_to_feed(bought("P2", 290))
    expect shows(board, "✓ 290 units of delivery P2 recalled")
    add_to_feed(bought("P2", 300, batch: "B3") + recall(0, "B3"))
    expect shows(board, "! 300 units of delivery P2 recalled")
  })
}

test "a recall that's dated well after the orders above it counts from the last" with scenarios {
  (above, day, figures, gap) = each(
    ("", 3, " 0   10.0 ", "Short of 270 units from 10 Jan to 5 Feb"),
    ("", 13, " 0   10.0 ", "Short of 170 units from 20 Jan to 5 Feb"),
    (order(6, 1, "B"), 13, " 0    2.3 ", "Short of 37 units from 20 Jan to 5 Feb"),
  )
  with_feed(usual_feed() + above + recall(7, "B1"), () => {
    board = open_board(day)
    expect shows(board, "! {gap}") and shows(board, figures)
  })
}

test "a recall that's dated ahead fills no order below it, and keeps its warning" with scenarios {
  more = receipt(0, "B2", 500, 500) + recall(7, "B1") + order(0, 10)
  with_feed(usual_feed() + more, () => {
    board = open_board()
    board.type_text("\r")
    expect shows(board, "490 units available") and shows(board, "100 units of batch B1 recalled")
    expect shows(board, "A's recall of batch B1 is dated ahead, on 14 Jan.")
  })
}
