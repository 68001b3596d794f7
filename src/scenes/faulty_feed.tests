// The warnings, and the alarm for a feed that has stopped.
import server/scenarios
import ../lines { order, recall, receipt }
import ./scene { add_to_feed, open_board, open_page, screen, shows, usual_feed, with_feed }

test "a feed with no orders for over three days has an alarm until one comes" with scenarios {
  alarm = "No orders since 6 Jan. If the feed has stopped, the figures are wrong."
  with_feed(usual_feed(), () => {
    earlier = open_board(day: 2)
    expect shows(earlier, "Aspirin") and not screen(earlier).contains("No orders")

    board = open_board(day: 3)
    expect shows(board, alarm) and shows(board, " 100    4.0 ")
    board.type_text("\r")
    add_to_feed(receipt(3, "B2", 5, 500) + order(4, 10))
    expect shows(board, "105 units available") and shows(board, alarm)
    add_to_feed(order(3, 10))
    expect shows(board, "95 units available") and not screen(board).contains("No orders")
  })
}

test "an order of no units ends the alarm, and changes no figure" with scenarios {
  figures = " 100    4.0    236 "
  with_feed(usual_feed(), () => {
    board = open_board(day: 3)
    expect shows(board, "No orders since 6 Jan.") and shows(board, figures)
    add_to_feed(order(3, 0))
    expect shows(board, "last event 10 Jan") and not screen(board).contains("No orders")
    expect shows(board, figures)
  })
}

test "a skipped line that may be a recall is the warning that's quoted" with scenarios {
  mistyped = recall(0, "B1").replace("2027-01-07", "07/01/2027")
  with_feed("oops\n" + usual_feed() + mistyped, () => {
    page = open_page()
    expect shows(page, `2 warnings (press w). Line 7 may be a recall, and was skipped: "date"`)
    expect shows(page, "100 units available")

    add_to_feed(recall(0, "BI"))
    page.type_text("w")
    expect shows(page, "batch BI")
    listed = screen(page).cut_text("Faults in the feed").1 else panic("w opens the list")
    (above, some(below)) = listed.cut_text("batch BI") else panic("it's in the list")
    expect above.contains("Line 7 may be a recall") and below.contains("Line 1 was skipped")

    page.type_text("\x1b")
    add_to_feed("RECALL B1\n")
    expect shows(page, "4 warnings (press w). Line 9 may be a recall, and was skipped:")
  })
}

test "a recall that matches nothing has a warning for a week, and still holds" with scenarios {
  warning = "1 warning (press w). A's recall of batch BI matches no receipt or purchase"
  with_feed(usual_feed() + recall(0, "BI").repeat(2), () => {
    (board, last_day, day_after) = (open_board(), open_board(day: 7), open_board(day: 8))
    expect shows(board, warning) and shows(board, " 100   10.0 ") and shows(last_day, warning)
    expect shows(day_after, "Aspirin") and not screen(day_after).contains("warning")

    add_to_feed(receipt(0, "BI", 50, 500))
    board.type_text("\r")
    expect shows(board, "! 50 units of batch BI recalled") and shows(board, "100 units available")
    expect not screen(board).contains("warning")
  })
}

test "an old recall that matches nothing has a week from the latest order above it" with scenarios {
  warning = "2 warnings (press w). A's recall of batch BI matches no receipt or purchase"
  with_feed("oops\n" + usual_feed() + recall(-8, "BI"), () => {
    expect shows(open_board(), warning) and shows(open_board(day: 6), warning)
    expect shows(open_board(day: 7), "1 warning (press w). Line 1 was skipped:")
  })
}
