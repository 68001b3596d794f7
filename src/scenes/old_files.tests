// Acknowledgements that earlier versions of the board saved.
import server/scenarios { read_file, write_file }
import ../lines { order, recall, receipt }
import ./scene {
  acknowledged, add_to_feed, bought, first_gap, new_product, open_board, open_page, shows,
  take_time_to_read, usual_feed, with_feed,
}

test "an acknowledgement in the old format holds only while nothing has gone wrong" with scenarios {
  (wrong, afterward) = each(
    (bought("P2", 300, day: -3) + bought("P2", 0, day: -2), "✓ Aspirin"),
    (bought("P2", 300, batch: "B2") + recall(0, "B2"), "! 300 units of delivery P2"),
    (bought("P2", 300, due: -1), "! Delivery P2 was due"),
  )
  with_feed(usual_feed(), () => {
    write_file(
      acknowledged,
      `{"by_product":{"A":[{"shortage":{"from":"2027-01-17","until":"2027-02-05","units":200,"rate":10000}}]}}`,
    )
    board = open_board()
    expect shows(board, "✓ Aspirin")
    add_to_feed(wrong)
    expect shows(board, "! {first_gap}")
    take_time_to_read()
    board.type_text("a")
    expect shows(board, afterward)
  })
}

test "an acknowledgement from before receipts were setbacks holds until one is" with scenarios {
  with_feed(usual_feed() + bought("P2", 300) + bought("P2", 0), () => {
    write_file(
      acknowledged,
      `{"by_product":{"A":[{"shortage":{"from":"2027-01-17","until":"2027-02-05","units":200,"rate":10000,"setbacks":[{"line":{"date":"2027-01-07","id":"P2","units":0,"due":"2027-01-15","expires":"2028-05-21"},"occurrence":1}],"withheld":[]}}]}}`,
    )
    page = open_page()
    expect shows(page, "✓ {first_gap}")
    add_to_feed(receipt(0, "B2", 200, 20, "P2"))
    expect shows(page, "! {first_gap}")
  })
}

test "setbacks of both kinds are read and written as earlier versions wrote them" with scenarios {
  saved = `{"by_product":{"A":[{"shortage":{"from":"2027-01-17","until":"2027-02-05","units":200,"rate":10000,"setbacks":[{"line":{"date":"2027-01-07","id":"P2","units":0,"due":"2027-01-15","expires":"2028-05-21","is_receipt":false},"occurrence":1},{"line":{"date":"2027-01-07","id":"P2","units":200,"due":"2027-01-07","expires":"2027-01-27","is_receipt":true},"occurrence":1}],"withheld":[]}}]}}`
  setbacks = bought("P2", 300) + bought("P2", 0) + receipt(0, "B2", 200, 20, "P2")
  with_feed(usual_feed() + setbacks, () => {
    write_file(acknowledged, saved)
    page = open_page()
    expect shows(page, "✓ {first_gap}")
    page.type_text("u")
    expect shows(page, "! {first_gap}")
    page.type_text("a")
    expect shows(page, "✓ {first_gap}") and read_file(acknowledged) == saved
  })
}

test "an old acknowledgement covers a recalled batch, but not a recalled delivery" with scenarios {
  with_feed(usual_feed() + bought("P2", 300, batch: "B1") + recall(0, "B1"), () => {
    write_file(
      acknowledged,
      `{"by_product":{"A":[{"recalled":{"lot":"batch B1","units":100}},{"recalled":{"lot":"delivery P2","units":300}}]}}`,
    )
    board = open_board()
    board.type_text("\r")
    expect shows(board, "✓ 100 units of batch B1 recalled")
    expect shows(board, "! 300 units of delivery P2 recalled")
  })
}

test "an old acknowledgement of waste holds whatever the demand, until it grows" with scenarios {
  with_feed(new_product() + order(0, 200), () => {
    write_file(acknowledged, `{"by_product":{"A":[{"waste":{"lot":"batch B1","units":450}}]}}`)
    expect shows(open_page(day: 10), "✓ 467 units of batch B1")
    expect shows(open_page(day: 11), "! 508 units of batch B1")
  })
}
