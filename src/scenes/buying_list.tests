// The list of what to buy.
import server/scenarios
import ../lines { order, product, recall, receipt }
import ./scene {
  add_to_feed, bought, lists, open_board, screen, shows, shows_line, shows_words, usual_feed,
  with_feed,
}

fn zopiclone() -> Text {
  product(30, -3, "ZOP", "Zopiclone", terms: "lead_days=2 life_days=400 cover_days=11")
    + receipt(-3, "Z1", 3, 500, code: "ZOP")
    + order(-2, 1, "ZOP")
}

test "the buying list shows all of a product's advice, whatever is acknowledged" with scenarios {
  with_feed(usual_feed() + bought("P2", 300, due: -1) + recall(0, "B1"), () => {
    board = open_board()
    board.type_text("aaao")
    expect shows(board, "0 of 1 product")
    board.type_text("b")
    expect shows(board, "Aspirin")
    expect shows_words(
      board,
      "Buy 250 units by 7 Jan, due 12 Jan. 50 units short before then. A delivery is late.",
    )
  })
}

test "the buying list is by order day, and follows the feed" with scenarios {
  others = zopiclone() + product(day: 0, code: "B", name: "Baclofen") + order(0, 1, "B")
  with_feed(usual_feed() + others, () => {
    board = open_board()
    board.type_text("b")
    expect shows_line(board, "Buy 6 units by 9 Jan, due 11 Jan.")
    expect lists(board, ["Zopiclone", "Aspirin", "Baclofen"])
    add_to_feed(product(30, day: 0, terms: "lead_days=8"))
    expect lists(board, ["Aspirin", "Zopiclone", "Baclofen"])
  })
}

test "the buying list goes by the earlier order day" with scenarios {
  with_feed(usual_feed() + zopiclone(), () => {
    board = open_board()
    board.type_text("b")
    expect shows_line(board, "Buy 6 units by 9 Jan, due 11 Jan.")
    expect lists(board, ["Zopiclone", "Aspirin"])
    add_to_feed(product(30, day: 0, terms: "safety_days=4"))
    expect lists(board, ["Aspirin", "Zopiclone"])
    expect screen(board).lines()[3].words().list().join(" ") == "Aspirin 200 8 Jan 13 Jan"
  })
}
