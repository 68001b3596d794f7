// The examples in README.md.
import server/scenarios
import ./scene {
  lists, open_board, problems_shown, screen, shows, shows_line, shows_words, with_feed,
}

const sample: [u8] = embed "../../sample/feed.jsonl"

const five_lines: List<Text> = [
  `{"date":"2027-01-04","type":"product","product":"AMX","name":"Amoxicillin","min_shelf_days":90,"lead_days":5,"life_days":400}`,
  `{"date":"2027-01-04","type":"purchase","product":"AMX","id":"P1","units":900,"due":"2027-01-20","expires":"2028-06-30"}`,
  `{"date":"2027-01-05","type":"receipt","product":"AMX","batch":"B1","units":300,"expires":"2028-01-31","purchase":"P1"}`,
  `{"date":"2027-01-06","type":"order","product":"AMX","units":40}`,
  `{"date":"2027-01-07","type":"recall","product":"AMX","batch":"B1"}`,
]

test "the sample has nine products, and six of them are on the buying list" with scenarios {
  with_feed(sample.utf8_lossy(), () => {
    board = open_board()
    expect shows_line(board, "9 products, by first shortage")
    expect not screen(board).contains("warning")
    expect screen(board).lines()[3].starts_with("! Salbutamol inhaler")
    expect shows_line(board, "! Short of 3,600 units from 7 Jan onward (and 1 more)")

    board.type_text("b")
    expect shows(board, "Buying list: 6 products")
    expect lists(board, [
      "Salbutamol", "Valsartan", "Insulin", "Amoxicillin", "Adrenaline", "Influenza",
    ])
    expect shows_words(
      board,
      "Buy 1,200 units by 7 Jan, due 10 Jan. 120 units short before then. A delivery is late.",
    )
  })
}

test "the five lines of a feed leave two shortages and a recall" with scenarios {
  with_feed(five_lines.join("\n") + "\n", () => {
    board = open_board()
    board.type_text("\r")
    expect shows(board, "\n0 units available. Demand is 40.0 a day")
    expect shows_line(board, "Buy 600 units by 7 Jan, due 12 Jan. 200 units short before then.")
    expect problems_shown(board) == [
      "Short of 520 units from 7 Jan to 19 Jan",
      "Short of 2,480 units from 4 Feb onward",
      "260 units of batch B1 recalled",
    ]
  })
}
