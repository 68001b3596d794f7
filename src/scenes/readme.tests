// The examples in README.md.
import server/scenarios
import ./scene {
  lists, open_board, problems_shown, quit, screen, shows, shows_line, shows_words, with_feed,
}

const sample: [u8] = embed "../../sample/feed.jsonl"

const picture: List<Text> = [
  "  Product               Stock  A day  Waste   Short  ▏7 Jan    ▏11 Feb",
  "! Salbutamol inhaler        0   40.0      -     now  ░░░░░░░░░░░░░░░░░░░░░░░░░░",
  "! Valsartan 80 mg         220   26.3      -   in 8d  ▆▆░░░░░▆▆▆▆▆▆▆▆▆▆▆▆▆▆▆▆▆▆▆",
  "! Amoxicillin 500 mg      800   35.8      -  in 22d  ▆▆▆▆▆▆░░░▆▆▆▆▆▆▆▆▆▆▆▆▆▆▆▆▆",
  "! Insulin glargine pen    941   11.4    658  in 25d  ▆▆▆▆▆▆▆▽░░░░░░░░▆▆▆▆▆▆▆▆▆▆",
  "! Adrenaline injector     189    3.0     60  in 64d  ▆▆▆▆▆▆▆▆▆▆▆▆▆▆▆▆▆▆░░░░░░░░",
  "! Influenza vaccine     1,158   10.2    327  in 82d  ▆▆▆▆▆▆▆▼▆▆▆▆▆▆▆▆▆▆▆▆▆▆▆▽░░",
  "  Atorvastatin 20 mg    1,559   31.5      -       -  ▆▆▆▆▆▆▆▆▆▆▲▆▆▆▆▆▆▆▆▆▆▆▆▆▆▆",
  "! Dantrolene 20 mg vi…     24    0.0     24       -  ▆▆▆▆▆▆▆▆▆▆▆▆▆▆▆▆▆▆▆▼······",
  "  Metformin 850 mg      5,833   54.8      -       -  ▆▆▆▆▆▆▆▆▆▆▆▆▆▆▆▆▆▆▆▆▆▆▆▆▆▆",
]

const five_lines: List<Text> = [
  `{"date":"2027-01-04","type":"product","product":"AMX","name":"Amoxicillin","min_shelf_days":90,"lead_days":5,"life_days":400}`,
  `{"date":"2027-01-04","type":"purchase","product":"AMX","id":"P1","units":900,"due":"2027-01-20","expires":"2028-06-30"}`,
  `{"date":"2027-01-05","type":"receipt","product":"AMX","batch":"B1","units":300,"expires":"2028-01-31","purchase":"P1"}`,
  `{"date":"2027-01-06","type":"order","product":"AMX","units":40}`,
  `{"date":"2027-01-07","type":"recall","product":"AMX","batch":"B1"}`,
]

test "the sample has nine products, and six of them are on the buying list" with scenarios {
  with_feed(sample.utf8_lossy(), () => {
    board = open_board()
    expect shows_line(board, "9 products, by first shortage")
    expect not screen(board).contains("warning")
    expect screen(board).lines()[3].starts_with("! Salbutamol inhaler")
    expect shows_line(board, "! Short of 3,600 units from 7 Jan onward (and 1 more)")

    board.type_text("b")
    expect shows(board, "Buying list: 6 products")
    expect lists(board, [
      "Salbutamol", "Valsartan", "Insulin", "Amoxicillin", "Adrenaline", "Influenza",
    ])
    expect shows_words(
      board,
      "Buy 1,200 units by 7 Jan, due 10 Jan. 120 units short before then. A delivery is late.",
    )
  })
}

test "the sample can be tried as shown" with scenarios {
  with_feed(sample.utf8_lossy(), () => {
    board = open_board()
    expect shows(board, "9 products")
    expect screen(board).lines()[2..12].map(line => copy line.trim_end()) == picture
    for (keys, text) in [
      ("\x1b[B", "Short of 330 units from 15 Jan to 27 Jan"),
      ("t<<", "First shortage 15 Jan → none"),
      ("\x1b", "! Short of 330 units"),
      ("\x1b", "9 products"),
      ("b\x1b[B", "Buy 336 units by 10 Jan, due 15 Jan."),
      ("\x1b", "9 products"),
      ("a", "2,033 units of batch VS7730 recalled"),
      ("a", "✓ Valsartan"),
    ] {
      board.type_text(keys)
      expect shows(board, text)
    }

    quit(board)
  })
}

test "the five lines of a feed leave two shortages and a recall" with scenarios {
  with_feed(five_lines.join("\n") + "\n", () => {
    board = open_board()
    board.type_text("\r")
    expect shows(board, "\n0 units available. Demand is 40.0 a day")
    expect shows_line(board, "Buy 600 units by 7 Jan, due 12 Jan. 200 units short before then.")
    expect problems_shown(board) == [
      "Short of 520 units from 7 Jan to 19 Jan",
      "Short of 2,480 units from 4 Feb onward",
      "260 units of batch B1 recalled",
    ]
  })
}
