// The advice on a product's page.
import server/scenarios { write_file }
import ../lines { order, product, purchase, receipt }
import ./scene {
  add_to_feed, bought, feed, first_advice, first_gap, open_page, problems_shown, screen, shows,
  shows_line, usual_feed, with_feed,
}

const early_advice = "Buy 200 units by 9 Jan, due 14 Jan."

test "a purchase is suggested once its order day is within the horizon" with scenarios {
  with_feed(usual_feed(), () => {
    expect shows_line(open_page(), first_advice) and shows_line(open_page(horizon: 6), first_advice)
    expect not screen(open_page(horizon: 5)).lower_ascii().contains("buy")
  })
}

test "a suggestion is in whole packs, for the days that it covers" with scenarios {
  with_feed(usual_feed(), () => {
    page = open_page()
    add_to_feed(product(30, day: 0, terms: "pack_units=48"))
    expect shows_line(page, "Buy 240 units by 12 Jan, due 17 Jan.")
    add_to_feed(product(30, day: 0, terms: "cover_days=7"))
    expect shows_line(page, "Buy 96 units by 12 Jan, due 17 Jan.")
    add_to_feed(bought("P2", 96, due: 10))
    expect shows_line(page, "Buy 96 units by 21 Jan, due 26 Jan.")
    add_to_feed(product(30, day: 0, terms: "pack_units=0"))
    expect shows(page, "Line 9 was skipped") and shows(page, "Buy 96 units by 21 Jan, due 26 Jan.")
  })
}

test "a long lead time misses some of a shortage, or all of it" with scenarios {
  with_feed(usual_feed(), () => {
    page = open_page()
    for (days, advice) in [
      (30, "Too late to buy."),
      (15, "Buy 150 units by 7 Jan, due 22 Jan. 50 units short before then."),
      (140, "Too late to buy."),
      (141, "Buy 300 units by 6 Apr, due 25 Aug. 200 units short before then."),
    ] {
      add_to_feed(product(30, day: 0, terms: "lead_days={days}"))
      expect shows_line(page, advice)
    }
  })
}

test "a short life limits a suggestion, adds waste or rules it out" with scenarios {
  with_feed(usual_feed(), () => {
    page = open_page()
    for (line, advice) in [
      (product(30, day: 0, terms: "life_days=30"), "Buy 10 units by 12 Jan, due 17 Jan."),
      (product(30, day: 0, terms: "life_days=39"), "Buy 100 units by 12 Jan, due 17 Jan."),
      (
        product(30, day: 0, terms: "pack_units=48"),
        "Buy 144 units by 12 Jan, due 17 Jan. Adds 44 units of waste.",
      ),
      (product(30, day: 0, terms: "life_days=29"), "New stock would be short-dated."),
    ] {
      add_to_feed(line)
      expect shows_line(page, advice)
    }

    write_file(feed, usual_feed(terms: "") + product(30, day: 0, terms: "lead_days=5"))
    expect shows_line(page, "No buying terms.")
    page.type_text("n")
    expect shows(page, "there's no purchase to try") and not screen(page).contains("trial")
  })
}

test "a suggestion's waste includes what it adds to another lot's" with scenarios {
  with_feed(
    usual_feed() + bought("P1", 5000, due: 30) + product(30, day: 0, terms: "pack_units=48"),
    () => {
      expect shows_line(open_page(), "Buy 240 units by 12 Jan, due 17 Jan. Adds 40 units of waste.")
    },
  )
}

test "safety days bring a suggestion forward, and are kept like any term" with scenarios {
  with_feed(usual_feed(), () => {
    page = open_page()
    add_to_feed(product(30, day: 0, terms: "safety_days=3"))
    expect shows_line(page, early_advice)
    add_to_feed(product(30, day: 0, terms: "cover_days=7"))
    expect shows_line(page, "Buy 70 units by 9 Jan, due 14 Jan.")
    for (days, warnings) in [(366, "1 warning"), (-1, "2 warnings")] {
      add_to_feed(product(30, day: 0, terms: "safety_days={days}"))
      expect shows(page, warnings) and shows_line(page, "Buy 70 units by 9 Jan, due 14 Jan.")
    }

    add_to_feed(product(30, day: 0, terms: "safety_days=0"))
    expect shows_line(page, "Buy 70 units by 12 Jan, due 17 Jan.")
  })
}

test "safety days never put an order day before today" with scenarios {
  with_feed(usual_feed() + product(30, day: 0, terms: "safety_days={each(5, 6, 365)}"), () => {
    page = open_page()
    expect shows_line(page, "Buy 200 units by 7 Jan, due 12 Jan.")
    add_to_feed(product(30, day: 0, terms: "lead_days=15"))
    expect shows_line(page, "Buy 150 units by 7 Jan, due 22 Jan. 50 units short before then.")
  })
}

test "it's the earlier order day that has to be within the horizon" with scenarios {
  with_feed(usual_feed() + product(30, day: 0, terms: "safety_days=3"), () => {
    expect shows_line(open_page(horizon: 3), early_advice)
    expect not screen(open_page(horizon: 2)).lower_ascii().contains("buy")
    page = open_page()
    add_to_feed(product(30, day: 0, terms: "lead_days=137"))
    expect shows_line(page, "Too late to buy.")
    add_to_feed(product(30, day: 0, terms: "lead_days=138"))
    expect shows_line(page, "Buy 300 units by 6 Apr, due 22 Aug. 200 units short before then.")
  })
}

test "an earlier purchase is still in whole packs, and says what waste it adds" with scenarios {
  early = usual_feed()
    + product(30, day: 0, terms: "pack_units=48")
    + product(30, day: 0, terms: "safety_days=3")
  with_feed(early + bought("P1", 5000, due: 30), () => {
    expect shows_line(open_page(), "Buy 240 units by 9 Jan, due 14 Jan. Adds 40 units of waste.")
  })
}

test "safety days leave the strip and an acknowledgement as they were" with scenarios {
  with_feed(usual_feed() + product(30, day: 0, terms: "safety_days=0"), () => {
    page = open_page()
    page.type_text("a")
    expect shows(page, "✓ {first_gap}")
    before = screen(page)
    add_to_feed(product(30, day: 0, terms: "safety_days=3"))
    expect shows_line(page, early_advice) and shows(page, "✓ {first_gap}")
    expect screen(page) == before.replace(first_advice, early_advice)

    add_to_feed(purchase("P2", 200, 7, expires: 407, day: 0))
    expect shows(page, "delivery P2") and problems_shown(page).is_empty()
    expect not screen(page).contains("✓") and not screen(page).lower_ascii().contains("buy")
  })
}

test "a smaller cover gives a short-lived product its safety days" with scenarios {
  terms = "lead_days=5 life_days=50 safety_days=5"
  trade = receipt(-3, "B1", 120, expires: 39) + order(-2, 10) + order(-1, 10)
  with_feed(product(30, day: -3, terms: terms) + trade, () => {
    page = open_page()
    expect shows_line(page, "Buy 210 units by 12 Jan, due 17 Jan.")
    add_to_feed(product(30, day: 0, terms: "{terms} cover_days=14"))
    expect shows_line(page, "Buy 140 units by 7 Jan, due 12 Jan.")
  })
}
