// Trying the purchase that's suggested.
import server/scenarios { becomes_true, read_file }
import ../lines { product }
import ./scene {
  acknowledged, feed, open_page, problems_shown, screen, shows, usual_feed, with_feed,
}

test "trying the suggestion changes neither the advice nor the folder" with scenarios {
  contents = usual_feed() + product(30, day: 0, terms: "pack_units=48")
  advice = "Buy 240 units by 12 Jan, due 17 Jan."
  with_feed(contents, () => {
    page = open_page()
    before = screen(page)
    page.type_text("n")
    expect shows(page, "a new purchase of 240 units on 17 Jan, which expires on 21 Feb 2028")
    expect problems_shown(page).is_empty() and shows(page, advice)
    page.type_text("-")
    expect shows(page, "Short of 8 units on 5 Feb") and shows(page, advice)
    page.type_text("\x1b[C")
    expect shows(page, "192 units on 18 Jan, which expires on 22 Feb 2028") and shows(page, advice)
    expect problems_shown(page) == ["Short of 10 units on 17 Jan"]

    page.type_text("\x1b")
    expect becomes_true(2s, () => screen(page) == before)
    expect read_file(feed) == contents and read_file(acknowledged) is none
  })
}

test "n tries the earlier purchase, which can slip by its safety days" with scenarios {
  with_feed(usual_feed() + product(30, day: 0, terms: "safety_days=3"), () => {
    page = open_page()
    page.type_text("n")
    expect shows(page, "a new purchase of 200 units on 14 Jan, which expires on 18 Feb 2028")
    expect problems_shown(page).is_empty()
    page.type_text("\x1b[C".repeat(3))
    expect shows(page, "200 units on 17 Jan") and problems_shown(page).is_empty()
    page.type_text("\x1b[C")
    expect shows(page, "200 units on 18 Jan")
    expect problems_shown(page) == ["Short of 10 units on 17 Jan"]
  })
}
