// The estimate of demand.
import server/scenarios
import ../lines { order, product, receipt }
import ./scene { add_to_feed, open_page, problems_shown, shows, shows_line, usual_terms, with_feed }

test "a product that's ordered monthly keeps its shortage until the next order" with scenarios {
  orders = [-89, -59, -29].map(day => order(day, 300)).join("")
  with_feed(
    product(30, day: -90, terms: usual_terms) + receipt(-90, "B1", 1000, 400) + orders,
    () => {
      page = open_page()
      expect shows(page, "Demand is 10.4 a day")
      expect problems_shown(page) == ["Short of 831 units from 16 Jan onward"]
      expect shows_line(page, "Buy 303 units by 11 Jan, due 16 Jan.")
      for (day, demand) in [(-1, "10.8"), (153, "1.7"), (154, "0.0")] {
        expect shows(open_page(day), "Demand is {demand} a day")
      }

      add_to_feed(order(1, 300))
      expect shows(open_page(day: 1), "Demand is 10.4 a day")
    },
  )
}

test "one small order takes the place of a monthly product's last large one" with scenarios {
  stocked = product(30, day: -90, terms: usual_terms) + receipt(-90, "B1", 1000, 400)
  orders = [-89, -59, -29].map(day => order(day, 300)).join("") + order(-10, 1)
  with_feed(stocked + orders, () => { expect shows(open_page(), "Demand is 0.1 a day") })
}

test "demand stays put through a long shortage, until the orders change" with scenarios {
  weekly = List.filled_by(22, week => order(7 * week - 147, 70)).join("")
  with_feed(
    product(30, day: -150, terms: usual_terms) + receipt(-150, "B1", 281, 400) + weekly,
    () => {
      for (day, demand) in [(-120, "10.0"), (-119, "12.1"), (-60, "12.1"), (0, "12.1")] {
        expect shows(open_page(day), "Demand is {demand} a day")
      }

      page = open_page()
      expect shows_line(page, "Buy 362 units by 7 Jan, due 12 Jan. 48 units short before then.")
      add_to_feed(order(0, 1420))
      expect shows(page, "Demand is 20.0 a day")
        and shows(open_page(day: 30), "Demand is 20.0 a day")
    },
  )
}

test "a product that has never had stock goes by its days from the first order" with scenarios {
  orders = order(-4, 10) + order(-2, 50) + order(-1, 4)
  with_feed(product(30, day: -30, terms: usual_terms) + orders, () => {
    expect shows(open_page(), "Demand is 20.0 a day")
  })
}

test "one old order holds back a rise in a long shortage" with scenarios {
  orders = List.filled_by(7, day => order(day - 7, 100)).join("")
  with_feed(product(30, day: -300, terms: usual_terms) + orders, () => {
    page = open_page()
    expect shows(page, "Demand is 100 a day")
    add_to_feed(order(-300, 1))
    expect shows(page, "Demand is 2.4 a day")
  })
}
