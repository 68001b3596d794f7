import ./lines { position, product, with_terms }

fn line(day: Int, terms: [(Str, Int)]) -> Text { with_terms(product(day: day), terms) }

test "a product has terms once it has a lead time and a life" {
  (lead, life) = (line(-2, [("lead_days", 0)]), line(-1, [("life_days", 400)]))
  expect position(each(product(), lead, life)).terms is none
  expect position(lead + life).terms
    == Terms { lead_days: 0, life_days: 400, pack_units: 1, cover_days: 30, safety_days: 0 }
}

test "a line that leaves out a term keeps it" {
  all = line(-3, [("lead_days", 5), ("life_days", 400), ("pack_units", 48), ("cover_days", 7)])
    + line(-3, [("safety_days", 3)])
  expect position(all + line(-2, [("lead_days", 9)]) + product(day: -1)).terms
    == Terms { lead_days: 9, life_days: 400, pack_units: 48, cover_days: 7, safety_days: 3 }
}

test "terms count by their dates, and the first line covers the days before it" {
  feed = line(5, [("lead_days", 9)]) + line(2, [("lead_days", 5), ("life_days", 400)])
  expect [0, 4, 5].map(day => position(feed, day).terms?.lead_days else -1) == [5, 5, 9]
}
