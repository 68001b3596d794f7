import ./lines { position, product }

test "a product has terms once it has a lead time and a life" {
  (lead, life) = (product(day: -2, terms: "lead_days=0"), product(day: -1, terms: "life_days=400"))
  expect position(each(product(), lead, life)).terms is none
  expect position(lead + life).terms
    == Terms { lead_days: 0, life_days: 400, pack_units: 1, cover_days: 30, safety_days: 0 }
}

test "a line that leaves out a term keeps it" {
  all = product(day: -3, terms: "lead_days=5 life_days=400 pack_units=48 cover_days=7")
    + product(day: -3, terms: "safety_days=3")
  expect position(all + product(day: -2, terms: "lead_days=9") + product(day: -1)).terms
    == Terms { lead_days: 9, life_days: 400, pack_units: 48, cover_days: 7, safety_days: 3 }
}

test "terms count by their dates, and the first line covers the days before it" {
  feed = product(day: 5, terms: "lead_days=9") + product(day: 2, terms: "lead_days=5 life_days=400")
  expect [0, 4, 5].map(day => position(feed, day).terms?.lead_days else -1) == [5, 5, 9]
}
