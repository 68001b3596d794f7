fn refusal(line: Str) -> Text {
  _ = parse(line) catch e { return "{e}" }
  "accepted"
}

test "codes are compared without case or surrounding space" {
  recall = parse(`{"date":"2027-01-07","type":"recall","product":" amx","batch":"ab12 "}`)
  expect recall.product == "AMX" and recall.change.value == :recall(Recall { batch: "AB12" })
}

test "a field that the board doesn't need is skipped" {
  order = parse(`{"date":"2027-01-07","type":"order","product":"A","units":3,"customer":"Ann"}`)
  expect order.units() == 3 and order.date.day == 7
}

test "a bad line is refused, with the reason" {
  expect refusal(`{"date":"2027-01-07","type":"order","product":"A","units":-3}`).contains("units")
  expect refusal(`{"date":"2027-02-30","type":"order","product":"A","units":3}`).contains("date")
  expect refusal(`{"date":"2027-01-07","type":"recall","product":"A","batch":" "}`)
    .contains("blank")
  expect refusal(`{"date":"2027-01-07","type":"refund","product":"A"}`).contains("type")
  expect refusal(`{"date":"2027-01-07","type":"product","product":"A","name":"A"}`)
    .contains("min_shelf_days")
}
