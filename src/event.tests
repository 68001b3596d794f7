import ./lines { product, purchase, recall, receipt }

fn refusal(line: Str) -> Text {
  _ = parse(line) catch e { return "{e}" }
  "accepted"
}

test "codes are compared without case or surrounding space" {
  recall = parse(`{"date":"2027-01-07","type":"recall","product":" amx","batch":"ab12 "}`)
  expect recall.product == "AMX" and recall.change.value == :recall(Recall { batch: "AB12" })
}

// Between them, these have `code` in every field that takes one.
fn lines_with(code: Str) -> List<Text> {
  [
    recall(0, code),
    recall(0, "B1", code: code),
    receipt(0, code, 1),
    receipt(0, "B1", 1, purchase: code),
    purchase(code, 1, 5),
    purchase("P1", 1, 5, batch: code),
  ]
}

// Every kind of space, and the marks with no width that come with copied text, as JSON's escapes.
fn invisible_chars() -> List<Text> {
  var numbers: List<Int> = [0xad, 0x200b, 0x200e, 0x202c, 0x2060, 0xfeff]
  for number in 0..=0xffff {
    if Char.of(u32(number)) is some(char) and char.is_space() { numbers.push(number) }
  }

  numbers.map(number => "\\u{number.hex(4)}")
}

test "nothing invisible around a code changes it, or makes a code by itself" {
  plain = lines_with("X 7").map(line => parse(line))
  for padding in invisible_chars() {
    expect lines_with("{padding} x 7 {padding}").map(line => parse(line)) == plain
    for line in lines_with(padding) { expect refusal(line).contains("blank") }
  }
}

test "a field that the board doesn't need is skipped" {
  order = parse(`{"date":"2027-01-07","type":"order","product":"A","units":3,"customer":"Ann"}`)
  expect order.units() == 3 and order.date.day == 7
}

test "a bad line is refused, with the reason" {
  expect refusal(`{"date":"2027-01-07","type":"order","product":"A","units":-3}`).contains("units")
  expect refusal(`{"date":"2027-02-30","type":"order","product":"A","units":3}`).contains("date")
  expect refusal(`{"date":"2027-01-07","type":"recall","product":"A","batch":" "}`)
    .contains("blank")
  expect refusal(`{"date":"2027-01-07","type":"refund","product":"A"}`).contains("type")
  expect refusal(`{"date":"2027-01-07","type":"product","product":"A","name":"A"}`)
    .contains("min_shelf_days")
}

test "a buying term has to be a whole number in its range" {
  (term, least, most) = each(
    ("lead_days", 0, 365),
    ("life_days", 0, 3660),
    ("pack_units", 1, 1_000_000),
    ("cover_days", 1, 365),
    ("safety_days", 0, 365),
  )
  for good in ["{least}", "{most}"] {
    expect refusal(product(terms: "{term}={good}")) == "accepted"
  }

  for bad in ["{least - 1}", "{most + 1}", "1.5", `"5"`, "true"] {
    expect refusal(product(terms: "{term}={bad}")).contains(term)
  }

  expect parse(product(terms: "{term}=null")) == parse(product())
}
