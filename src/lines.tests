// Writes lines of a feed for the other tests. Days are counted from `today`.
import time { Date }
import ./feed { Feed }
import ./history { Position }

pub const today = 20_825  // 2027-01-07

pub fn date(day: Int) -> Date { Date.from_day_number(today + day) }

fn line(day: Int, kind: Str, code: Str, fields: Str) -> Text {
  "\{\"date\":\"{date(day)}\",\"type\":\"{kind}\",\"product\":\"{code}\",{fields}}\n"
}

// `terms` are written as in "lead_days=5 life_days=400", where a value can be any JSON.
pub fn product(
  min_shelf_days: Int = 0,
  day: Int = -100,
  code: Str = "A",
  name: Str = "Aspirin",
  terms: Str = "",
) -> Text {
  var fields = "\"name\":\"{name}\",\"min_shelf_days\":{min_shelf_days}"
  for term in terms.words() { fields += `,"` + term.replace("=", `":`) }
  line(day, "product", code, fields)
}

pub fn order(day: Int, units: Int, code: Str = "A") -> Text {
  line(day, "order", code, "\"units\":{units}")
}

pub fn receipt(
  day: Int,
  batch: Str,
  units: Int,
  expires: Int = 900,
  purchase: Str? = none,
  code: Str = "A",
) -> Text {
  against = if purchase is some(id) { ",\"purchase\":\"{id}\"" } else { "" }
  line(
    day,
    "receipt",
    code,
    "\"batch\":\"{batch}\",\"units\":{units},\"expires\":\"{date(expires)}\"{against}",
  )
}

pub fn purchase(
  id: Str,
  units: Int,
  due: Int,
  expires: Int = 900,
  batch: Str? = none,
  code: Str = "A",
  day: Int = -1,
) -> Text {
  named = if batch is some(name) { ",\"batch\":\"{name}\"" } else { "" }
  dates = "\"due\":\"{date(due)}\",\"expires\":\"{date(expires)}\""
  line(day, "purchase", code, "\"id\":\"{id}\",\"units\":{units},{dates}{named}")
}

pub fn recall(day: Int, batch: Str, code: Str = "A") -> Text {
  line(day, "recall", code, "\"batch\":\"{batch}\"")
}

// A product that sold `daily` units yesterday, and has `units` of batch B1 today.
pub fn selling(
  daily: Int,
  units: Int,
  expires: Int = 900,
  code: Str = "A",
  name: Str = "Aspirin",
) -> Text {
  product(code: code, name: name)
    + receipt(-2, "B1", units + daily, expires, code: code)
    + order(-1, daily, code)
}

pub fn position(contents: Str, day: Int = 0) -> Position {
  var whole = Feed.new()
  _ = whole.catch_up(contents)
  ledger = whole.ledgers.get("A") else panic("no line for product A")
  history.replay(ledger.events, today + day) else panic("no product line")
}
