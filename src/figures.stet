// Numbers as the board writes them.
import ./demand { Rate, per_unit }

// Fits a count in six columns. Only counts of 100,000 or more are rounded.
pub fn compact(units: Size) -> Text {
  if units < 100_000 { return units.with_commas() }
  var scaled = units
  for suffix in ["k", "M", "G", "T"] {
    scaled /= 1000
    if scaled < 10_000 { return "{scaled}{suffix}" }
  }

  "{scaled / 1000}P"
}

// Rounds up, so that a slow seller doesn't read as 0.
pub fn daily(rate: Rate) -> Text {
  tenths = rate.ceil_div(per_unit / 10)
  if tenths < 1000 { "{tenths / 10}.{tenths % 10}" } else { compact(rate.ceil_div(per_unit)) }
}

expect [99_999, 100_000, 9_999_999, 10_000_000].map(n => compact(n))
  == ["99,999", "100k", "9999k", "10M"]

expect [0, 36, 12_400, 1_250_000].map(rate => daily(rate)) == ["0.0", "0.1", "12.4", "1,250"]
expect [99_900, 99_901, 100_900].map(rate => daily(rate)) == ["99.9", "100", "101"]
