import ./lines { date }
import ./problem { Late, Loss }

fn gap(from: Int, until: Int?, rate: Size = 10_000) -> Problem {
  :shortage(Shortage { from: date(from), until: until.map(day => date(day)), units: 1, rate })
}

fn waste(lot: Str, units: Size) -> Problem { :waste(Loss { lot, units }) }

fn recalled(lot: Str, units: Size) -> Problem { :recalled(Loss { lot, units }) }

fn late(purchase: Str, due: Int) -> Problem { :late(Late { purchase, due: date(due) }) }

test "a shortage stays quiet as it shrinks, and comes back if it spreads or deepens" {
  expect covers(gap(5, 20), gap(15, 20)) and covers(gap(5, 20), gap(5, 9, rate: 11_000))
  expect not covers(
    gap(5, 20),
    each(gap(4, 20), gap(5, 21), gap(5, none), gap(30, 31), gap(5, 20, 11_001)),
  )
}

test "a shortage with no end in sight doesn't hide one that starts over a week later" {
  expect covers(gap(5, none), gap(12, none)) and covers(gap(5, none), gap(5, 9))
  expect not covers(gap(5, none), gap(13, none))
}

test "waste may grow by a tenth, but a recall not at all" {
  expect covers(waste("B1", 100), waste("B1", 110))
    and covers(recalled("B1", 100), recalled("B1", 99))
  expect not covers(waste("B1", 100), each(waste("B1", 111), waste("B2", 1), recalled("B1", 1)))
  expect not covers(recalled("B1", 100), each(recalled("B1", 101), recalled("B2", 1)))
}

test "a delivery that misses its new date is late again" {
  expect not covers(late("P1", -5), each(late("P1", -1), late("P2", -5)))
}

test "acknowledging and reopening touch one problem of one product" {
  var seen = Acknowledgements.new()
  for code in ["A", "B"] {
    seen.apply(:acknowledge(code, waste("B1", 50)))
    seen.apply(:acknowledge(code, waste("B1", 90)))
    seen.apply(:acknowledge(code, gap(5, 9)))
  }

  seen.apply(:reopen("A", waste("B1", 40)))
  expect not seen.has("A", waste("B1", 40)) and seen.has("A", gap(5, 9))
  expect seen.has("B", waste("B1", 40)) and not seen.has("C", gap(5, 9))
  expect json.decode_saved<Acknowledgements>(json.encode(seen)) == seen
}
