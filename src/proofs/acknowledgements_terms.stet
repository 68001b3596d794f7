// The terms that the acknowledgements' claims are written in. They share nothing with the code.
part of acknowledgements

// The rule in NOTES.md's words: `now` is the same problem as `then`, and doesn't look worse.
spec fn is_no_worse(then: Problem, now: Problem) -> Bool {
  match now {
    :shortage(new) => then is :shortage(seen)
      and new.from.day_number() >= seen.from.day_number()
      and new.rate * 10 <= seen.rate * 11
      and match seen.until {
        some(end) => new.until is some(last)
          and last.day_number() <= end.day_number()
          and not (new.units * 10 > seen.units * 11 and new.units - seen.units > 1)
        none => new.from.day_number() <= seen.from.day_number() + 7
      }
    :waste(new) =>
      then is :waste(seen) and new.lot == seen.lot and new.units * 10 <= seen.units * 11
    :recalled(new) => then is :recalled(seen)
      and new.lot == seen.lot
      and new.delivery_batch == seen.delivery_batch
      and new.units <= seen.units
    :late(_) => then == now
  }
}

// Whether the product has a recalled lot or a late delivery that it didn't have for `seen`.
spec fn withholds_more(seen: Shortage, new: Shortage) -> Bool {
  any lot, count in new.withheld.value { count > (seen.withheld.value.get(lot) else 0) }
}

// Whether an acknowledgement of `then` deals with `now`.
spec fn answers_for(then: Problem, now: Problem) -> Bool {
  if then is :shortage(seen) and now is :shortage(new) {
    if any setback in new.setbacks.value { not seen.setbacks.value.has(setback) } { return false }
    if withholds_more(seen, new) { return false }
  }

  if then is :waste(seen)
      and now is :waste(new)
      and seen.rate is some(was)
      and new.rate is some(rate) {
    if rate - was > was { return false }
  }

  is_no_worse(then, now)
}

spec fn Acknowledgements.of(self, code: Str) -> [Problem] { @by_product.get(code) else [] }
