// The problems that buyers have dealt with, each as it looked at the time.
import json { Json }
import ./problem { Problem, Shortage }

// A shortage with no end in sight comes back when its start has slipped by more than this. By then
// it's another shortage, or one that has gone on for a week.
const max_slip_days = 7

pub type Acknowledgements { by_product: Map<Text, List<Problem>> = Map() }
pub Acknowledgements is Json { is_saved = true }

pub type Request = acknowledge(code: Text, Problem) | reopen(code: Text, Problem)

pub fn Acknowledgements.new() -> Acknowledgements { Acknowledgements {} }

// Estimates wobble from day to day, so a figure may grow by a tenth before it counts as worse.
fn is_about_as_small(now: Size, then: Size) -> Bool { now <= then + then / 10 }

fn covers_shortage(then: Shortage, now: Shortage) -> Bool {
  slip = now.from.day_number() - then.from.day_number()
  if slip < 0 or not is_about_as_small(now.rate, then.rate) { return false }

  // Without an end, the units grow just because the horizon moves.
  end = then.until else return slip <= max_slip_days
  if now.units > then.units + 1 and not is_about_as_small(now.units, then.units) { return false }
  now.until is some(last) and last.day_number() <= end.day_number()
}

// The rule in NOTES.md's words, which the claims use so that they share nothing with the code:
// `now` is the same problem as `then`, and hasn't become clearly worse.
spec fn is_no_worse(then: Problem, now: Problem) -> Bool {
  match now {
    :shortage(new) => then is :shortage(seen)
      and new.from.day_number() >= seen.from.day_number()
      and new.rate * 10 <= seen.rate * 11
      and match seen.until {
        some(end) => new.until is some(last)
          and last.day_number() <= end.day_number()
          and not (new.units * 10 > seen.units * 11 and new.units - seen.units > 1)
        none => new.from.day_number() <= seen.from.day_number() + 7
      }
    :waste(new) =>
      then is :waste(seen) and new.lot == seen.lot and new.units * 10 <= seen.units * 11
    :recalled(new) => then is :recalled(seen)
      and new.lot == seen.lot
      and new.delivery_batch == seen.delivery_batch
      and new.units <= seen.units
    :late(_) => then == now
  }
}

// Whether the product has a recalled lot or a late delivery that it didn't have for `seen`.
spec fn withholds_more(seen: Shortage, new: Shortage) -> Bool {
  any lot, count in new.withheld.value { count > (seen.withheld.value.get(lot) else 0) }
}

// Whether an acknowledgement of `then` deals with `now`.
spec fn answers_for(then: Problem, now: Problem) -> Bool {
  if then is :shortage(seen) and now is :shortage(new) {
    if any setback in new.setbacks.value { not seen.setbacks.value.has(setback) } { return false }
    if withholds_more(seen, new) { return false }
  }

  if then is :waste(seen)
      and now is :waste(new)
      and seen.rate is some(was)
      and new.rate is some(rate) {
    if rate - was > was { return false }
  }

  is_no_worse(then, now)
}

// Returns whether `now` is the same problem as `then`, and looks little or no worse.
fn covers(then: Problem, now: Problem) -> Bool {
  claim if then == now { result }

  // It never hides another problem, or this one when it has become clearly worse.
  claim result == is_no_worse(then, now)

  match (then, now) {
    (:shortage(seen), :shortage(new)) => covers_shortage(seen, new)
    (:waste(seen), :waste(new)) => new.lot == seen.lot and is_about_as_small(new.units, seen.units)
    (:recalled(seen), :recalled(new)) =>
      new.lot == seen.lot and new.delivery_batch == seen.delivery_batch and new.units <= seen.units
    (:late(seen), :late(new)) => new == seen
    else => false
  }
}

fn has_new_setback(then: Problem, now: Problem) -> Bool {
  then is :shortage(seen)
    and now is :shortage(new)
    and not seen.setbacks.value.has_all(new.setbacks.value)
}

fn has_new_withheld(then: Problem, now: Problem) -> Bool {
  then is :shortage(seen)
    and now is :shortage(new)
    and new.withheld.value.any((lot, count) => count > (seen.withheld.value.get(lot) else 0))
}

// This isn't part of `covers`, so that reopening waste also removes an acknowledgement from when
// demand was lower. Otherwise its tick would return as demand fell.
fn has_new_demand(then: Problem, now: Problem) -> Bool {
  (:waste(seen), :waste(new)) = (then, now) else return false
  seen.rate is some(before) and new.rate is some(after) and after > 2 * before
}

// Returns whether a buyer who has dealt with `then` has dealt with `now`.
pub fn deals_with(then: Problem, now: Problem) -> Bool {
  claim result == answers_for(then, now)

  covers(then, now)
    and not has_new_setback(then, now)
    and not has_new_withheld(then, now)
    and not has_new_demand(then, now)
}

spec fn Acknowledgements.of(self, code: Str) -> [Problem] { @by_product.get(code) else [] }

pub fn Acknowledgements.has(self, code: Str, problem: Problem) -> Bool {
  spec saved = @of(code)

  // Whatever its kind, a problem is dealt with just when an acknowledgement for its own product
  // answers for it.
  claim result == any each in saved { answers_for(each, problem) }

  // A shortage is dealt with only if it was acknowledged after every setback that it has had, and
  // with each of its product's recalled lots and late deliveries on the board.
  claim if result and problem is :shortage(new) {
    any each in saved {
      each is :shortage(seen)
        and covers(each, problem)
        and every setback in new.setbacks.value { seen.setbacks.value.has(setback) }
        and not withholds_more(seen, new)
    }
  }

  // One that hasn't moved or grown stays dealt with unless one of those is new.
  claim every each in saved {
    if each is :shortage(seen)
        and problem is :shortage(new)
        and (new.from, new.until, new.rate) == (seen.from, seen.until, seen.rate)
        and (new.units <= seen.units or seen.until is none) {
      result
        or withholds_more(seen, new)
        or any setback in new.setbacks.value { not seen.setbacks.value.has(setback) }
    }
  }

  // Once a product has demand, what was acknowledged while it had none hides no waste.
  claim if result and problem is :waste(new) and new.rate is some(rate) and rate > 0 {
    any each in saved {
      each is :waste(seen) and seen.lot == new.lot and seen.rate != 0
    }
  }

  @by_product.get(code) is some(seen) and seen.any(each => deals_with(each, problem))
}

pub fn Acknowledgements.apply(edit self, request: Request) {
  claim match request {
    :acknowledge(code, problem) => @has(code, problem)
    :reopen(code, problem) => not @has(code, problem)
  }

  // No acknowledgement is lost, except those that cover a problem which is reopened.
  claim every code: Text {
    every each in (old self).of(code) {
      @of(code).has(each)
        or request is :reopen(product, problem) and product == code and is_no_worse(each, problem)
    }
  }

  // None appears but the one that was asked for.
  claim every code: Text {
    every each in @of(code) {
      (old self).of(code).has(each) or request == :acknowledge(code, each)
    }
  }

  match request {
    :acknowledge(code, problem) => {
      if not @has(code, problem) { @by_product.get_or_insert(code, []).push(problem) }
    }
    :reopen(code, problem) => {
      if edit @by_product.get(code) is some(seen) { seen.retain(each => not covers(each, problem)) }
    }
  }
}
