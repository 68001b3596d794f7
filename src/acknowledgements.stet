// The problems that buyers have dealt with, each as it looked at the time.
//
// A problem comes back for one of two reasons: it looks worse, or its product has new
// circumstances. Reopening one goes by looks alone, so that an older acknowledgement's tick can't
// return if the circumstances change back.
part proofs/acknowledgements_terms

import json { Json }
import ./problem { Problem, Shortage }

// A shortage with no end in sight comes back when its start has slipped by more than this. By then
// it's another shortage, or one that has gone on for a week.
const max_slip_days = 7

pub type Acknowledgements { by_product: Map<Text, List<Problem>> = Map() }
pub Acknowledgements is Json { is_saved = true }

pub type Request = acknowledge(code: Text, Problem) | reopen(code: Text, Problem)

pub fn Acknowledgements.new() -> Acknowledgements { Acknowledgements {} }

// Estimates wobble from day to day, so a figure may grow by a tenth before it counts as worse.
fn is_about_as_small(now: Size, then: Size) -> Bool { now <= then + then / 10 }

fn shortage_looks_no_worse(then: Shortage, now: Shortage) -> Bool {
  slip = now.from.day_number() - then.from.day_number()
  if slip < 0 or not is_about_as_small(now.rate, then.rate) { return false }

  // Without an end, the units grow just because the horizon moves.
  end = then.until else return slip <= max_slip_days
  if now.units > then.units + 1 and not is_about_as_small(now.units, then.units) { return false }
  now.until is some(last) and last.day_number() <= end.day_number()
}

// Returns whether `now` is the same problem as `then`, and looks little or no worse.
fn looks_no_worse(then: Problem, now: Problem) -> Bool {
  claim if then == now { result }

  // It never hides another problem, or this one when it has become clearly worse.
  claim result == is_no_worse(then, now)

  match (then, now) {
    (:shortage(seen), :shortage(new)) => shortage_looks_no_worse(seen, new)
    (:waste(seen), :waste(new)) => new.lot == seen.lot and is_about_as_small(new.units, seen.units)
    (:recalled(seen), :recalled(new)) =>
      new.lot == seen.lot and new.delivery_batch == seen.delivery_batch and new.units <= seen.units
    (:late(seen), :late(new)) => new == seen
    else => false
  }
}

// Returns whether something has happened to the product that the buyer who saw `then` didn't know,
// whether or not it shows in the problem's own figures.
fn has_new_circumstances(then: Problem, now: Problem) -> Bool {
  match (then, now) {
    (:shortage(seen), :shortage(new)) => not seen.setbacks.value.has_all(new.setbacks.value)
      or new.withheld.value.any((lot, count) => count > (seen.withheld.value.get(lot) else 0))
    (:waste(seen), :waste(new)) =>
      seen.rate is some(before) and new.rate is some(after) and after > 2 * before
    else => false
  }
}

// Returns whether a buyer who has dealt with `then` has dealt with `now`.
pub fn deals_with(then: Problem, now: Problem) -> Bool {
  claim result == answers_for(then, now)

  looks_no_worse(then, now) and not has_new_circumstances(then, now)
}

pub fn Acknowledgements.has(self, code: Str, problem: Problem) -> Bool {
  spec saved = @of(code)

  // Whatever its kind, a problem is dealt with just when an acknowledgement for its own product
  // answers for it.
  claim result == any each in saved { answers_for(each, problem) }

  // The next three follow from that one. They're kept because they say what a buyer relies on
  // without `answers_for`, so they'd catch a slip that was made both there and in the code.

  // A shortage is dealt with only if it was acknowledged after every setback that it has had, and
  // with each of its product's recalled lots and late deliveries on the board.
  claim if result and problem is :shortage(new) {
    any each in saved {
      each is :shortage(seen)
        and is_no_worse(each, problem)
        and every setback in new.setbacks.value { seen.setbacks.value.has(setback) }
        and not withholds_more(seen, new)
    }
  }

  // One that hasn't moved or grown stays dealt with unless one of those is new.
  claim every each in saved {
    if each is :shortage(seen)
        and problem is :shortage(new)
        and (new.from, new.until, new.rate) == (seen.from, seen.until, seen.rate)
        and (new.units <= seen.units or seen.until is none) {
      result
        or withholds_more(seen, new)
        or any setback in new.setbacks.value { not seen.setbacks.value.has(setback) }
    }
  }

  // Once a product has demand, what was acknowledged while it had none hides no waste.
  claim if result and problem is :waste(new) and new.rate is some(rate) and rate > 0 {
    any each in saved {
      each is :waste(seen) and seen.lot == new.lot and seen.rate != 0
    }
  }

  @by_product.get(code) is some(seen) and seen.any(each => deals_with(each, problem))
}

pub fn Acknowledgements.apply(edit self, request: Request) {
  claim match request {
    :acknowledge(code, problem) => @has(code, problem)
    :reopen(code, problem) => not @has(code, problem)
  }

  // No acknowledgement is lost, except those that a reopened problem looks no worse than.
  claim every code: Text {
    every each in (old self).of(code) {
      @of(code).has(each)
        or request is :reopen(product, problem) and product == code and is_no_worse(each, problem)
    }
  }

  // None appears but the one that was asked for.
  claim every code: Text {
    every each in @of(code) {
      (old self).of(code).has(each) or request == :acknowledge(code, each)
    }
  }

  match request {
    :acknowledge(code, problem) => {
      if not @has(code, problem) { @by_product.get_or_insert(code, []).push(problem) }
    }
    :reopen(code, problem) => {
      if edit @by_product.get(code) is some(seen) {
        seen.retain(each => not looks_no_worse(each, problem))
      }
    }
  }
}
