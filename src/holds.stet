// Which lots are left out of the projection, and why.
part proofs/holds_terms

import ./stock { Day, Lot, Policy }

// Why a lot is left out of the projection. A late delivery is, since nobody knows when it'll come.
pub type Hold = recalled | short_dated | late

pub data Held { lot: Lot, reason: Hold }

fn hold(lot: Lot, policy: Policy, today: Day) -> Hold? {
  if policy.is_recalled(lot) { return :recalled }
  if lot.purchase is not none {
    return if lot.arrives < today { :late } else { none }
  }

  if policy.last_sale_day(lot) < today { :short_dated } else { none }
}

// Returns the lots to project, and those that are held back.
pub fn set_aside(all: [Lot], policy: Policy, today: Day) -> (List<Lot>, List<Held>) {
  claim result.0.sum(lot => lot.units) + result.1.sum(held => held.lot.units)
    == all.sum(lot => lot.units)
  claim every lot in result.0 { all.has(lot) }
  claim result.0 == all.filter(lot => not is_unusable(lot, policy, today))
  claim result.1.map(held => held.lot) == all.filter(lot => is_unusable(lot, policy, today))
  claim every held in result.1 { is_true_of(held.reason, held.lot, policy, today) }

  var lots = List<Lot>(), held = List<Held>()
  for lot in all {
    if hold(lot, policy, today) is some(reason) {
      held.push(Held { lot, reason })
    } else {
      lots.push(lot)
    }
  }

  (lots, held)
}
