// The terms that the claims about held lots are written in. They share nothing with the code.
part of holds

// What each reason means. A recall comes before the other two.
pub spec fn is_true_of(reason: Hold, lot: Lot, policy: Policy, today: Day) -> Bool {
  if lot.batch is some(batch) and policy.recalled.has(batch) { return reason == :recalled }
  match reason {
    :recalled => false
    :short_dated => lot.purchase is none and lot.expires - today < policy.min_shelf_days
    :late => lot.purchase is not none and lot.arrives < today
  }
}

pub spec fn is_unusable(lot: Lot, policy: Policy, today: Day) -> Bool {
  is_true_of(:recalled, lot, policy, today)
    or is_true_of(:short_dated, lot, policy, today)
    or is_true_of(:late, lot, policy, today)
}
