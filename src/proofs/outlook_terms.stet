// The terms that the outlook's claims are written in. They share nothing with its code.
part of outlook

pub spec fn market_of(position: Position, today: Day) -> Market {
  Market {
    policy: position.policy,
    today,
    rate: position.rate,
    ordered_today: position.ordered_today,
  }
}

pub spec fn projected_lots(position: Position, today: Day) -> [Lot] {
  (position.on_hand + position.expected).filter(lot => not is_unusable(lot, position.policy, today))
}

spec fn fates_of(position: Position, today: Day) -> [Balance] {
  lots = projected_lots(position, today)
  projection.final_balances(lots, market_of(position, today))
}
