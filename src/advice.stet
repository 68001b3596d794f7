// What to tell a buyer about buying one product.
import ./calendar
import ./history { Position }
import ./outlook { Outlook }
import ./problem { counted }
import ./projection { Horizon }
import ./stock { Day }
import ./suggestion { Suggestion, can_order, is_right, suggest }

pub type Advice = buy(Suggestion, has_late_delivery: Bool) | cannot_buy(Obstacle)

pub table Obstacle | message: Str {
  no_terms         | "No buying terms."
  short_dated      | "New stock would be short-dated."
  too_late         | "Too late to buy."
}

// The first reason that applies, or none if there's a purchase to suggest.
spec fn obstacle_for(position: Position, today: Day, horizon: Horizon) -> Obstacle? {
  terms = position.terms else return :no_terms
  if terms.life_days < position.policy.min_shelf_days { return :short_dated }
  if can_order(position, terms, today, horizon) { none } else { :too_late }
}

// Returns none if there's neither a purchase to suggest nor a shortage.
pub fn advise(position: Position, outlook: Outlook, today: Day, horizon: Horizon) -> Advice? {
  // No shortage goes without advice, and no purchase that could be suggested is left out.
  spec has_shortage = outlook.days.any(day => day.is_short)
  claim (result is none)
    == (obstacle_for(position, today, horizon) is not none and not has_shortage)
  claim if result is some(:cannot_buy(reason)) { obstacle_for(position, today, horizon) == reason }
  claim if result is some(:buy(purchase, has_late_delivery)) {
    obstacle_for(position, today, horizon) is none
      and position.terms is some(terms)
      and is_right(purchase, position, terms, today)
      and has_late_delivery == any held in outlook.held { held.reason == :late }
  }

  obstacle: Obstacle = match position.terms {
    none => :no_terms
    some(terms) if terms.life_days < position.policy.min_shelf_days => :short_dated
    some(terms) => {
      if suggest(position, terms, today, horizon) is some(purchase) {
        return :buy(purchase, outlook.held.any(held => held.reason == :late))
      }

      :too_late
    }
  }

  if outlook.first_shortage() is none { none } else { :cannot_buy(obstacle) }
}

pub fn Advice.describe(self, today: Day) -> Text {
  match self {
    :cannot_buy(obstacle) => obstacle.message
    :buy(purchase, has_late_delivery) => {
      order_by = calendar.near_day(purchase.order_by, today)
      due = calendar.near_day(purchase.due, today)
      var text = "Buy {counted(purchase.units)} by {order_by}, due {due}."
      if purchase.short_before > 0 {
        text += " {counted(purchase.short_before)} short before then."
      }

      if purchase.added_waste > 0 { text += " Adds {counted(purchase.added_waste)} of waste." }
      if has_late_delivery { text += " A delivery is late." }
      text
    }
  }
}
