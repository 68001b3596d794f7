// What to tell a buyer about buying one product.
import ./calendar
import ./history { Position }
import ./outlook { Outlook }
import ./problem { counted }
import ./projection { Horizon }
import ./stock { Day }
import ./suggestion { Suggestion, suggest }

pub type Advice = buy(Suggestion, has_late_delivery: Bool) | cannot_buy(Obstacle)

pub table Obstacle | message: Str {
  no_terms         | "No buying terms."
  short_dated      | "New stock would be short-dated."
  too_late         | "Too late to buy."
}

// Returns none if there's neither a purchase to suggest nor a shortage.
pub fn advise(position: Position, outlook: Outlook, today: Day, horizon: Horizon) -> Advice? {
  obstacle: Obstacle = match position.terms {
    none => :no_terms
    some(terms) if terms.life_days < position.policy.min_shelf_days => :short_dated
    some(terms) => {
      if suggest(position, terms, today, horizon) is some(purchase) {
        return :buy(purchase, outlook.held.any(held => held.reason == :late))
      }

      :too_late
    }
  }

  if outlook.first_shortage() is none { none } else { :cannot_buy(obstacle) }
}

pub fn Advice.describe(self, today: Day) -> Text {
  match self {
    :cannot_buy(obstacle) => obstacle.message
    :buy(purchase, has_late_delivery) => {
      order_by = calendar.near_day(purchase.order_by, today)
      due = calendar.near_day(purchase.due, today)
      var text = "Buy {counted(purchase.units)} by {order_by}, due {due}."
      if purchase.short_before > 0 {
        text += " {counted(purchase.short_before)} short before then."
      }

      if purchase.added_waste > 0 { text += " Adds {counted(purchase.added_waste)} of waste." }
      if has_late_delivery { text += " A delivery is late." }
      text
    }
  }
}
