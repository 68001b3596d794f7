// The colored strip of a product's days, and the ruler of dates above it.
import time { Date }
import extra/tui { Run, Style }
import ./calendar
import ./projection { DayState }
import ./stock { Day }

// Each has its own shape, so a strip can be read without color.
table Cell      | glyph: Str | style: Style                         | meaning: Str {
  covered       | "▆"        | Style { color: :green }              | "covered"
  gap           | "░"        | Style { color: :red }                | "gap"
  waste         | "▼"        | Style { color: :yellow, bold: true } | "waste"
  gap_and_waste | "▽"        | Style { color: :yellow, background: :red, bold: true } | "waste and gap"
  delivery      | "▲"        | Style { color: :cyan }               | "delivery"
  idle          | "·"        | Style { dim: true }                  | "no stock or demand"
}

// The fewest columns from one date on the ruler to the next.
const ruler_spacing = 9

// On a narrow screen, a cell stands for several days.
fn cell(days: [DayState]) -> Cell {
  // A good day never hides a bad one.
  claim (result is :gap | :gap_and_waste) == days.any(day => day.is_short)
  claim (result is :waste | :gap_and_waste) == days.any(day => day.has_waste)

  has_waste = days.any(day => day.has_waste)
  if days.any(day => day.is_short) {
    return if has_waste { :gap_and_waste } else { :gap }
  }

  if has_waste { return :waste }
  if days.any(day => day.has_delivery) { return :delivery }
  if days.any(day => day.has_stock) { :covered } else { :idle }
}

// If there's room to spare, every day gets the same number of columns.
fn used_width(day_count: Size, room: Size) -> Size {
  if room < day_count { room } else { room / day_count * day_count }
}

// Draws the days in at most `room` columns.
pub fn draw(days: [DayState], room: Size) -> List<Run> {
  require days.size > 0

  width = used_width(days.size, room)
  cells = List.filled_by(width, column => {
    first = column * days.size / width
    cell(days[first..max((column + 1) * days.size / width, first + 1)])
  })

  var runs = List<Run>()
  for same in cells.chunks_by(each => each) {
    runs.push(Run { text: same[0].glyph.repeat(same.size), style: same[0].style })
  }

  runs
}

// Marks whole weeks from today, each in the column where `draw` puts that day.
pub fn ruler(today: Day, day_count: Size, room: Size) -> Text {
  width = used_width(day_count, room)
  if width == 0 { return "" }

  var text = "", used = 0
  step = (ruler_spacing * day_count).ceil_div(width).round_up(7)
  for day in 0..day_count by step {
    column = if width < day_count {
      ((day + 1) * width - 1) / day_count
    } else {
      day * width / day_count
    }

    label = "▏{calendar.short(Date.from_day_number(today + day))}"
    if column + label.char_count() > width { break }
    text.add(" ".repeat(column - used) + label)
    used = column + label.char_count()
  }

  text
}

pub fn legend() -> List<Run> {
  Cell.all.flat_map(each => [
    Run { text: each.glyph, style: each.style },
    Run { text: " {each.meaning}  ", style: Style { dim: true } },
  ])
}
