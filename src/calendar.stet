// Dates as the board writes them.
import time { Date }
import ./stock { Day }

// As in "7 Jan".
pub fn short(date: Date) -> Text {
  "{date.day} {time.month_names[date.month - 1].first_bytes(3)}"
}

// The year is left out if it's this one.
pub fn near(date: Date, today: Day) -> Text {
  if date.year == Date.from_day_number(today).year {
    short(date)
  } else {
    "{short(date)} {date.year}"
  }
}

pub fn near_day(day: Day, today: Day) -> Text { near(Date.from_day_number(day), today) }

expect near_day(20_825, 20_825) == "7 Jan"
expect near_day(20_818, 20_825) == "31 Dec 2026"
