// Dates as the board writes them.
import time { Date }
import ./stock { Day }

// A Date ends with the year 9999, but a purchase that's suggested or tried can be due or expire
// after that. The calendar repeats itself every 400 years.
const last_date = 2_932_896
const days_in_400_years = 146_097

// As in "7 Jan".
pub fn short(date: Date) -> Text {
  "{date.day} {time.month_names[date.month - 1].first_bytes(3)}"
}

// The year is left out if it's this one.
pub fn near(date: Date, today: Day) -> Text {
  if date.year == Date.from_day_number(today).year {
    short(date)
  } else {
    "{short(date)} {date.year}"
  }
}

pub fn near_day(day: Day, today: Day) -> Text {
  if day <= last_date { return near(Date.from_day_number(day), today) }
  earlier = Date.from_day_number(day - days_in_400_years)
  "{short(earlier)} {earlier.year + 400}"
}

expect near_day(20_825, 20_825) == "7 Jan"
expect near_day(20_818, 20_825) == "31 Dec 2026"
expect [0, 1].map(days => near_day(last_date + days, 0)) == ["31 Dec 9999", "1 Jan 10000"]
