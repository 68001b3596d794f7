import ./lines { today }

// A letter stands for each day: covered, gap, waste, delivery or idle.
fn drawn(letters: Str, room: Size) -> Text {
  days = letters.char_list().map(letter => DayState {
    has_stock: letter is 'c' | 'w' | 'd',
    is_short: letter == 'g',
    has_waste: letter == 'w',
    has_delivery: letter == 'd',
  })

  draw(days, room).map(run => run.text).join("")
}

expect drawn("ccwggdci", 9) == "▆▆▼░░▲▆·"
expect drawn("cg", 5) == "▆▆░░"
expect drawn("cccgwgdc", 4) == "▆░▽▲"
expect drawn("cg", 0) == ""
expect [Cell.covered, :gap, :waste].map(each => each.style.color) == [:green, :red, :yellow]
expect ruler(today, 28, 28) == "▏7 Jan        ▏21 Jan"

test "a gap of one day shows at every width" {
  for room in 1..70 {
    for day in 0..30 {
      expect drawn("c".repeat(day) + "g" + "c".repeat(29 - day), room).contains("░")
    }
  }
}

test "a date on the ruler is above its own day" {
  for room in 20..200 {
    marks = ruler(today, 90, room).char_list()
    for day in 0..90 {
      label = "▏{calendar.short(Date.from_day_number(today + day))}".char_list()
      column = drawn("c".repeat(day) + "g" + "c".repeat(89 - day), room).char_list().find('░')
        else panic("the gap is missing")
      for at in 0..marks.size {
        if marks[at..].first_items(label.size) == label { expect at == column }
      }
    }
  }
}
