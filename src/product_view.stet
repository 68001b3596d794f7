// One product's page: its strip at full width, its problems and its lots.
import extra/term_ui as ui
import extra/tui { Style }
import ./app { App, Page }
import ./board { Row }
import ./calendar
import ./figures
import ./lot_table
import ./outlook { Outlook, assess }
import ./problem { Problem, counted }
import ./stock { Day }
import ./strip
import ./terms { new_purchase }
import ./trial { Trial }

const max_problem_rows = 6

pub fn show(edit app: App) {
  var page = app.page else return
  if app.board.rows.get(page.code) is some(row) {
    summary(row, app.board.today)
    forecast(edit app, edit page, row)
  } else {
    ui.label("{page.code} is no longer in the feed.")
    ui.spacer()
  }

  app.page = page
  if page.trial is none { page_keys(edit app) } else { trial_keys(edit app) }
}

fn page_keys(edit app: App) {
  if ui.is_pressed(:char('t'), help: "try date") { app.try_next_delivery() }
  if ui.is_pressed(:char('n'), help: "try purchase") { app.try_new_purchase() }
  if ui.is_pressed(:escape, help: "back") { app.page = none }
}

fn trial_keys(edit app: App) {
  if ui.is_pressed(:left) { app.move_delivery(-1) }
  if ui.is_pressed(:right) { app.move_delivery(1) }
  if ui.is_pressed(:char('<')) { app.move_delivery(-7) }
  if ui.is_pressed(:char('>')) { app.move_delivery(7) }
  if ui.is_pressed(:char('-')) { app.resize_purchase(-1) }
  if ui.is_pressed(:char('+')) { app.resize_purchase(1) }
  if ui.is_pressed(:char('t'), help: "next delivery") { app.try_next_delivery() }
  if ui.is_pressed(:char('n'), help: "new purchase") { app.try_new_purchase() }
  if ui.is_pressed(:escape, help: "end the trial") and edit app.page is some(page) {
    page.trial = none
  }
}

fn summary(row: Row, today: Day) {
  position = row.position
  ui.label("{position.name} ({row.code})", style: Style { bold: true, color: :cyan })

  basis = position.whole_days.with_noun("full day", "full days")
  shelf_life = Int(position.policy.min_shelf_days).with_noun("day", "days")
  ui.text(
    "{counted(row.outlook.available)} available. "
      + "Demand is {figures.daily(position.rate)} a day, from {basis} with stock. "
      + "A sale needs {shelf_life} of shelf life."
  )

  if position.waiting > 0 {
    waiting = position.waiting.with_noun("line of the feed is", "lines of the feed are")
    ui.label("{waiting} dated after today.", style: Style { color: :yellow })
  }

  if row.advice is some(advice) { ui.text(advice.describe(today), style: Style { bold: true }) }
}

// During a trial, the problems and the lots are the trial's.
fn forecast(edit app: App, edit page: Page, row: Row) {
  (today, horizon) = (app.board.today, app.board.horizon)
  tried = page.trial.map(trial => assess(trial.applied_to(row.position), today, horizon))
  ui.with_size(height: :fit, (columns, _) => {
    ui.label(strip.ruler(today, horizon, columns), style: Style { dim: true })
    ui.styled_text(strip.draw(row.outlook.days, columns), wraps: false)
    if tried is some(outlook) {
      ui.styled_text(strip.draw(outlook.days, columns), wraps: false)
    }
  })

  shown = tried else row.outlook
  if page.trial is some(trial) { comparison(trial, row, shown, today) }
  suffix = if tried is none { "" } else { " in this trial" }
  rows = shown.problems.size.clamp(1, max_problem_rows)
  ui.panel("Problems{suffix}", height: :fixed(rows + 2), () => {
    page.problem = problem_list(app, page, shown.problems)
    app.page = page
    acknowledgement_key(edit app)
  })

  ui.panel("Lots{suffix}, in the order that they're sold", height: :fill, () => {
    page.lot = lot_table.show(shown, row.position.policy, today, page.lot)
  })
}

fn comparison(trial: Trial, row: Row, tried: Outlook, today: Day) {
  ui.column(style: Style { color: :magenta, bold: true }, () => {
    if trial.chosen == new_purchase and trial.new_stock(row.position) is some(lot) {
      (due, expires) =
        (calendar.near_day(lot.arrives, today), calendar.near_day(lot.expires, today))
      ui.text("Trial: a new purchase of {counted(lot.units)} on {due}, which expires on {expires}.")
      ui.label("+ - change it by a pack. ← → move it a day, < > a week.")
    } else if trial.delivery(row.position) is some(lot) {
      (due, moved) =
        (calendar.near_day(lot.arrives, today), calendar.near_day(trial.arrival(lot), today))
      ui.label("Trial: {trial.chosen} on {moved} (due {due}). ← → move it a day, < > a week.")
    } else {
      ui.label("Trial: {trial.chosen} is no longer expected.")
    }

    ui.text(
      "First shortage {first_shortage(row.outlook, today)} → {first_shortage(tried, today)}, "
        + "units short {row.outlook.unmet().with_commas()} → {tried.unmet().with_commas()}, "
        + "waste {row.outlook.waste().with_commas()} → {tried.waste().with_commas()}"
    )
  })
}

fn first_shortage(outlook: Outlook, today: Day) -> Text {
  if outlook.first_shortage() is some(days) {
    calendar.near_day(today + days, today)
  } else {
    "none"
  }
}

// Returns the selected row. Nothing in a trial counts as acknowledged.
fn problem_list(app: App, page: Page, problems: [Problem]) -> Size {
  if problems.is_empty() {
    ui.label("None")
    return 0
  }

  // While there were no problems, the focus went to the lots.
  ui.autofocus("problems")
  has_focus = ui.has_focus("problems")
  ui.list("problems", problems.size, page.problem, at => {
    is_done = page.trial is none and app.acknowledged.has(page.code, problems[at])
    ui.label(
      "{if is_done { "✓" } else { "!" }} {problems[at].describe(app.board.today)}",
      style: Style { dim: is_done, reverse: has_focus and at == page.problem },
    )
  })
}

fn acknowledgement_key(edit app: App) {
  (code, problem) = app.selected_problem() else return
  if app.acknowledged.has(code, problem) {
    if ui.is_pressed(:char('u'), help: "reopen") { app.request = :reopen(code, problem) }
  } else if ui.is_pressed(:char('a'), help: "acknowledge") {
    app.request = :acknowledge(code, problem)
  }
}
