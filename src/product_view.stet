// One product's page: its strip at full width, its problems and its lots.
import extra/term_ui as ui
import extra/tui { Style }
import ./app { App, Page }
import ./board { Board, Row }
import ./figures
import ./lot_table
import ./outlook { Outlook }
import ./problem { counted }
import ./stock { Day }
import ./strip

const max_problem_rows = 6

pub fn show(edit app: App) {
  edit page = app.page else return
  if app.board.rows.get(page.code) is some(row) {
    summary(row)
    strips(row, app.board)
    problems(edit page, row.outlook, app.board.today)
    ui.panel("Lots, in the order that they're sold", height: :fill, () => {
      page.lot = lot_table.show(row.outlook, row.position.policy, app.board.today, page.lot)
    })
  } else {
    ui.label("{page.code} is no longer in the feed.")
    ui.spacer()
  }

  if ui.is_pressed(:escape, help: "back") { app.page = none }
}

fn summary(row: Row) {
  position = row.position
  ui.label("{position.name} ({row.code})", style: Style { bold: true, color: :cyan })

  basis = position.whole_days.with_noun("full day", "full days")
  shelf_life = Int(position.policy.min_shelf_days).with_noun("day", "days")
  ui.text(
    "{counted(row.outlook.available)} available. "
      + "Demand is {figures.daily(position.rate)} a day, from {basis} with stock. "
      + "A sale needs {shelf_life} of shelf life."
  )

  if position.waiting > 0 {
    waiting = position.waiting.with_noun("line of the feed is", "lines of the feed are")
    ui.label("{waiting} dated after today.", style: Style { color: :yellow })
  }
}

fn strips(row: Row, board: Board) {
  ui.with_size(height: :fit, (columns, _) => {
    ui.label(strip.ruler(board.today, board.horizon, columns), style: Style { dim: true })
    ui.styled_text(strip.draw(row.outlook.days, columns), wraps: false)
  })
}

fn problems(edit page: Page, outlook: Outlook, today: Day) {
  count = outlook.problems.size
  ui.panel("Problems", height: :fixed(count.clamp(1, max_problem_rows) + 2), () => {
    if count == 0 { return ui.label("None") }
    has_focus = ui.has_focus("problems")
    page.problem = ui.list("problems", count, page.problem, at => {
      ui.label(outlook.problems[at].describe(today), style: Style {
        reverse: has_focus and at == page.problem,
      })
    })
  })
}
