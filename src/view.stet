// The screen: a heading, any alarm about the files, the board, the buying list or a product's page,
// and a line of help.
import time { Date }
import extra/term_ui as ui
import extra/tui { Style }
import ./app { App }
import ./board_view
import ./buying_view
import ./calendar
import ./product_view

// Lists mark their own selection, since reverse video would spoil a strip's colors.
pub const theme = ui.Theme { selection: Style {}, inactive_selection: Style {} }

const notice_time = 6s
const alarm = Style { color: :red, bold: true, reverse: true }

pub fn show(edit app: App) {
  heading(app)
  alarms(app)
  if app.page is not none {
    product_view.show(edit app)
  } else if app.buying_list is not none {
    buying_view.show(edit app)
  } else {
    board_view.show(edit app)
  }

  if ui.is_pressed(:char('q'), help: "quit") { ui.quit() }
  notice(edit app)
  ui.key_help()
  if app.board.warnings.size > 0 and ui.is_pressed(:char('w')) { app.shows_warnings = true }
  if app.shows_warnings { warnings_dialog(edit app) }
}

fn warnings_dialog(edit app: App) {
  ui.dialog("warnings", "Faults in the feed", width: :percent(90), height: :percent(80), () => {
    ui.scroll_list("warnings", app.board.warnings.size, at => ui.text(app.board.warnings[at]))
    if ui.is_pressed(:escape, help: "close") { app.shows_warnings = false }
    ui.key_help()
  })
}

fn notice(edit app: App) {
  if app.notice.is_empty() { return }
  ui.text(app.notice, style: Style { color: :yellow, bold: true })

  // The timer is named after the notice, so a new one gets its full time.
  if ui.after(app.notice, notice_time) { app.notice.clear() }
}

fn heading(app: App) {
  today = app.board.today
  ui.row(gap: 2, () => {
    ui.label("Medicine Stock Horizon", style: Style { bold: true })
    ui.label("{app.board.horizon.with_noun("day", "days")} from {Date.from_day_number(today)}")
    ui.spacer()
    if app.board.last_event_day is some(day) {
      ui.label("last event {calendar.near_day(day, today)}", style: Style { dim: true })
    }
  })
}

fn alarms(app: App) {
  for message in app.alarms { ui.text(message, style: alarm) }
  if app.board.quiet_since() is some(day) {
    since = calendar.near_day(day, app.board.today)
    ui.text(
      "No orders since {since}. If the feed has stopped, the figures are wrong.",
      style: alarm,
    )
  }

  if app.board.warnings.first() is some(first) {
    count = app.board.warnings.size.with_noun("warning", "warnings")
    ui.label("{count} (press w). {first}", style: alarm)
  }
}
