// The list of products, with a strip for each.
import extra/term_ui as ui
import extra/tui { Style }
import ./app { App }
import ./board { Row }
import ./figures
import ./strip

const flag_width = 2

pub fn show(edit app: App) {
  selection_line(edit app)
  products(edit app)
  ui.styled_text(strip.legend(), wraps: false)
  ui.separator()
  next_problem(edit app)

  if ui.is_pressed(:enter, help: "details") { app.open_selected() }
  if ui.is_pressed(:char('t'), help: "try") {
    app.open_selected()
    app.try_next_delivery()
  }

  if ui.is_pressed(:char('b'), help: "buy") { app.open_buying_list() }
  if ui.is_pressed(:char('s'), help: "sort") { app.next_sorting() }
  if ui.is_pressed(:char('o'), help: "only open") { app.toggle_only_open() }
  if ui.is_pressed(:char('/'), help: "find") { app.is_typing_search = true }
  if (app.is_typing_search or app.search != "") and ui.is_pressed(:escape, help: "clear") {
    app.is_typing_search = false
    app.search_for("")
  }
}

// Says which products are listed, and in what order.
fn selection_line(edit app: App) {
  ui.row(() => {
    total = app.board.rows.size.with_noun("product", "products")
    count = if app.products.codes.size < app.board.rows.size {
      "{app.products.codes.size} of {total}"
    } else {
      total
    }

    filter = if app.shows_only_open { " (only open problems)" } else { "" }
    ui.label("{count}{filter}, by {app.sorting.title}")
    if app.is_typing_search {
      ui.label(". Find: ")
      var text = copy app.search
      if ui.text_input("search", edit text) { app.is_typing_search = false }
      app.search_for(text)
    } else if app.search != "" {
      ui.label(", matching \"{app.search}\"")
    }
  })
}

// A key acknowledges only the problem that's on the screen.
fn next_problem(edit app: App) {
  row = app.row_at(app.products.selected) else return ui.label("")
  open = app.open_problems(row)
  (code, first) = app.selected_problem() else return ui.label(
    if row.outlook.problems.is_empty() { "No problems" } else { "✓ Every problem is acknowledged" }
  )

  more = if open.size > 1 { " (and {open.size - 1} more)" } else { "" }
  ui.label("! {first.describe(app.board.today)}{more}", style: Style { bold: true })
  if ui.is_pressed(:char('a'), help: "acknowledge") { app.request = :acknowledge(code, first) }
}

fn flag(app: App, row: Row) {
  if app.open_problems(row).size > 0 {
    return ui.label("! ", style: Style { color: :red, bold: true })
  }

  ui.label(if row.outlook.problems.is_empty() { "  " } else { "✓ " }, style: Style {
    color: :green,
  })
}

fn products(edit app: App) {
  ui.with_size((columns, _) => {
    name_width = (columns / 4).clamp(12, 36)
    titles = figure_columns("Stock", "A day", "Waste", "Short")

    // One column is the space before the strip, and the last is the scrollbar's.
    room = max(columns - flag_width - name_width - titles.size - 2, 0)
    ui.row(style: Style { dim: true }, () => {
      ui.label("  Product", width: :fixed(flag_width + name_width))
      ui.label("{titles} {strip.ruler(app.board.today, app.board.horizon, room)}")
    })

    if app.board.rows.is_empty() { ui.label("The feed has no products yet.") }
    app.products.selected = product_rows(app, name_width, room)
  })
}

// Returns the selected row.
fn product_rows(app: App, name_width: Size, strip_width: Size) -> Size {
  list = app.products
  ui.list("products", list.codes.size, list.selected, takes_focus: false, place => {
    row = app.row_at(place) else panic("a listed product has a row")
    ui.row(() => {
      flag(app, row)
      ui.row(style: Style { reverse: place == list.selected }, () => {
        ui.label(row.position.name, width: :fixed(name_width))
        ui.label(figures_of(row))
      })

      ui.label(" ")
      ui.styled_text(strip.draw(row.outlook.days, strip_width), wraps: false)
    })
  })
}

fn figure_columns(available: Str, rate: Str, waste: Str, shortage: Str) -> Text {
  available.pad_start(7) + rate.pad_start(7) + waste.pad_start(7) + shortage.pad_start(8) + " "
}

fn figures_of(row: Row) -> Text {
  waste = row.outlook.waste()
  figure_columns(
    figures.compact(row.outlook.available),
    figures.daily(row.position.rate),
    if waste == 0 { "-" } else { figures.compact(waste) },
    match row.outlook.first_shortage() {
      none => "-"
      some(0) => "now"
      some(days) => "in {days}d"
    },
  )
}
