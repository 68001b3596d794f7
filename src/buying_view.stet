// The buying list: every product that has advice, with the most urgent order on top.
import extra/term_ui as ui
import extra/tui { Style }
import ./app { App }
import ./board { Board, Row }
import ./calendar
import ./product_list { ProductList }
import ./stock { Day }

const columns = [
  ui.TableColumn { title: "Product" },
  ui.TableColumn { title: "Units", width: :fit, align: :right },
  ui.TableColumn { title: "Order by", width: :fixed(13), align: :right },
  ui.TableColumn { title: "Due", width: :fixed(13), align: :right },
]

pub fn show(edit app: App) {
  edit list = app.buying_list else return
  ui.label("Buying list: {list.codes.size.with_noun("product", "products")}, by order day")
  list.selected = products(list, app.board)
  ui.separator()
  ui.text(selected_advice(list, app.board) else "Nothing to buy", style: Style { bold: true })

  if ui.is_pressed(:enter, help: "details") { app.open_selected() }
  if ui.is_pressed(:escape, help: "back") { app.buying_list = none }
}

// Returns the selected row.
fn products(list: ProductList, board: Board) -> Size {
  ui.table_list("buying", columns, list.codes.size, list.selected, (place, column) => {
    row = board.rows.get(list.codes[place]) else panic("a listed product has a row")
    style = Style { reverse: place == list.selected and column == 0 }
    ui.label(cells(row, board.today)[column], style: style, align: columns[column].align)
  })
}

fn cells(row: Row, today: Day) -> List<Text> {
  some(:buy(purchase, _)) = row.advice else return [row.position.name, "-", "-", "-"]
  [
    row.position.name,
    purchase.units.with_commas(),
    calendar.near_day(purchase.order_by, today),
    calendar.near_day(purchase.due, today),
  ]
}

fn selected_advice(list: ProductList, board: Board) -> Text? {
  row = try board.rows.get(try list.codes.get(list.selected))
  row.advice.map(advice => advice.describe(board.today))
}
