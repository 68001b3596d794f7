// The table of what becomes of each of a product's lots.
import extra/term_ui as ui
import extra/tui { Style }
import ./calendar
import ./findings { lot_name }
import ./holds { Hold }
import ./outlook { Outlook }
import ./stock { Balance, Day, Lot, Policy }

const columns = [
  ui.TableColumn { title: "Lot" },
  ui.TableColumn { title: "Due", width: :fit, align: :right },
  ui.TableColumn { title: "Expires", width: :fit, align: :right },
  ui.TableColumn { title: "Sell by", width: :fit, align: :right },
  ui.TableColumn { title: "Units", width: :fit, align: :right },
  ui.TableColumn { title: "Sold", width: :fit, align: :right },
  ui.TableColumn { title: "Expired", width: :fit, align: :right },
  ui.TableColumn { title: "Left", width: :fit, align: :right },
]

type Line { cells: List<Text>, style: Style }

table hold_title(reason: Hold) -> Str {
  :recalled    => "recalled"
  :short_dated => "short-dated"
  :late        => "late"
}

// Returns the selected row.
pub fn show(outlook: Outlook, policy: Policy, today: Day, selected: Size) -> Size {
  lines = table_lines(outlook, policy, today)
  has_focus = ui.has_focus("lots")
  ui.table_list("lots", columns, lines.size, selected, (row, column) => {
    style = Style { ..lines[row].style, reverse: has_focus and row == selected and column == 0 }
    ui.label(lines[row].cells[column], style: style, align: columns[column].align)
  })
}

fn table_lines(outlook: Outlook, policy: Policy, today: Day) -> List<Line> {
  var lines = outlook.balances.map(balance => Line {
    cells: lot_cells(balance.lot, today)
      + [sell_by(balance.lot, policy, today)]
      + totals([balance]),
    style: Style { color: if balance.expired > 0 { :yellow } else { :usual } },
  })

  if lines.size > 1 {
    lines.push(Line {
      cells: ["Total", "", "", ""] + totals(outlook.balances),
      style: Style { bold: true },
    })
  }

  for held in outlook.held {
    rest: List<Text> = [hold_title(held.reason), held.lot.units.with_commas(), "-", "-", "-"]
    lines.push(Line { cells: lot_cells(held.lot, today) + rest, style: Style { color: :red } })
  }

  lines
}

fn lot_cells(lot: Lot, today: Day) -> List<Text> {
  due = if lot.purchase is none { "" } else { calendar.near_day(lot.arrives, today) }
  [lot_name(lot), due, calendar.near_day(lot.expires, today)]
}

fn sell_by(lot: Lot, policy: Policy, today: Day) -> Text {
  last = policy.last_sale_day(lot)
  if last < lot.arrives { hold_title(:short_dated) } else { calendar.near_day(last, today) }
}

fn totals(balances: [Balance]) -> List<Text> {
  [
    balances.sum(balance => balance.lot.units),
    balances.sum(balance => balance.sold),
    balances.sum(balance => balance.expired),
    balances.sum(balance => balance.left),
  ].map(units => units.with_commas())
}
