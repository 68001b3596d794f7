// Some of the board's products in an order, with one of them selected.
import unicode
import ./board { Board, Row }

// `codes` are from the top.
pub type ProductList { pub readonly codes: List<Text> = [], pub selected: Size = 0 }

pub fn ProductList.new() -> ProductList { ProductList {} }

pub fn ProductList.selected_code(self) -> read Text? { @codes.get(@selected) }

// Lists the products that have a rank, lowest first. Ties go by name, and then by code.
pub fn ProductList.refilled(self, board: Board, rank_of: fn(Row) -> Int?) -> ProductList {
  var keyed = List<(Int, Text, Str)>()
  for code, row in board.rows {
    if rank_of(row) is some(rank) { keyed.push((rank, unicode.lower(row.position.name), code)) }
  }

  keyed.sort()
  codes = keyed.map(key => copy key.2)

  // The selection stays with its product, so that a key doesn't land on another that has moved up.
  kept = if @selected_code() is some(code) { codes.find(code) } else { none }
  ProductList { selected: kept else min(@selected, max(codes.size - 1, 0)), codes }
}
