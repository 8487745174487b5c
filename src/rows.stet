// The rows of a target that's a list.

import ./scene { Rect, SceneError }

pub type Direction = down | right

// Where a list shows the item that has this id. A row isn't a target.
pub data Row { id: Text, bounds: Rect }

// What makes a target a list. The rows are in the list's order.
pub data Layout { direction: Direction, rows: List<Row> }

pub type RowList {
  pub readonly direction: Direction,
  pub readonly bounds: Rect,
  pub readonly rows: List<Row>,
  positions: Map<Text, Size>,
}

// If two rows shared an id, a place couldn't say which of them it's before.
pub fn RowList.new(take layout: Layout, bounds: Rect) -> RowList fails SceneError {
  Layout { direction, rows } = take layout
  var positions = Map<Text, Size>()
  positions.reserve(rows.size)
  for position, row in rows {
    if positions.has(row.id) { fail :duplicate_row(row.id) }
    positions[row.id] = position
  }

  RowList { direction, bounds, rows, positions }
}
