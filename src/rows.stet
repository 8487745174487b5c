// The rows of a target that's a list.

import ./scene { Point, Rect, SceneError }

pub type Direction = down | right

// Where a list shows the item that has this id. A row isn't a target.
pub data Row { id: Text, bounds: Rect }

// What makes a target a list. The rows are in the list's order.
pub data Layout { direction: Direction, rows: List<Row> }

// Where in a list a drop goes.
pub type Place = before(row: Text) | end

internal fn Place.before_or_end(row: Str?) -> Place {
  if row is some(id) { :before(id) } else { :end }
}

pub type RowList {
  pub readonly direction: Direction,
  pub readonly bounds: Rect,
  pub readonly rows: List<Row>,
  positions: Map<Text, Size>,
}

// If two rows shared an id, a place couldn't say which of them it's before.
pub fn RowList.new(take layout: Layout, bounds: Rect) -> RowList fails SceneError {
  Layout { direction, rows } = take layout
  var positions = Map<Text, Size>()
  positions.reserve(rows.size)
  for position, row in rows {
    if positions.has(row.id) { fail :duplicate_row(row.id) }
    positions[row.id] = position
  }

  RowList { direction, bounds, rows, positions }
}

pub fn RowList.position(self, id: Text) -> Size? { @positions.get(id) }

// How many rows come before the first whose middle is beyond the pointer. Rows may be drawn in any
// order, as they are in an animation, so a binary search could miss it.
pub fn RowList.gap_at(self, pointer: Point) -> Size {
  along = match @direction {
    :down => pointer.y
    :right => pointer.x
  }

  @rows.find_where(row => @span(row.bounds).middle() > along) else @rows.size
}

// The y, or in a list that runs right the x, of the line that shows a gap.
pub fn RowList.line_at(self, gap: Size) -> F64 {
  if @rows.get(gap) is some(row) { return @span(row.bounds).start }
  last = @rows.last() else return @span(@bounds).start
  @span(last.bounds).end()
}

// A rectangle's extent in a list's direction.
data Span { start: F64, length: F64 }

fn Span.middle(self) -> F64 { @start + @length / 2.0 }

fn Span.end(self) -> F64 { @start + @length }

fn RowList.span(self, bounds: Rect) -> Span {
  match @direction {
    :down => Span { start: bounds.y, length: bounds.height }
    :right => Span { start: bounds.x, length: bounds.width }
  }
}
