// The rows of a target that's a list.

import ./scene { Point, Rect, SceneError }

pub type Direction = down | right

// Where a list shows the item that has this id. A row isn't a target.
pub data Row { id: Text, bounds: Rect }

// What makes a target a list. The rows are in the list's order.
pub data Layout { direction: Direction, rows: List<Row> }

// Where in a list a drop goes.
pub type Place = before(row: Text) | end

internal fn Place.before_or_end(row: Str?) -> Place {
  if row is some(id) { :before(id) } else { :end }
}

pub type RowList {
  pub readonly direction: Direction,
  pub readonly bounds: Rect,
  pub readonly rows: List<Row>,
  positions: Map<Text, Size>,
}
  claim every position, row in @rows { @positions.get(row.id) == position }
  claim every id, position in @positions { position < @rows.size and @rows[position].id == id }

// If two rows shared an id, a place couldn't say which of them it's before.
pub fn RowList.new(take layout: Layout, bounds: Rect) -> RowList fails SceneError {
  claim succeeds == has_distinct_rows(old layout.rows)
  claim if succeeds { result.is_made_of(old layout, bounds) }

  Layout { direction, rows } = take layout
  var positions = Map<Text, Size>()
  positions.reserve(rows.size)
  for position, row in rows {
    invariant every id, at in positions { at < position and rows[at].id == id }

    if positions.has(row.id) { fail :duplicate_row(row.id) }
    positions[row.id] = position
  }

  RowList { direction, bounds, rows, positions }
}

pub fn RowList.position(self, id: Text) -> Size? { @positions.get(id) }

// How many rows come before the first whose middle is beyond the pointer. Rows may be drawn in any
// order, as they are in an animation, so a binary search could miss it.
pub fn RowList.gap_at(self, pointer: Point) -> Size {
  claim result <= @rows.size and every row in @rows[..result] { not @is_beyond(row, pointer) }
  claim if result < @rows.size { @is_beyond(@rows[result], pointer) }

  along = match @direction {
    :down => pointer.y
    :right => pointer.x
  }

  @rows.find_where(row => @span(row.bounds).middle() > along) else @rows.size
}

// The y, or in a list that runs right the x, of the line that shows a gap.
pub fn RowList.line_at(self, gap: Size) -> F64 {
  claim identical(result, if @direction == :down { @corner_at(gap).y } else { @corner_at(gap).x })

  if @rows.get(gap) is some(row) { return @span(row.bounds).start }
  last = @rows.last() else return @span(@bounds).start
  @span(last.bounds).end()
}

// A rectangle's extent in a list's direction.
data Span { start: F64, length: F64 }

fn Span.middle(self) -> F64 { @start + @length / 2.0 }

fn Span.end(self) -> F64 { @start + @length }

fn RowList.span(self, bounds: Rect) -> Span {
  match @direction {
    :down => Span { start: bounds.y, length: bounds.height }
    :right => Span { start: bounds.x, length: bounds.width }
  }
}

// The claims above are written in terms of these definitions.

pub spec fn has_distinct_rows(rows: [Row]) -> Bool { rows.all_distinct(row => row.id) }

pub spec fn RowList.is_made_of(self, layout: Layout, bounds: Rect) -> Bool {
  @direction == layout.direction and identical(@rows, layout.rows) and identical(@bounds, bounds)
}

spec fn RowList.is_beyond(self, row: Row, pointer: Point) -> Bool {
  match @direction {
    :down => pointer.y < row.bounds.y + row.bounds.height / 2.0
    :right => pointer.x < row.bounds.x + row.bounds.width / 2.0
  }
}

// The top left corner of an empty list or of the row after a gap, or the last row's bottom right.
spec fn RowList.corner_at(self, gap: Size) -> Point {
  last = @rows.last()?.bounds else return Point { x: @bounds.x, y: @bounds.y }
  if gap < @rows.size {
    return Point { x: @rows[gap].bounds.x, y: @rows[gap].bounds.y }
  }

  Point { x: last.x + last.width, y: last.y + last.height }
}

pub spec fn RowList.ids(self) -> [Text] { @rows.map(row => row.id) }
