// Where in a list a drop would land.

import ./rows { Place, RowList }
import ./scene { Point }

pub type Landing {
  pub readonly list: Frozen<RowList>,
  // How many rows come before the line.
  pub readonly gap: Size,
}
  claim @gap <= @list.rows.size

pub fn Landing.new(take list: Frozen<RowList>, pointer: Point) -> Landing {
  Landing { gap: list.gap_at(pointer), list }
}

pub fn Landing.line(self) -> F64 { @list.line_at(@gap) }

pub fn Landing.place(self) -> Place { Place.before_or_end(@list.rows.get(@gap)?.id) }
