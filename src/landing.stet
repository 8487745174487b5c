// Where in a list a drop would land, and which of its rows that would reorder.

import ./order {
  gathered, is_before_first, lands_at, lifted, reorders_safely, staying, stays_if_gathered,
}
import ./rows { Place, RowList }
import ./scene { Point }

pub type Landing {
  pub readonly list: Frozen<RowList>,
  // How many rows come before the line.
  pub readonly gap: Size,
  // For each row, whether it's being reordered.
  is_lifted: List<Bool>,
  // The items that `new` was given. The claims say that `is_lifted` is an index of this.
  pub readonly at_home: ProofOnly<List<Text>>,
}
  claim @gap <= @list.rows.size and @is_lifted.size == @list.rows.size
  claim every position, row in @list.rows { @is_lifted[position] == @at_home.has(row.id) }

// Those of the items `at_home` that are rows of the list are reordered.
pub fn Landing.new(take list: Frozen<RowList>, pointer: Point, at_home: [Text]) -> Landing {
  claim result.is_for(old list, pointer, at_home)

  var is_lifted = List.filled(list.rows.size, false)
  for id in at_home {
    if list.position(id) is some(position) { is_lifted[position] = true }
  }

  Landing { gap: list.gap_at(pointer), list, is_lifted, at_home: proof_only(at_home) }
}

pub fn Landing.line(self) -> F64 { @list.line_at(@gap) }

// A row that's being reordered can't mark the place, since it doesn't stay where it is.
pub fn Landing.place(self) -> Place {
  claim is_before_first(result, staying(@list.ids()[@gap..], @at_home))

  for position in @gap..@is_lifted.size {
    if not @is_lifted[position] { return :before(@list.rows[position].id) }
  }

  :end
}

// The place, if only the rows that have these ids are left.
pub fn Landing.place_among(self, ids: [Text]) -> Place {
  claim is_before_first(result, lifted(staying(@list.ids()[@gap..], @at_home), ids))

  positions = ids.filter_map(id => @list.position(id))
  first = positions.filter(at => at >= @gap and not @is_lifted[at]).min() else return :end
  spec all = @list.ids()
  prove ids.has(all[first]) and not @at_home.has(all[first])
  prove every at in @gap..first {
    if ids.has(all[at]) { positions.has(at) }
  }

  prove every at in @gap..first { @at_home.has(all[at]) or not ids.has(all[at]) }
  prove lifted(staying(all[@gap..first], @at_home), ids).is_empty()
  prove all[@gap..] == all[@gap..first] + [all[first]] + all[first + 1..]
  :before(@list.rows[first].id)
}

pub fn Landing.reorders(self, item: Text) -> Bool {
  @list.position(item) is some(position) and @is_lifted[position]
}

pub fn Landing.reordered_count(self) -> Size { @is_lifted.count(is_lifted => is_lifted) }

// In the list's order.
pub fn Landing.reordered(self) -> List<Text> {
  claim result == lifted(@list.ids(), @at_home) and result.size == @reordered_count()
  claim lands_at(@list.ids(), result, @place(), @gap) by {
    reorders_safely(@list.ids(), @at_home, @place(), @gap)
  }

  var items = List<Text>()
  for position, row in @list.rows {
    invariant items == lifted(@list.ids()[..position], @at_home)

    if @is_lifted[position] { items.push(row.id) }
  }

  items
}

// The order changes if some reordered row has to pass one that stays, on its way to the line.
pub fn Landing.changes_order(self) -> Bool {
  claim if result { @reordered_count() > 0 }
  claim result == (gathered(@list.ids(), @at_home, @gap) != @list.ids()) by {
    prove every at, id in @list.ids() { @at_home.has(id) == @is_lifted[at] }
    prove if not result {
      every at in 1..@gap {
        if @is_lifted[at - 1] { @is_lifted[at] }
      }
    }

    stays_if_gathered(@list.ids(), @at_home, @gap)
  }

  any at in 1..@gap { @is_lifted[at - 1] and not @is_lifted[at] }
    or any at in @gap + 1..@is_lifted.size { @is_lifted[at] and not @is_lifted[at - 1] }
}

// The claims above are written in terms of these definitions.

pub spec fn Landing.is_for(self, list: Frozen<RowList>, pointer: Point, at_home: [Text]) -> Bool {
  identical(@list, list) and @gap == list.gap_at(pointer) and @at_home == at_home
}
