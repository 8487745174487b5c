// What reordering does to a list's ids. This file is only here for the claims and their proofs.

import ./rows { Place }

pub spec fn lifted(ids: [Text], items: [Text]) -> [Text] { ids.filter(id => items.has(id)) }

pub spec fn staying(ids: [Text], items: [Text]) -> [Text] { ids.filter(id => not items.has(id)) }

// The list, with those of the items that it has brought together at a line after `gap` of its rows.
pub spec fn gathered(ids: [Text], items: [Text], gap: Size) -> [Text] {
  require gap <= ids.size

  staying(ids[..gap], items) + lifted(ids, items) + staying(ids[gap..], items)
}

pub spec fn is_before_first(place: Place, ids: [Text]) -> Bool {
  if ids.is_empty() { place == :end } else { place is :before(id) and id == ids[0] }
}

// What a program has after doing as a `reorder` notice says, or none if it can't find the place.
pub spec fn after_reorder(ids: [Text], items: [Text], place: Place) -> [Text]? {
  others = staying(ids, items)
  at = if place is :before(row) { try others.find(row) } else { others.size }
  others[..at] + items + others[at..]
}

// Obeying the notice brings its rows together at the line. No row is lost or repeated, and the
// others keep their order.
pub spec fn lands_at(ids: [Text], items: [Text], place: Place, gap: Size) -> Bool {
  after = after_reorder(ids, items, place) else return false
  gap <= ids.size
    and after == staying(ids[..gap], items) + items + staying(ids[gap..], items)
    and is_permutation(after, ids)
    and staying(after, items) == staying(ids, items)
}

pub proof fn reorders_safely(ids: [Text], items: [Text], place: Place, gap: Size) {
  require gap <= ids.size, is_before_first(place, staying(ids[gap..], items))
  require every id in ids[gap..] { not ids[..gap].has(id) }
  claim lands_at(ids, lifted(ids, items), place, gap)

  rows = lifted(ids, items)
  above = staying(ids[..gap], items)
  below = staying(ids[gap..], items)
  filter_same(ids[..gap], id => not items.has(id), id => not rows.has(id))
  filter_same(ids[gap..], id => not items.has(id), id => not rows.has(id))
  prove staying(ids, rows) == above + below
  prove if place is :before(row) { (above + below).find(row) == above.size }
  prove after_reorder(ids, rows, place) == above + rows + below
  prove is_permutation(above + rows + below, ids)
  filter_all(above, id => not rows.has(id))
  filter_all(below, id => not rows.has(id))
  filter_none(rows, id => not rows.has(id))
  prove staying(above + rows + below, rows) == above + below
}

// A list stays as it is just if none of the items has another row between it and the line.
pub proof fn stays_if_gathered(ids: [Text], items: [Text], gap: Size) {
  require gap <= ids.size
  claim (gathered(ids, items, gap) == ids)
    == ((every at in 1..gap {
      if items.has(ids[at - 1]) { items.has(ids[at]) }
    })
      and every at in gap + 1..ids.size {
        if items.has(ids[at]) { items.has(ids[at - 1]) }
      })

  above = ids[..gap]
  below = ids[gap..]
  is_already_split(above, id => not items.has(id), id => items.has(id))
  is_already_split(below, id => items.has(id), id => not items.has(id))
  new_above = staying(above, items) + lifted(above, items)
  new_below = lifted(below, items) + staying(below, items)
  prove gathered(ids, items, gap) == new_above + new_below

  // Each side of the line keeps its size, so the two can be compared separately.
  prove new_above.size == above.size
}

proof fn is_already_split(ids: [Text], goes_first: fn(Text) -> Bool, goes_last: fn(Text) -> Bool) {
  require every id in ids { goes_first(id) != goes_last(id) }
  claim (ids.filter(goes_first) + ids.filter(goes_last) == ids) == every at in 1..ids.size {
    if goes_first(ids[at]) { goes_first(ids[at - 1]) }
  }

  if every at in 1..ids.size {
    if goes_first(ids[at]) { goes_first(ids[at - 1]) }
  } {
    split = ids.find_where(goes_last) else ids.size
    filter_all(ids[..split], goes_first)
    filter_none(ids[split..], goes_first)  // Each filter keeps one side, and none of the other.
    filter_none(ids[..split], goes_last)
    filter_all(ids[split..], goes_last)
    filter_join(ids[..split], ids[split..], goes_first)
    filter_join(ids[..split], ids[split..], goes_last)
  }
}
