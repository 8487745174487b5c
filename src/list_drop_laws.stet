// What a list looks like if its items are stored where they're told. This file only has proofs.

part of list_drop

// Whichever of the other items have been stored, if they're together at the line and in the
// payload's order, then they still are once this one has joined them.
pub proof fn arrives_in_order(drop: ListDrop, at: Size, stored: [Text], place: Place) {
  ids = drop.landing.list.ids()
  above = drop.above()
  below = drop.below()

  require at < drop.fetched.size
  require drop.fetched.all_distinct(id => id)

  require every id in stored { not ids.has(id) and drop.answer_to(id) != :declined }

  earlier = lifted(drop.fetched[..at], stored)
  later = lifted(drop.fetched[at + 1..], stored)
  rows = above + earlier + later + below

  require drop.is_place_for(place, drop.fetched[at], rows)

  claim is_before_first(place, later + below)

  prove drop.fetched.find(drop.fetched[at]) == at
  prove every id in above { ids.has(id) }
  prove every id in below { ids.has(id) }
  prove every id in drop.fetched[at + 1..] { drop.has_arrived(id, rows) == stored.has(id) }
  prove every id in drop.fetched[..at] { drop.has_arrived(id, rows) == stored.has(id) }
  prove drop.fetched[at + 1..].first_where(id => drop.has_arrived(id, rows)) == later.first()
  prove drop.fetched[..at].last_where(id => drop.has_arrived(id, rows)) == earlier.last()
  if earlier.last() is some(nearest) {
    prove not above.has(nearest)
    prove earlier.all_distinct(id => id)

    prove rows.find(nearest) == above.size + earlier.size - 1
    prove rows[above.size + earlier.size..] == later + below
  }

  filter_all(below, id => rows.has(id))
}

// The two ways to ask agree, if the list has gained just the items that were confirmed, at the
// line.
pub proof fn places_agree(drop: ListDrop, at: Size, with_rows: Place, without: Place) {
  above = drop.above()
  below = drop.below()
  stored = drop.fetched.filter(id => drop.is_stored(id))

  require at < drop.fetched.size and not drop.is_stored(drop.fetched[at])
  require drop.is_place_for(with_rows, drop.fetched[at], above + stored + below)
  require drop.is_place_if_unchanged(without, drop.fetched[at])

  claim with_rows == without

  earlier = drop.fetched[..at]
  later = drop.fetched[at + 1..]
  filter_same(earlier, id => drop.is_stored(id), id => stored.has(id))
  filter_same(later, id => drop.is_stored(id), id => stored.has(id))
  prove drop.fetched == earlier + [drop.fetched[at]] + later
  prove stored == lifted(earlier, stored) + lifted(later, stored)
  prove above + stored + below == above + lifted(earlier, stored) + lifted(later, stored) + below
  arrives_in_order(drop, at, stored, with_rows)
  prove drop.fetched.find(drop.fetched[at]) == at
}
