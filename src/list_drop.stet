// Where to store the items of a drop on a list, when they come in any order and the list changes.

import ./landing { Landing }
import ./order { is_before_first, lifted, staying }
import ./rows { Place }

pub data ListDrop {
  // This has the rows as they were at the drop.
  landing: Landing,
  // The items that were asked for, in the payload's order.
  fetched: List<Text>,
}

// `rows` has the ids of the list's rows as they are now.
pub fn ListDrop.place_for(self, item: Text, rows: [Text]) -> Place {
  proved require @fetched.has(item)
  claim never panics
  claim @is_place_for(result, item, rows)

  at = @fetched.find(item) else panic("a request is for an item that was fetched")
  added = Set.of(rows.filter(id => @landing.list.position(id) is none))
  prove every id: Text { added.has(id) == @has_arrived(id, rows) }
  prove @fetched[at + 1..].find_where(id => added.has(id))
    == @fetched[at + 1..].find_where(id => @has_arrived(id, rows))
  prove @fetched[..at].find_last_where(id => added.has(id))
    == @fetched[..at].find_last_where(id => @has_arrived(id, rows))
  if @fetched[at + 1..].first_where(id => added.has(id)) is some(next) { return :before(next) }

  earlier = @fetched[..at].last_where(id => added.has(id)) else return @landing.place_among(rows)
  position = rows.find(earlier) else panic("what was added is a row")
  Place.before_or_end(rows.get(position + 1))
}

// The claims above are written in terms of these definitions.

pub spec fn ListDrop.is_place_for(self, place: Place, item: Text, rows: [Text]) -> Bool {
  at = @fetched.find(item) else return false
  if @fetched[at + 1..].first_where(id => @has_arrived(id, rows)) is some(next) {
    return place == :before(next)
  }

  if @fetched[..at].last_where(id => @has_arrived(id, rows)) is some(earlier) {
    return rows.find(earlier) is some(position) and is_before_first(place, rows[position + 1..])
  }

  is_before_first(
    place,
    lifted(staying(@landing.list.ids()[@landing.gap..], @landing.at_home), rows),
  )
}

spec fn ListDrop.has_arrived(self, id: Text, rows: [Text]) -> Bool {
  rows.has(id) and not @landing.list.ids().has(id)
}

// Whichever of the other items have been stored, if they're together at the line and in the
// payload's order, then they still are once this one has joined them.
pub proof fn arrives_in_order(drop: ListDrop, at: Size, stored: [Text], place: Place) {
  ids = drop.landing.list.ids()
  above = staying(ids[..drop.landing.gap], drop.landing.at_home) + lifted(ids, drop.landing.at_home)
  below = staying(ids[drop.landing.gap..], drop.landing.at_home)

  require at < drop.fetched.size
  require every i in 0..drop.fetched.size {
    every j in 0..i { drop.fetched[i] != drop.fetched[j] }
  }

  require every id in stored { not ids.has(id) }

  earlier = lifted(drop.fetched[..at], stored)
  later = lifted(drop.fetched[at + 1..], stored)
  rows = above + earlier + later + below

  require drop.is_place_for(place, drop.fetched[at], rows)

  claim is_before_first(place, later + below)

  prove drop.fetched.find(drop.fetched[at]) == at
  prove every id in above { ids.has(id) }
  prove every id in below { ids.has(id) }
  prove every id in drop.fetched[at + 1..] { drop.has_arrived(id, rows) == stored.has(id) }
  prove every id in drop.fetched[..at] { drop.has_arrived(id, rows) == stored.has(id) }
  prove drop.fetched[at + 1..].first_where(id => drop.has_arrived(id, rows)) == later.first()
  prove drop.fetched[..at].last_where(id => drop.has_arrived(id, rows)) == earlier.last()
  if earlier.last() is some(nearest) {
    prove not above.has(nearest)
    prove every i in 0..earlier.size {
      every j in 0..i { earlier[i] != earlier[j] }
    }

    prove rows.find(nearest) == above.size + earlier.size - 1
    prove rows[above.size + earlier.size..] == later + below
  }

  filter_all(below, id => rows.has(id))
}
