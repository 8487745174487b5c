// Where to store the items of a drop on a list, when they come in any order and the list changes.

import ./landing { Landing }
import ./rows { Place }

pub data ListDrop {
  // This has the rows as they were at the drop.
  landing: Landing,
  // The items that were asked for, in the payload's order.
  fetched: List<Text>,
}

// `rows` has the ids of the list's rows as they are now.
pub fn ListDrop.place_for(self, item: Text, rows: [Text]) -> Place {
  at = @fetched.find(item) else panic("a request is for an item that was fetched")
  added = Set.of(rows.filter(id => @landing.list.position(id) is none))
  if @fetched[at + 1..].first_where(id => added.has(id)) is some(next) { return :before(next) }

  earlier = @fetched[..at].last_where(id => added.has(id)) else return @landing.place_among(rows)
  position = rows.find(earlier) else panic("what was added is a row")
  Place.before_or_end(rows.get(position + 1))
}
