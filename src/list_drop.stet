// Where to store the items of a drop on a list, when they come in any order and the list changes.

part list_drop_laws

import sorted
import ./landing { Landing }
import ./notice { Answer }
import ./order { is_before_first, lifted, staying }
import ./rows { Place }

pub type ListDrop {
  // This has the rows as they were at the drop.
  pub readonly landing: Landing,
  // The landing's place, which can take as long to find as the list is.
  place: Place,
  // The items that were asked for, in the payload's order.
  pub readonly fetched: List<Text>,
  positions: Map<Text, Size>,
  // Each of those items' answers so far, by its position.
  answers: List<Answer?>,
  // An index of `answers`, for finding the next stored item without a search. The claims keep the
  // two in step.
  stored: sorted.SortedMap<Int, ()>,
}
  claim is_before_first(@place, @below())
  claim every position, id in @fetched { @positions.get(id) == position }
  claim every id, position in @positions { position < @fetched.size and @fetched[position] == id }
  claim @answers.size == @fetched.size
  claim @stored.is_valid() and every entry in @stored.entries() { 0 <= entry.key < @fetched.size }
  claim every position, id in @fetched { @stored.has(position) == @is_stored(id) }

pub fn ListDrop.new(take landing: Landing, take fetched: List<Text>) -> ListDrop {
  proved require fetched.all_distinct(id => id)

  claim identical(result.landing, old landing) and result.fetched == old fetched
  claim result.is_unanswered()

  var positions = Map<Text, Size>()
  positions.reserve(fetched.size)
  for position, id in fetched { positions[id] = position }

  answers: List<Answer?> = List.filled(fetched.size, none)
  ListDrop {
    place: landing.place(),
    landing,
    fetched,
    positions,
    answers,
    stored: sorted.SortedMap.new(),
  }
}

pub fn ListDrop.record(edit self, item: Text, answer: Answer) {
  proved require @fetched.has(item) and @answer_to(item) is none
  claim @has_recorded(old self, item, answer)

  position = @position(item)
  @answers[position] = answer
  if answer == :confirmed and @landing.list.position(item) is none { _ = @stored.put(position, ()) }
}

pub fn ListDrop.answer_to(self, item: Text) -> Answer? { @answers[try @positions.get(item)] }

fn ListDrop.position(self, item: Text) -> Size {
  proved require @fetched.has(item)
  claim never panics
  claim result == @fetched.find(item)

  @positions.get(item) else panic("a request is for an item that was fetched")
}

// What `place_for` says if the only rows that have changed are the items that were confirmed.
pub fn ListDrop.place_if_unchanged(self, item: Text) -> Place {
  proved require @fetched.has(item)
  claim never panics
  claim @is_place_if_unchanged(result, item)

  next = @stored.iter().greater_than(@position(item)).first() else return @place
  :before(@fetched[next.key])
}

// `rows` has the ids of the list's rows as they are now.
pub fn ListDrop.place_for(self, item: Text, rows: [Text]) -> Place {
  proved require @fetched.has(item)
  claim never panics
  claim @is_place_for(result, item, rows)

  at = @position(item)
  added = Set.of(rows.filter(id => @landing.list.position(id) is none))
  prove every id: Text { @is_arrival(id, added) == @has_arrived(id, rows) }
  prove @fetched[at + 1..].find_where(id => @is_arrival(id, added))
    == @fetched[at + 1..].find_where(id => @has_arrived(id, rows))
  prove @fetched[..at].find_last_where(id => @is_arrival(id, added))
    == @fetched[..at].find_last_where(id => @has_arrived(id, rows))
  if @fetched[at + 1..].first_where(id => @is_arrival(id, added)) is some(next) {
    return :before(next)
  }

  earlier =
    @fetched[..at].last_where(id => @is_arrival(id, added)) else return @landing.place_among(rows)
  position = rows.find(earlier) else panic("what was added is a row")
  Place.before_or_end(rows.get(position + 1))
}

// If a declined item has been added to the list, something else put it there, so it says nothing
// about the line.
inline fn ListDrop.is_arrival(self, id: Text, added: Set<Text>) -> Bool {
  added.has(id) and @answer_to(id) != :declined
}

// The claims above are written in terms of these definitions.

pub spec fn ListDrop.is_place_for(self, place: Place, item: Text, rows: [Text]) -> Bool {
  at = @fetched.find(item) else return false
  if @fetched[at + 1..].first_where(id => @has_arrived(id, rows)) is some(next) {
    return place == :before(next)
  }

  if @fetched[..at].last_where(id => @has_arrived(id, rows)) is some(earlier) {
    return rows.find(earlier) is some(position) and is_before_first(place, rows[position + 1..])
  }

  is_before_first(place, lifted(@below(), rows))
}

pub spec fn ListDrop.is_place_if_unchanged(self, place: Place, item: Text) -> Bool {
  at = @fetched.find(item) else return false
  is_before_first(place, @fetched[at + 1..].filter(id => @is_stored(id)) + @below())
}

// The rows that end up above the fetched items: those that stay there, and then the reordered ones.
spec fn ListDrop.above(self) -> [Text] {
  ids = @landing.list.ids()
  staying(ids[..@landing.gap], @landing.at_home) + lifted(ids, @landing.at_home)
}

// The rows that were below the line at the drop, and stay there.
spec fn ListDrop.below(self) -> [Text] {
  staying(@landing.list.ids()[@landing.gap..], @landing.at_home)
}

// An item that was already a row at the drop can't mark a place, even once it's confirmed.
spec fn ListDrop.is_stored(self, id: Text) -> Bool {
  @positions.get(id) is some(position)
    and @answers[position] == :confirmed
    and not @landing.list.ids().has(id)
}

pub spec fn ListDrop.is_unanswered(self) -> Bool {
  every id: Text { @answer_to(id) is none }
}

// This is the same drop, with one more answer.
pub spec fn ListDrop.has_recorded(self, before: ListDrop, item: Text, answer: Answer) -> Bool {
  identical(@landing, before.landing) and @fetched == before.fetched and every id: Text {
    @answer_to(id) == if id == item { some(answer) } else { before.answer_to(id) }
  }
}

spec fn ListDrop.has_arrived(self, id: Text, rows: [Text]) -> Bool {
  rows.has(id) and not @landing.list.ids().has(id) and @answer_to(id) != :declined
}
