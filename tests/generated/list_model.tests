// Makes generated drops on a small list, which does just what it's told.

import dragdrop { Effect, Feedback, Item, Keys, Notice, Outcome, Place, Session, Terms }
import sim
import ../helpers/cards { cards_called, ids, put_at, scene_with }
import ../helpers/gestures { hover_at, picked_up, requests_in }

// Some of these words, in any order.
fn some_of(words: Str, at_least: Int) -> List<Text> {
  var left = ids(words)
  List.filled_by(at_least + Sim.below(left.size - at_least), _ => left.remove(Sim.below(left.size)))
}

type Drop { rows: List<Text>, items: List<Item>, y: Int, effect: Effect }

fn some_drop(effect: Effect) -> Drop {
  rows = some_of("a b c d e f", at_least: 0)
  items = some_of("a b c d x y z", at_least: 1).map(id => Item {
    id,
    offers: [Terms { format: "card", effects: if Sim.below(6) == 5 { [] } else { [effect] } }],
    homes: if rows.has(id) == (Sim.below(6) < 5) { ["docs"] } else { [] },
  })

  Drop { rows, items, y: 5 * Sim.below(4 * rows.size + 4), effect }
}

// The last few items may be added once the pointer is there, which should make no difference.
fn Drop.session(self) -> Session {
  picked = @items.size - if Sim.below(2) == 0 { 0 } else { Sim.below(@items.size + 1) }
  var session = picked_up("search", @items[..picked])
  keys = Keys { control: @effect == :copy }
  hover_at(edit session, scene_with("docs", @rows.join(" ")), F64(@y), keys)
  for item in @items[picked..] { session.add_item(item) }
  session
}

// The model.

fn Drop.taken(self, is_at_home: Bool) -> List<Text> {
  @items
    .filter(item => item.offers[0].effects.has(@effect))
    .filter(item => is_at_home == (@effect == :move and item.homes.has("docs")))
    .map(item => item.id)
}

fn Drop.fetched(self) -> List<Text> { @taken(is_at_home: false) }

fn Drop.reordered(self) -> List<Text> { @taken(is_at_home: true).filter(id => @rows.has(id)) }

fn Drop.rows_above(self) -> Int { min((@y + 10) / 20, @rows.size) }

fn Drop.place_for(self, item: Text, rows: [Text], declined: [Text]) -> Place {
  arrived = @fetched()
    .filter(id => not declined.has(id))
    .filter(id => id == item or (rows.has(id) and not @rows.has(id)))
  at = arrived.find(item) else panic("only a fetched item is asked about")
  if arrived.get(at + 1) is some(next) { return :before(next) }
  earlier = arrived.get(at - 1) else return @place_in(rows)
  before_first(rows.split_where(id => id == earlier)[1])
}

fn Drop.place_in(self, rows: [Text]) -> Place {
  before_first(@rows[@rows_above()..].filter(id => rows.has(id) and not @reordered().has(id)))
}

fn before_first(rows: [Text]) -> Place {
  if rows.first() is some(id) { :before(id) } else { :end }
}

// Someone else adds, moves or removes a row, which may have the id of an item that's on its way.
fn disturb(edit rows: List<Text>) {
  id = sim.one_of(ids("a b c d e f n x y"))
  rows.retain(row => row != id)
  if Sim.below(2) == 1 { rows.insert(Sim.below(rows.size + 1), id) }
}

test "a drop on a list shows, tells and answers what the model does" (is_copy: Bool) {
  drop = some_drop(if is_copy { :copy } else { :move })
  place = drop.place_in(drop.rows)
  lifted = drop.rows.filter(id => drop.reordered().has(id))
  var session = drop.session(), rows = put_at(drop.rows, lifted, place)
  if drop.fetched().is_empty() and rows == drop.rows {
    expect session.feedback() == Feedback { badge: :refused } and session.drop() == [:left("docs")]
    return
  }

  expect session.feedback() == Feedback {
    badge: :allowed(drop.effect, drop.fetched().size + lifted.size, drop.items.size),
    highlight: "docs",
    place,
    line: F64(drop.rows_above() * 20),
  }

  notices = session.drop()
  var waiting = requests_in(notices), told: List<Notice> = [:dropped("docs")]
  if not lifted.is_empty() { told.push(:reorder("docs", lifted, place)) }
  expect notices == told + waiting.map(request => Notice.fetch(request))
  expect waiting.map(request => request.item) == drop.fetched()

  var declined = List<Text>()
  while not waiting.is_empty() {
    for _ in 0..Sim.below(4) { disturb(edit rows) }
    request = waiting.remove(Sim.below(waiting.size))
    expected = drop.place_for(request.item, rows, declined)
    expect request.place == place and session.place_for(request, rows) == expected

    if Sim.below(3) == 2 {
      declined.push(request.item)
      told = session.decline(request)
    } else {
      rows = put_at(rows, [request.item], expected)
      told = session.confirm(request)
    }
  }

  if drop.fetched().is_empty() { return }
  received = drop.fetched().filter(id => not declined.has(id))
  expect told.last() == :finished(Outcome {
    transfer: 1,
    source: "search",
    received,
    left_behind: drop.items.map(item => item.id).filter(id => not (received + lifted).has(id)),
    reordered: drop.reordered(),
  })
}

// This one knows nothing of the model.
test "what's dropped lands together at the line, however it arrives" (is_copy: Bool) {
  drop = some_drop(if is_copy { :copy } else { :move })
  var session = drop.session(), rows = copy drop.rows, lifted = List<Text>()
  line = session.feedback().line else return
  notices = session.drop()
  for notice in notices {
    :reorder(_, items, place) = notice else continue
    rows = put_at(rows, items, place)
    lifted += items
  }

  expect rows.sorted() == drop.rows.sorted()

  // A list has one row for each id, so it declines an item that it already has.
  var waiting = requests_in(notices)
  stored = waiting.map(request => request.item).filter(id => not rows.has(id))
  while not waiting.is_empty() {
    request = waiting.remove(Sim.below(waiting.size))
    expect session.place_if_unchanged(request) == session.place_for(request, rows)
    if not stored.has(request.item) {
      _ = session.decline(request)
      continue
    }

    place = session.place_for(request, rows) else panic("the request is waiting")
    rows = put_at(rows, [request.item], place)
    _ = session.confirm(request)
  }

  above = (line / 20.0).to_int() else panic("the line is at a row's edge")
  expect rows
    == drop.rows[..above].filter(id => not lifted.has(id))
      + lifted
      + stored
      + drop.rows[above..].filter(id => not lifted.has(id))
}

test "a declined item that's put anywhere in the list moves none of the others" {
  items = ids("x y z")
  gap = each(0..=2)
  var session = picked_up("inbox", cards_called("x y z"))
  var rows = ids("a b")
  var declined = List<Text>()
  hover_at(edit session, scene_with("docs", "a b"), F64(gap * 20))
  var waiting = requests_in(session.drop())
  while not waiting.is_empty() {
    request = waiting.remove(each(0..waiting.size))
    if each(false, true) {
      _ = session.decline(request)
      declined.push(request.item)
      rows.insert(each(0..=rows.size), request.item)
    } else {
      place = session.place_for(request, rows) else panic("the request is waiting")
      rows = put_at(rows, [request.item], place)
      _ = session.confirm(request)
    }
  }

  expected = ids("a b")[..gap] + items + ids("a b")[gap..]
  expect rows.filter(id => not declined.has(id)) == expected.filter(id => not declined.has(id))
}
