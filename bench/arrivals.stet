// Drops 100,000 items between a list's two rows, and places, stores and confirms each in turn. It
// fails if they land out of order, or if the package's calls take 5 seconds.

import dragdrop {
  Item, Keys, Layout, Payload, Place, Point, Rect, Request, Row, Scene, Session, Target, Terms,
}
import random
import ./report { report }

const count = 100_000
const cards: List<Terms> = [Terms { format: "card", effects: [:move, :copy] }]

// With `last_first`, each item's next arrival is as far away as it can be.
type Order = forward | backward | shuffled | last_first

// Storing a row in a plain list would take far longer than the calls that are being timed.
type LinkedRows { above: Map<Place, Text> }

fn LinkedRows.insert(edit self, id: Text, place: Place) {
  previous = @above.put(place, id) else panic("a place names a row that's below the first")
  @above[:before(id)] = previous
}

fn LinkedRows.ids(self) -> List<Text> {
  var ids = List<Text>(), place = Place.end
  while @above.get(place) is some(id) {
    ids.push(id)
    place = :before(id)
  }

  ids.reversed()
}

fn drop_between_rows(edit session: Session, ids: [Text]) -> List<Request> {
  row = Rect { x: 0.0, y: 0.0, width: 100.0, height: 20.0 }
  rows: List<Row> = [Row { id: "a", bounds: row }, Row { id: "b", bounds: Rect { ..row, y: 20.0 } }]
  var scene = Scene.new()
  scene.add(Target { id: "list", accepts: cards }, Rect { ..row, height: 100.0 }, list: Layout {
    direction: :down,
    rows,
  })

  _ = session.start(Payload { source: "inbox", items: ids.map(id => Item { id, offers: cards }) })
  _ = session.update(scene, Point { x: 0.0, y: 20.0 }, Keys {}, Clock.monotonic())
  session.drop().filter_map(notice => if notice is :fetch(request) { request } else { none })
}

fn time_arrivals(order: Order) {
  ids = List.filled_by(count, number => "card {number}")
  began = Clock.monotonic()
  var session = Session.new(), requests = drop_between_rows(edit session, ids)
  var spent = Clock.monotonic() - began, rng = random.new(1)
  match order {
    :forward => {}
    :backward => requests.reverse()
    :shuffled => rng.shuffle(edit requests)
    :last_first => requests = requests[count - 1..] + requests[..count - 1]
  }

  var rows = LinkedRows { above: Map.of_pairs([(Place.before("b"), "a"), (Place.end, "b")]) }
  for request in requests {
    asked = Clock.monotonic()
    place = session.place_if_unchanged(request) else panic("the request is waiting")
    spent += Clock.monotonic() - asked

    rows.insert(request.item, place)

    stored = Clock.monotonic()
    _ = session.confirm(request)
    spent += Clock.monotonic() - stored
    if spent >= 5s { panic("the calls have taken 5 seconds") }
  }

  if rows.ids() != ["a"] + ids + ["b"] { panic("the items landed out of order") }
  report("{count} landed in order, arriving {order}", spent)
}

fn main() {
  for order in Order.all { time_arrivals(order) }
}
