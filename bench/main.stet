// Times each stage of some large drags.

import dragdrop { Item, Keys, Layout, Payload, Point, Rect, Row, Scene, Session, Target, Terms }
import ./report { report }

const count = 100_000
const files: List<Terms> = [Terms { format: "text/uri-list", effects: [:move, :copy, :link] }]

fn main() {
  move_among_folders()
  reach_converter()
  drag_over_list()
  add_items()
}

fn lap(edit since: MonotonicTime, stage: Str, calls: Int = 1) {
  report(stage, (Clock.monotonic() - since) / calls)
  since = Clock.monotonic()
}

// Moves 100,000 files, in a scene of 100,000 folders.
fn move_among_folders() {
  var since = Clock.monotonic(), scene = Scene.new(), session = Session.new()
  scene.add(Target { id: "list" }, Rect { x: 0.0, y: 0.0, width: 100.0, height: F64(count) })
  for row in 0..count {
    bounds = Rect { x: 0.0, y: F64(row), width: 100.0, height: 1.0 }
    scene.add(Target { id: "folder {row}", accepts: files }, bounds, inside: "list")
  }

  lap(edit since, "build the scene")

  items = List.filled_by(count, number => Item { id: "file {number}", offers: files })
  _ = session.start(Payload { source: "disk", items })
  lap(edit since, "pick up")

  for row in 0..100 {
    _ = session.update(scene, Point { x: 0.0, y: F64(row) }, Keys {}, since)
  }

  lap(edit since, "move to another target", calls: 100)

  for x in 0..100 {
    _ = session.update(scene, Point { x: F64(x), y: 99.0 }, Keys {}, since)
  }

  lap(edit since, "move within a target", calls: 100)

  notices = session.drop()
  lap(edit since, "drop")

  others = List.filled_by(count, at => Item { id: "file {at}", offers: files, homes: ["folder 0"] })
  _ = session.start(Payload { source: "camera", items: others })
  lap(edit since, "pick up more while those are on their way")

  var removed = 0
  for notice in notices {
    if notice is :fetch(request) {
      removed += session.confirm(request).count(reply => reply is :remove(_, _))
    }
  }

  lap(edit since, "confirm and remove {removed}")
}

// Drags pictures onto a converter that lists every format that it knows.
fn reach_converter() {
  var scene = Scene.new(), session = Session.new()
  accepts = List.filled_by(1_000, number => Terms { ..files[0], format: "image/x-{number}" })
  scene.add(Target { id: "converter", accepts }, Rect { x: 0.0, y: 0.0, width: 1.0, height: 1.0 })
  items =
    List.filled_by(10_000, number => Item { id: "{number}", offers: [accepts[number % 1_000]] })
  _ = session.start(Payload { source: "disk", items })

  var since = Clock.monotonic()
  _ = session.update(scene, Point { x: 0.0, y: 0.0 }, Keys {}, since)
  lap(edit since, "match 10,000 items with 1,000 formats, {session.feedback().badge}")
}

// Reorders one of 100,000 rows, then nearly all of them, and then places a new one.
fn drag_over_list() {
  row_ids = List.filled_by(count, number => "file {number}")
  rows = List.filled_by(count, at => Row {
    id: row_ids[at],
    bounds: Rect { x: 0.0, y: F64(at), width: 100.0, height: 1.0 },
  })

  var since = Clock.monotonic(), scene = Scene.new(), session = Session.new()
  bounds = Rect { x: 0.0, y: 0.0, width: 100.0, height: F64(count + 1) }
  scene.add(Target { id: "list", accepts: files }, bounds, list: Layout { direction: :down, rows })
  lap(edit since, "add a list to a scene")

  bottom = Point { x: 0.0, y: F64(count) }
  for dragged in [1, count - 1] {
    items = row_ids[..dragged].map(id => Item { id, offers: files })
    _ = session.start(Payload { source: "list", items })
    since = Clock.monotonic()
    _ = session.update(scene, bottom, Keys {}, since)
    lap(edit since, "reach the list with {dragged} of its rows")

    for above in reverse 0..100 {
      _ = session.update(scene, Point { x: 0.0, y: F64(count - above) }, Keys {}, since)
      if session.feedback().badge == :hidden { panic("the drag is still going") }
    }

    lap(edit since, "move within the list, and get the feedback", calls: 100)

    for notice in session.drop() {
      if notice is :reorder(_, reordered, _) { lap(edit since, "reorder {reordered.size}") }
    }
  }

  _ = session.start(Payload { source: "disk", items: [Item { id: "new", offers: files }] })
  _ = session.update(scene, Point { x: 0.0, y: 0.0 }, Keys {}, since)
  for notice in session.drop() {
    :fetch(request) = notice else continue
    since = Clock.monotonic()
    place = session.place_for(request, row_ids) else panic("the request is waiting")
    lap(edit since, "ask for a place, {place}")
  }
}

// Adds to a small drag, and to one of 100,000 items.
fn add_items() {
  var scene = Scene.new()
  scene.add(Target { id: "tray", accepts: files }, Rect { x: 0.0, y: 0.0, width: 1.0, height: 1.0 })
  for (picked, added) in [(1, 1_000), (count, 100)] {
    var session = Session.new()
    items = List.filled_by(picked, number => Item { id: "file {number}", offers: files })
    _ = session.start(Payload { source: "disk", items })
    _ = session.update(scene, Point { x: 0.0, y: 0.0 }, Keys {}, Clock.monotonic())

    var since = Clock.monotonic()
    for number in picked..picked + added {
      session.add_item(Item { id: "file {number}", offers: files })
    }

    lap(edit since, "add an item, up to {session.feedback().badge}", calls: added)
  }
}
