// Times whole drags in which some of the lists that a program gives are very long. Each takes well
// under a second, and would take minutes if its work grew with the square of the length.

import dragdrop {
  Effect, Item, Keys, Layout, Payload, Point, Rect, Row, Scene, Session, Target, Terms,
}
import ./report { report }

const long = 100_000
const everywhere = Rect { x: 0.0, y: 0.0, width: 1.0, height: 1.0 }

data Sizes {
  items: Size = 2,
  offers: Size = 2,
  offered_effects: Size = 2,
  own_targets: Size = 2,
  homes: Size = 2,
  accepted_formats: Size = 2,
  accepted_effects: Size = 2,
  siblings: Size = 2,
  depth: Size = 2,
  rows: Size = 2,
  // How many of the rows are dragged along with the items, and so are reordered.
  dragged_rows: Size = 0,
}

fn main() {
  time_drag("items", Sizes { items: long })
  time_drag("offers", Sizes { offers: long })
  time_drag("offered effects", Sizes { offered_effects: long })
  time_drag("own targets", Sizes { own_targets: long })
  time_drag("homes", Sizes { homes: long })
  time_drag("accepted formats", Sizes { accepted_formats: long })
  time_drag("accepted effects", Sizes { accepted_effects: long })
  time_drag("siblings", Sizes { siblings: long })
  time_drag("levels", Sizes { depth: long })
  time_drag("rows", Sizes { rows: long })
  time_drag("items and reordered rows", Sizes { items: long, rows: long, dragged_rows: long })
}

// Only the second half of the formats can match, so that no search ends early.
fn terms_of(other_format: Str, formats: Size, effects: Size) -> List<Terms> {
  List.filled_by(formats, at => Terms {
    format: if at < formats / 2 { "{other_format} {at}" } else { "file" },
    effects: List.filled_by(effects, each => if each < effects / 2 { Effect.link } else { :move }),
  })
}

fn row_ids(count: Size) -> List<Text> { List.filled_by(count, at => "row {at}") }

fn payload_of(sizes: Sizes) -> Payload {
  offers = terms_of("offered", sizes.offers, sizes.offered_effects)
  items = List.filled_by(sizes.items, number => Item {
    id: "{number}",
    offers,
    own_targets: List.filled_by(sizes.own_targets, at => "view {at} of {number}"),
    homes: List.filled_by(sizes.homes, at => "home {at} of {number}"),
  })

  reordered = row_ids(sizes.dragged_rows).map(id => Item { id, offers, homes: ["0"] })
  Payload { source: "disk", items: items + reordered }
}

// Only the outermost target is willing, and it's a list.
fn scene_of(sizes: Sizes) -> Scene {
  var scene = Scene.new()
  accepts = terms_of("accepted", sizes.accepted_formats, sizes.accepted_effects)
  rows = row_ids(sizes.rows).map(id => Row { id, bounds: everywhere })
  scene.add(Target { id: "0", accepts }, everywhere, list: Layout { direction: :down, rows })
  for at in 0..sizes.siblings {
    scene.add(Target { id: "sibling {at}" }, everywhere, inside: "0")
  }

  for at in 1..sizes.depth {
    scene.add(Target { id: "{at}", opens: true }, everywhere, inside: "{at - 1}")
  }

  scene
}

fn time_drag(stretched: Str, sizes: Sizes) {
  began = Clock.monotonic()
  scene = scene_of(sizes)
  var session = Session.new(), finished = 0
  payload = payload_of(sizes)
  _ = session.start(payload)
  for keys in [Keys {}, Keys { shift: true }] {
    _ = session.update(scene, Point { x: 0.0, y: 0.0 }, keys, began)
  }

  session.add_item(Item { ..payload.items[0], id: "added" })
  for notice in session.drop() {
    :fetch(request) = notice else continue
    if session.place_if_unchanged(request) is none { panic("the request is waiting") }
    finished += session.confirm(request).count(reply => reply is :finished(_))
  }

  report("{finished} finished with many {stretched}", Clock.monotonic() - began)
}
