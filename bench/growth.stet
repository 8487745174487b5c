// Makes each list that a program can give very long, one at a time, and times a whole drag. Each
// takes well under a second, and would take minutes if its work grew with the square of the length.

import dragdrop {
  Effect, Item, Keys, Layout, Payload, Point, Rect, Row, Scene, Session, Target, Terms,
}

const long = 100_000
const everywhere = Rect { x: 0.0, y: 0.0, width: 1.0, height: 1.0 }

type Part =
  | items
  | offers
  | offered_effects
  | own_targets
  | homes
  | accepted_formats
  | accepted_effects
  | siblings
  | depth
  | rows
  // Many items are fetched to a list whose many rows are all reordered.
  | items_and_rows

fn size_of(part: Part, stretched: Part) -> Size {
  if part == stretched or (stretched == :items_and_rows and part is :items | :rows) {
    long
  } else {
    2
  }
}

// Only the second half of the formats can match, so that no search ends early.
fn terms_of(other_format: Str, formats: Size, effects: Size) -> List<Terms> {
  List.filled_by(formats, at => Terms {
    format: if at < formats / 2 { "{other_format} {at}" } else { "file" },
    effects: List.filled_by(effects, each => if each < effects / 2 { Effect.link } else { :move }),
  })
}

fn row_ids(stretched: Part) -> List<Text> {
  List.filled_by(size_of(:rows, stretched), at => "row {at}")
}

fn payload_of(stretched: Part) -> Payload {
  offers = terms_of("offered", size_of(:offers, stretched), size_of(:offered_effects, stretched))
  items = List.filled_by(size_of(:items, stretched), number => Item {
    id: "{number}",
    offers,
    own_targets: List.filled_by(size_of(:own_targets, stretched), at => "view {at} of {number}"),
    homes: List.filled_by(size_of(:homes, stretched), at => "home {at} of {number}"),
  })

  reordered = if stretched == :items_and_rows { row_ids(stretched) } else { [] }
  Payload { source: "disk", items: items + reordered.map(id => Item { id, offers, homes: ["0"] }) }
}

// Only the outermost target is willing, and it's a list.
fn scene_of(stretched: Part) -> Scene {
  var scene = Scene.new()
  accepts = terms_of(
    "accepted",
    size_of(:accepted_formats, stretched),
    size_of(:accepted_effects, stretched),
  )
  rows = row_ids(stretched).map(id => Row { id, bounds: everywhere })
  scene.add(Target { id: "0", accepts }, everywhere, list: Layout { direction: :down, rows })
  for at in 0..size_of(:siblings, stretched) {
    scene.add(Target { id: "sibling {at}" }, everywhere, inside: "0")
  }

  for at in 1..size_of(:depth, stretched) {
    scene.add(Target { id: "{at}", opens: true }, everywhere, inside: "{at - 1}")
  }

  scene
}

fn main() {
  for part in Part.all {
    began = Clock.monotonic()
    scene = scene_of(part)
    var session = Session.new(), finished = 0
    payload = payload_of(part)
    _ = session.start(payload)
    for keys in [Keys {}, Keys { shift: true }] {
      _ = session.update(scene, Point { x: 0.0, y: 0.0 }, keys, began)
    }

    session.add_item(Item { ..payload.items[0], id: "added" })
    for notice in session.drop() {
      :fetch(request) = notice else continue
      if session.place_if_unchanged(request) is none { panic("the request is waiting") }
      finished += session.confirm(request).count(reply => reply is :finished(_))
    }

    Console.print("{finished} finished with many {part.name}: {Clock.monotonic() - began}")
    _ = Stdout.flush()  // If the next one never ends, the report shows how far this got.
  }
}
