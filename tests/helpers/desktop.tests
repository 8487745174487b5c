// A small desktop for the tests to drag over. Only x matters.

import dragdrop { Effect, Item, Keys, Notice, Payload, Point, Rect, Scene, Session, Target, Terms }
import ./gestures { Spot, move_to, picked_up }

pub const on_window = 5.0
pub const on_photos = 15.0
pub const on_trips = 25.0
pub const on_bin = 55.0
pub const on_label = 75.0
pub const outside = 200.0

pub fn span(from: F64, to: F64) -> Rect { Rect { x: from, y: 0.0, width: to - from, height: 10.0 } }

pub fn folder(id: Str, effects: [Effect] = [:move, :copy, :link]) -> Target {
  Target { id, accepts: [Terms { format: "file", effects }] }
}

pub fn desktop() -> Scene {
  var scene = Scene.new()
  scene.add(folder("window"), span(0.0, 100.0))
  scene.add(Target { ..folder("photos"), opens: true }, span(10.0, 40.0), inside: "window")
  scene.add(Target { ..folder("trips"), opens: true }, span(20.0, 30.0), inside: "photos")
  scene.add(folder("bin", [:move]), span(50.0, 60.0), inside: "window")
  scene.add(Target { id: "label" }, span(70.0, 80.0), inside: "window")
  scene
}

pub fn file(id: Str, effects: [Effect] = [:move, :copy, :link]) -> Item {
  Item { id, offers: [Terms { format: "file", effects }] }
}

pub fn from_disk(items: [Item]) -> Payload { Payload { source: "disk", items } }

pub fn dragging(items: [Item]) -> Session { picked_up("disk", items) }

pub fn desktop_at(x: F64) -> Spot { Spot { scene: desktop(), pointer: Point { x, y: 5.0 } } }

pub fn point_at(edit session: Session, x: F64, keys: Keys = Keys {}) -> List<Notice> {
  move_to(edit session, desktop_at(x), keys)
}
