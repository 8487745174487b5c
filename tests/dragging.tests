import dragdrop { Feedback, Item, Keys, Options, Payload, Point, Scene, Session }
import tasks
import ./helpers/cards { card, list }
import ./helpers/desktop {
  dragging, file, folder, from_disk, on_bin, on_label, on_photos, on_trips, on_window, outside,
  point_at, span,
}
import ./helpers/gestures { hover, picked_up, requests_in }

test "between drags, nothing is shown and nobody is told anything" {
  var session = Session.new()
  expect point_at(edit session, on_photos) == [] and session.cancel() == []
  expect session.feedback() == Feedback { badge: :hidden }
}

test "the feedback follows the pointer" {
  var session = dragging([file("a")])
  expect point_at(edit session, on_photos) == [:entered("window"), :entered("photos")]
  expect session.feedback()
    == Feedback { badge: :allowed(:move, 1, 1), highlight: "photos", opening: "photos" }

  expect point_at(edit session, on_label) == [:left("photos"), :entered("label")]
  expect session.feedback().highlight == "window"

  expect point_at(edit session, outside) == [:left("label"), :left("window")]
  expect session.feedback() == Feedback { badge: :refused }
}

test "a key can change the winner while the pointer is still" {
  var session = dragging([file("a"), file("locked", [:copy])])
  _ = point_at(edit session, on_bin)
  expect session.feedback() == Feedback { badge: :allowed(:move, 1, 2), highlight: "bin" }

  expect point_at(edit session, on_bin, Keys { control: true }) == []
  expect session.feedback() == Feedback { badge: :allowed(:copy, 2, 2), highlight: "window" }
}

test "a target that changes its terms under a still pointer isn't entered again" {
  var session = dragging([file("a")]), scene = Scene.new()
  _ = point_at(edit session, on_window)
  scene.add(folder("window", [:link]), span(0.0, 100.0))
  expect session.update(scene, Point { x: on_window, y: 5.0 }, Keys {}, Clock.monotonic()) == []
  expect session.feedback().badge == :allowed(:link, 1, 1)
}

test "a session reads the keys by its convention" {
  var session = Session.new(Options { convention: :mac })
  _ = session.start(from_disk([file("a")]))
  _ = point_at(edit session, on_photos, Keys { alt: true })
  expect session.feedback().badge == :allowed(:copy, 1, 1)
}

test "a folder can't reach itself or what's inside it" {
  var session = dragging([file("a"), Item { ..file("album"), own_targets: ["photos"] }])
  expect point_at(edit session, each(on_photos, on_trips)) == [:entered("window")]
  expect session.feedback().highlight == "window"
}

test "targets are left when the drag is canceled, is replaced, or loses its scene" {
  var session = dragging([file("a")])
  _ = point_at(edit session, on_photos)
  notices = match each(0..3) {
    0 => session.cancel()
    1 => session.start(from_disk([file("b")]))
    else => session.update(Scene.new(), Point { x: on_photos, y: 5.0 }, Keys {}, Clock.monotonic())
  }

  expect notices == [:left("photos"), :left("window")]
  expect session.feedback().highlight is none and session.cancel() == []
}

test "a payload with a repeated id is refused, and the drag before it ends" {
  var session = dragging([file("a")])
  _ = point_at(edit session, on_photos)
  expect session.start(from_disk([file("b"), file("c"), file("b")])) fails :duplicate_item("b")
  expect session.feedback() == Feedback { badge: :hidden } and session.wake_at() is none
}

test "after any refusals, the next call tells the earlier drag's targets, once, and opens nothing" {
  var session = dragging([file("moving")])
  _ = point_at(edit session, on_bin)
  requests = requests_in(session.drop())
  _ = session.start(from_disk([file("a")]))
  _ = point_at(edit session, on_photos)

  items: List<Item> =
    each([file("b"), file("b")], [file("moving")], [Item { ..file("b"), own_targets: ["bin"] }])
  for _ in 0..each(1, 2) { expect session.start(from_disk(items)) fails _ }
  _ = tasks.sleep(1s)
  notices = match each(0..4) {
    0 => point_at(edit session, on_photos)
    1 => session.drop()
    2 => session.cancel()
    else => session.start(from_disk([file("b")]))
  }

  expect notices == [:left("photos"), :left("window")] and session.cancel() == []
  expect session.confirm(requests[0]).first() == :remove("disk", "moving")
}

test "letting go after a refused pick-up doesn't drop the drag before it" {
  var session = picked_up("todo", [card("milk")])
  _ = hover(edit session, [list("bin")])
  expect session.start(Payload {
    source: "todo",
    items: [card("eggs"), card("eggs")],
  }) fails :duplicate_item("eggs")

  shown = session.feedback()
  expect hover(edit session, [list("bin")]) + session.drop() == [:left("bin")]
  expect shown == Feedback { badge: :hidden }
}
