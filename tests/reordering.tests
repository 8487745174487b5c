// Drags a list's own rows to another place in it.

import dragdrop {
  Feedback, Item, Keys, Outcome, Payload, Place, Rect, Request, Scene, Target, Terms,
}
import ./helpers/cards { card, cards_called, column, list, scene_with, square }
import ./helpers/gestures { hover_at, picked_up, requests_in }

fn moving(taken: Size, offered: Size, highlight: Str, place: Place, line: F64) -> Feedback {
  Feedback { badge: :allowed(:move, taken, offered), highlight, place, line }
}

test "rows are reordered in the list's order, with no transfer" {
  var scene = Scene.new(), session = picked_up("todo", cards_called("d a"))
  scene.add(list("board"), square)
  scene.add(list("todo"), square, inside: "board", list: column("a b c d"))
  hover_at(edit session, scene, 35.0)
  expect session.feedback() == moving(2, 2, "todo", :before("c"), 40.0)
  expect session.drop()
    == [:dropped("todo"), :left("board"), :reorder("todo", ["a", "d"], :before("c"))]
  expect session.abandon(1) == []

  expect session.start(Payload { source: "todo", items: [card("a")] }) == []
  hover_at(edit session, scene_with("done", ""), 0.0)
  expect requests_in(session.drop())[0].transfer == 1
}

test "putting a row back where it was is a cancel" {
  var session = picked_up("todo", [card("b")])
  hover_at(edit session, scene_with("todo", "a b c d"), each(15.0, 45.0))
  expect session.feedback() == Feedback { badge: :refused }
  expect session.drop() == [:left("todo")]
}

test "a row that's copied to its own list is fetched, and not reordered" {
  var session = picked_up("todo", [card("b")])
  hover_at(edit session, scene_with("todo", "a b c d"), 15.0, Keys { control: true })
  expect session.feedback()
    == Feedback { badge: :allowed(:copy, 1, 1), highlight: "todo", place: :before("b"), line: 20.0 }
  expect session.drop() is [:dropped("todo"), :fetch(Request { item: "b", effect: :copy, .. })]
}

test "the place passes over a row that's being reordered, and the line stays put" {
  var session = picked_up("todo", cards_called("a c"))
  hover_at(edit session, scene_with("todo", "a b c d"), 45.0)
  expect session.feedback() == moving(2, 2, "todo", :before("d"), 40.0)
  expect session.drop() == [:dropped("todo"), :reorder("todo", ["a", "c"], :before("d"))]
}

test "what's reordered follows the rows while the pointer is still" {
  var session = picked_up("todo", cards_called("a b"))
  for (rows, expected) in [
    ("a b c", Feedback { badge: :refused }),
    ("c a b", moving(2, 2, "todo", :before("c"), 0.0)),
    ("c b", moving(1, 2, "todo", :before("c"), 0.0)),
    ("c", Feedback { badge: :refused }),
  ] {
    hover_at(edit session, scene_with("todo", rows), 5.0)
    expect session.feedback() == expected
  }
}

test "a row that the list can't take by move stays where it is" {
  pinned = Item { id: "a", offers: [Terms { format: "card", effects: [:copy] }] }
  var session = picked_up("todo", [pinned, card("c")])
  hover_at(edit session, scene_with("todo", "a b c"), 5.0, Keys { shift: true })
  expect session.feedback() == moving(1, 2, "todo", :before("a"), 0.0)
  expect session.drop() == [:dropped("todo"), :reorder("todo", ["c"], :before("a"))]
}

test "one drop can reorder an item, fetch another and leave a third behind" {
  items = [("x", "mail"), ("c", "docs"), ("z", "docs")].map(((id, home)) => Item {
    ..card(id),
    homes: [home],
  })

  var scene = Scene.new(), session = picked_up("search", items)
  scene.add(Target { ..list("docs"), needs_all: true }, square, list: column("a b c"))
  hover_at(edit session, scene, 5.0)
  expect session.feedback() == moving(2, 3, "docs", :before("a"), 0.0)

  request = Request {
    transfer: 1,
    source: "search",
    item: "x",
    target: "docs",
    format: "card",
    effect: :move,
    place: :before("a"),
  }

  expect session.drop()
    == [:dropped("docs"), :reorder("docs", ["c"], :before("a")), :fetch(request)]
  outcome = Outcome {
    transfer: 1,
    source: "search",
    received: ["x"],
    left_behind: ["z"],
    reordered: ["c"],
  }

  expect session.confirm(request) == [:remove("search", "x"), :finished(outcome)]
}

fn files() -> Scene {
  var scene = scene_with("files", "a photos c")
  scene.add(list("photos"), Rect { ..square, y: 25.0, height: 10.0 }, inside: "files")
  scene
}

test "a target inside a list takes a drop with no place" {
  var session = picked_up("files", [card("c")])
  hover_at(edit session, files(), 30.0)
  expect session.feedback() == Feedback { badge: :allowed(:move, 1, 1), highlight: "photos" }

  hover_at(edit session, files(), 22.0)
  expect session.feedback() == moving(1, 1, "files", :before("photos"), 20.0)
}

test "a folder is refused over itself, and can be reordered" {
  var session = picked_up("files", [Item { ..card("photos"), own_targets: ["photos"] }])
  hover_at(edit session, files(), 30.0)
  expect session.feedback() == Feedback { badge: :refused }

  hover_at(edit session, files(), 55.0)
  expect session.feedback() == moving(1, 1, "files", :end, 60.0)
}

test "a reordered folder isn't tied up while the rest of its drop is fetched" {
  photos = Item { ..card("photos"), own_targets: ["photos"], homes: ["files"] }
  var session = picked_up("search", [photos, card("x")])
  hover_at(edit session, files(), 55.0)
  expect requests_in(session.drop()).map(request => request.item) == ["x"]
  expect session.start(Payload { source: "search", items: [photos] }) == []

  _ = session.start(Payload { source: "files", items: [card("c")] })
  hover_at(edit session, files(), 30.0)
  expect session.feedback().highlight == "photos"
}
