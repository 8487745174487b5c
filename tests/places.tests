// Where in a list a drop goes.

import dragdrop {
  Direction, Feedback, Keys, Layout, Payload, Place, Point, Rect, Request, Row, Scene, Target,
}
import ./helpers/cards { card, column, list, scene_with, square }
import ./helpers/gestures { hover_at, picked_up, requests_in }

fn shown(place: Place, line: F64) -> Feedback {
  Feedback { badge: :allowed(:move, 1, 1), highlight: "done", place, line }
}

test "the place is before the first row whose middle is beyond the pointer" {
  direction = each(Direction.all)
  var layout = Layout { ..column("a b c"), direction }, scene = Scene.new()
  if direction == :right {
    for edit row in layout.rows { row.bounds = Rect { ..square, x: row.bounds.y, width: 20.0 } }
  }

  scene.add(list("done"), square, list: layout)
  var session = picked_up("todo", [card("milk")])
  for (along, expected) in [
    (9.0, shown(:before("a"), 0.0)),
    (50.0, shown(:end, 60.0)),
    (300.0, shown(:end, 60.0)),
    (10.0, shown(:before("b"), 20.0)),
  ] {
    pointer = if direction == :down {
      Point { x: 1.0, y: along }
    } else {
      Point { x: along, y: 1.0 }
    }

    _ = session.update(scene, pointer, Keys {}, Clock.monotonic())
    expect session.feedback() == expected
  }

  request = Request {
    transfer: 1,
    source: "todo",
    item: "milk",
    target: "done",
    format: "card",
    effect: :move,
    place: :before("b"),
  }

  expect session.drop() == [:dropped("done"), :fetch(request)]
}

test "an empty list's line is at its own near edge" {
  direction = each(Direction.all)
  bounds = each(square, Rect { ..square, x: -7.0, y: 3.0 })
  var scene = Scene.new(), session = picked_up("todo", [card("milk")])
  scene.add(list("done"), bounds, list: Layout { direction, rows: [] })
  hover_at(edit session, scene, 50.0)
  expect session.feedback() == shown(:end, if direction == :down { bounds.y } else { bounds.x })
}

test "the place and the line follow the rows while the pointer is still" {
  var session = picked_up("todo", [card("milk")]), plain = Scene.new()
  hover_at(edit session, scene_with("done", "a b c"), 35.0)
  expect session.feedback() == shown(:before("c"), 40.0)

  plain.add(list("done"), square)
  hover_at(edit session, plain, 35.0)
  expect session.feedback() == Feedback { badge: :allowed(:move, 1, 1), highlight: "done" }

  hover_at(edit session, scene_with("done", "a"), 35.0)
  expect session.feedback() == shown(:end, 20.0)

  hover_at(edit session, scene_with("done", "c b a"), 35.0)
  expect requests_in(session.drop())[0].place == :before("a")
}

test "a list that refuses shows no place and no line" {
  var session = picked_up("todo", [card("milk")])
  hover_at(edit session, scene_with("done", "a b c"), 35.0)
  hover_at(edit session, scene_with("done", "a b c"), 35.0, Keys { alt: true })
  expect session.feedback() == Feedback { badge: :refused }
}

test "the place is in the list that wins, and not in an unwilling one inside it" {
  var scene = scene_with("done", "a b c"), session = picked_up("todo", [card("milk")])
  scene.add(Target { id: "tags" }, square, inside: "done", list: column("red blue"))
  hover_at(edit session, scene, 15.0)
  expect session.feedback() == shown(:before("b"), 20.0)
}

test "rows count in the list's order, wherever they're drawn" {
  rows = [("nowhere", 0.0 / 0.0), ("low", 100.0), ("high", 40.0)].map(((id, y)) => Row {
    id,
    bounds: Rect { ..square, y, height: 20.0 },
  })

  var scene = Scene.new(), session = picked_up("todo", [card("milk")])
  scene.add(list("done"), square, list: Layout { direction: :down, rows })
  hover_at(edit session, scene, 5.0)
  expect session.feedback() == shown(:before("low"), 100.0)

  hover_at(edit session, scene, 110.0)
  expect session.feedback() == shown(:end, 60.0)
}

test "a row doesn't make its list a home" {
  var scene = Scene.new(), session = picked_up("todo", [card("milk")])
  scene.add(list("todo"), Rect { ..square, x: -400.0 }, list: column("milk"))
  scene.add(list("done"), square, list: column("milk"))
  hover_at(edit session, scene, 300.0)
  expect session.drop() is [:dropped("done"), :fetch(Request { item: "milk", effect: :move, .. })]
  expect session.start(Payload { source: "done", items: [card("milk")] }) fails :still_moving(
    "milk"
  )
}

test "a row outside its list's bounds counts, so the line may be outside them too" {
  var scene = Scene.new(), session = picked_up("inbox", [card("x")])
  scene.add(list("done"), Rect { ..square, height: 35.0 }, list: column("a b c"))
  hover_at(edit session, scene, 32.0)
  expect session.feedback() == shown(:before("c"), 40.0)
  expect requests_in(session.drop()) is [Request { item: "x", place: some(:before("c")), .. }]
}
