// Homes and own targets that aren't in the scene at the pick-up.

import dragdrop { Feedback, Item, Notice, Payload, Point, Scene, Session, Target }
import tasks
import ./helpers/cards { card, list }
import ./helpers/desktop { span }
import ./helpers/gestures { Spot, move_to, picked_up, requests_in }

// Puts the pointer over the last of these targets, which are side by side.
fn hover_last(edit session: Session, targets: [Target]) -> List<Notice> {
  var scene = Scene.new()
  for at, target in targets { scene.add(target, span(F64(at), F64(at + 1))) }
  move_to(edit session, Spot { scene, pointer: Point { x: F64(targets.size - 1), y: 0.0 } })
}

fn photos() -> Item { Item { ..card("photos"), own_targets: ["photos", "trips"] } }

test "a home that opens during the drag refuses a move" {
  docs = Target { ..list("docs"), opens: true }
  var session = picked_up("search", [Item { ..card("a"), homes: ["docs", "docs pane"] }])
  _ = hover_last(edit session, [docs])
  _ = tasks.sleep(700ms)
  expect hover_last(edit session, [docs]) == [:open("docs")]

  _ = hover_last(edit session, [docs, list("docs pane")])
  expect session.feedback() == Feedback { badge: :refused }
  expect session.drop() == [:left("docs pane")]
}

test "a subfolder that opens while its folder is moving takes no drop" {
  var session = picked_up("finder", [photos()])
  _ = hover_last(edit session, [list("archive")])
  expect requests_in(session.drop()).size == 1

  _ = session.start(Payload { source: "finder", items: [card("x")] })
  expect hover_last(edit session, [list("archive"), list("trips")]) == []
  expect session.feedback() == Feedback { badge: :refused }
}

test "a folder can't be picked up while a subfolder that has closed is receiving" {
  var session = picked_up("finder", [card("x")])
  _ = hover_last(edit session, [list("archive"), list("trips")])
  expect requests_in(session.drop()).map(request => request.target) == ["trips"]

  _ = hover_last(edit session, [list("archive")])
  expect session.start(Payload { source: "finder", items: [photos()] }) fails :still_receiving(
    "photos"
  )
}
