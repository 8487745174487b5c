// Drags to and from the targets where an item already lives.

import dragdrop { Feedback, Item, Keys, Outcome, Payload, Request, Target, Terms }
import tasks
import ./helpers/cards { card, card_in, list }
import ./helpers/gestures { hover, picked_up, requests_in }

test "letting a card go over its own list is a cancel" {
  var session = picked_up("todo", [card("milk")])
  expect hover(edit session, [list("board"), list("todo")]) == [:entered("board"), :entered("todo")]
  expect session.feedback() == Feedback { badge: :refused }
  expect session.drop() == [:left("todo"), :left("board")]
}

test "a card can be copied onto its own list" {
  var session = picked_up("todo", [card("milk")])
  _ = hover(edit session, [list("board"), list("todo")], Keys { control: true })
  expect session.feedback() == Feedback { badge: :allowed(:copy, 1, 1), highlight: "todo" }

  request = Request {
    transfer: 1,
    source: "todo",
    item: "milk",
    target: "todo",
    format: "card",
    effect: :copy,
  }

  expect session.drop() == [:dropped("todo"), :left("board"), :fetch(request)]
  expect session.confirm(request)
    == [:finished(Outcome { transfer: 1, source: "todo", received: ["milk"], left_behind: [] })]
}

test "a folder is refused over itself and wherever it's shown, but not inside a home" {
  photos = Item { ..card("photos"), own_targets: ["photos"], homes: ["window", "sidebar"] }
  var session = picked_up("finder", [photos])
  _ = hover(edit session, each("window photos", "window", "sidebar").words().map(id => list(id)))
  expect session.feedback() == Feedback { badge: :refused }

  _ = hover(edit session, [list("window"), list("archive")])
  expect session.feedback() == Feedback { badge: :allowed(:move, 1, 1), highlight: "archive" }
}

test "a move leaves out the items that are already there, even if the target needs all" {
  var session = picked_up("search", [card_in("docs", "a"), card_in("mail", "b")])
  _ = hover(edit session, [Target { ..list("docs"), needs_all: true }])
  expect session.feedback() == Feedback { badge: :allowed(:move, 1, 2), highlight: "docs" }

  requests = requests_in(session.drop())
  expect requests.map(request => request.item) == ["b"]
  expect session.confirm(requests[0]) == [
    :remove("search", "b"),
    :finished(Outcome { transfer: 1, source: "search", received: ["b"], left_behind: ["a"] }),
  ]
}

test "an item that's already there still has a say in the effect" {
  copy_only = Item { id: "a", offers: [Terms { format: "card", effects: [:copy] }] }
  var session = picked_up("search", [Item { ..copy_only, homes: ["docs"] }, card("b")])
  _ = hover(edit session, [list("docs")])
  expect session.feedback().badge == :allowed(:copy, 2, 2)
}

test "a folder that's left at home takes drops while the rest are moved" {
  album = Item { ..card_in("docs", "album"), own_targets: ["album"] }
  var session = picked_up("search", [album, card("b")])
  _ = hover(edit session, [list("docs")])
  expect requests_in(session.drop()).size == 1

  _ = session.start(Payload { source: "search", items: [card("c")] })
  _ = hover(edit session, [list("docs"), list("album")])
  expect session.feedback().highlight == "album"
}

test "a home opens after a pause" {
  var session = picked_up("todo", [card("milk")])
  path = [Target { ..list("todo"), opens: true }]
  _ = hover(edit session, path)
  expect session.feedback() == Feedback { badge: :refused, opening: "todo" }

  _ = tasks.sleep(700ms)
  expect hover(edit session, path) == [:open("todo")]
}
