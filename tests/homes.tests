// Drags to and from the targets where an item already lives.

import dragdrop { Feedback, Keys, Outcome, Request }
import ./board { card, hover, list, picked_up }

test "letting a card go over its own list is a cancel" {
  var session = picked_up("todo", [card("milk")])
  expect hover(edit session, [list("board"), list("todo")]) == [:entered("board"), :entered("todo")]
  expect session.feedback() == Feedback { badge: :refused }
  expect session.drop() == [:left("todo"), :left("board")]
}

test "a card can be copied onto its own list" {
  var session = picked_up("todo", [card("milk")])
  _ = hover(edit session, [list("board"), list("todo")], Keys { control: true })
  expect session.feedback() == Feedback { badge: :allowed(:copy, 1, 1), highlight: "todo" }

  request = Request {
    transfer: 1,
    source: "todo",
    item: "milk",
    target: "todo",
    format: "card",
    effect: :copy,
  }

  expect session.drop() == [:dropped("todo"), :left("board"), :fetch(request)]
  expect session.confirm(request)
    == [:finished(Outcome { transfer: 1, source: "todo", received: ["milk"], left_behind: [] })]
}
