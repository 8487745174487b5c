// Asks where to store an item that comes late, after the list has changed.

import dragdrop { Item, Outcome, Request, Session }
import ./helpers/cards { card, card_in, cards_called, ids, in_list, list, scene_with }
import ./helpers/gestures { Spot, drag, hover_at, over, picked_up, requests_in, settle }

fn before_b() -> Spot { in_list("done", "a b c", 20.0) }

test "an item goes before the next one of its drop that has arrived" {
  var session = Session.new()
  requests = drag(edit session, "todo", cards_called("x y z"), before_b())
  expect session.place_for(requests[2], ids("a b c")) == :before("b")
  expect session.place_for(requests[0], ids("a z b c")) == :before("z")
  expect session.place_for(requests[1], ids("a x z b c")) == :before("z")
  expect session.place_for(requests[0], ids("z a y b c")) == :before("y")
}

test "if no later item has arrived, an item goes directly after the nearest earlier one" {
  var session = Session.new()
  requests = drag(edit session, "todo", cards_called("x y z"), before_b())
  expect session.place_for(requests[1], ids("b x a c")) == :before("a")
  expect session.place_for(requests[2], ids("a x b c y")) == :end
}

test "the first item to arrive goes before the first row from its place on that's still there" {
  var session = Session.new()
  requests = drag(edit session, "todo", cards_called("x y z"), before_b())
  expect session.place_for(requests[0], ids("a n c")) == :before("c")
  expect session.place_for(requests[0], ids("c b a")) == :before("b")
  expect session.place_for(requests[0], ids(each("a n", ""))) == :end
}

test "a row that the drop reordered no longer follows the place" {
  var session = Session.new()
  requests =
    drag(edit session, "todo", [card_in("done", "c"), card("x")], in_list("done", "a b c d", 20.0))
  expect session.place_for(requests[0], ids("a c d")) == :before("d")
}

test "an item hasn't arrived if it was a row at the drop, or wasn't fetched" {
  var session = Session.new()
  requests =
    drag(edit session, "todo", cards_called("x c") + [Item { id: "n", offers: [] }], before_b())
  expect session.place_for(requests[0], ids("n a b c")) == :before("b")
}

test "an item that was declined hasn't arrived, even if another drop has brought it" {
  var session = Session.new()
  first = drag(edit session, "inbox", cards_called("x y"), in_list("done", "a b c", 90.0))
  _ = session.decline(first[1])

  second = drag(edit session, "inbox", [card("y")], in_list("done", "a b c", 1.0))
  expect session.place_for(second[0], ids("a b c")) == :before("a")
  _ = session.confirm(second[0])

  expect session.place_for(first[0], ids("y a b c")) == :end
  expect session.confirm(first[0]) == [
    :remove("inbox", "x"),
    :finished(Outcome { transfer: 1, source: "inbox", received: ["x"], left_behind: ["y"] }),
  ]
}

test "without the rows, an item goes before the next one that was confirmed, or else at the line" {
  var session = Session.new()
  requests = drag(edit session, "todo", cards_called("w c x y z"), before_b())
  _ = session.confirm(requests[1])  // This was already a row, so it doesn't count.
  _ = session.decline(requests[2])
  expect session.place_if_unchanged(requests[0]) == :before("b")

  _ = session.confirm(requests[3])
  expect session.place_if_unchanged(requests[0]) == :before("y")
  expect session.place_if_unchanged(requests[4]) == :before("b")
}

test "a request that's no longer waiting gets no answer" {
  var session = Session.new()
  requests = drag(edit session, "todo", cards_called("x y z"), before_b())
  expect session.place_for(Request { ..requests[1], place: :end }, ids("a b c")) is none

  settle(edit session, requests[1])
  expect session.place_for(requests[1], ids("a x y z b c")) is none
  expect session.place_if_unchanged(requests[1]) is none
}

test "a request with no place gets no answer" {
  var session = Session.new()
  requests = drag(edit session, "todo", [card("x")], over([list("done")]))
  expect session.place_for(requests[0], ids("a b c")) is none
  expect session.place_if_unchanged(requests[0]) is none
}

test "if the rows repeat an id, the first one counts" {
  var session = Session.new()
  requests = drag(edit session, "inbox", cards_called("x y"), in_list("done", "a b c", 20.0))
  expect session.place_for(requests[1], ids("x a b x c")) == :before("a")
}

test "a drop that also reorders is placed by its receipts, and reports all three when abandoned" {
  var session = picked_up("search", [card("x"), card_in("docs", "b"), card("y")])
  hover_at(edit session, scene_with("docs", "a b c"), 20.0)
  notices = session.drop()
  requests = requests_in(notices)
  expect notices[..2] == [:dropped("docs"), :reorder("docs", ["b"], :before("c"))]
  expect requests.map(request => request.item) == ["x", "y"]

  expect session.place_if_unchanged(requests[1]) == :before("c")
  expect session.confirm(requests[1]) == [:remove("search", "y")]
  expect session.place_if_unchanged(requests[0]) == :before("y")

  outcome = Outcome {
    transfer: 1,
    source: "search",
    received: ["y"],
    left_behind: ["x"],
    reordered: ["b"],
  }

  expect session.abandon(1) == [:finished(outcome)]
}
