// What holds an item that's being moved, so that it can't be dragged again, and what frees it.

import dragdrop { Item, Keys, Outcome, Payload, Request, Session, Target, Terms }
import ./helpers/cards { card, card_in, cards_called, list, scene_with }
import ./helpers/desktop { desktop_at, file, from_disk, on_photos }
import ./helpers/gestures { Spot, drag, hover, hover_at, over, picked_up, requests_in, settle }

fn over_mail() -> Spot { over([list("mail")]) }

test "an item can't be picked up again until its move is settled" {
  var session = Session.new()
  requests = drag(edit session, "disk", [file("a"), file("b")], desktop_at(on_photos))
  expect session.start(from_disk([file("c"), file("a")])) fails :still_moving("a")
  _ = session.decline(requests[0])
  expect session.start(from_disk([file("c"), file("a")])) == []
}

test "a pending copy doesn't hold an item, and nor does another source's move" {
  var session = Session.new()
  _ = drag(edit session, "disk", [file("a", [:copy])], desktop_at(on_photos))
  expect drag(edit session, "disk", [file("a")], desktop_at(on_photos)).size == 1
  expect session.start(Payload { source: "camera", items: [file("a")] }) == []
}

test "a card can't be picked up from its new place until it has been confirmed there" {
  var session = Session.new()
  requests = drag(edit session, "todo", [card("milk")], over([list("done")]))

  from_done = Payload { source: "done", items: [card("milk")] }
  expect session.start(from_done) fails :still_moving("milk")
  expect session.start(Payload {
    source: "search",
    items: [card_in("done", "milk")],
  }) fails :still_moving("milk")

  expect session.start(Payload { source: "later", items: [card("milk")] }) == []

  _ = session.confirm(requests[0])
  expect session.start(from_done) == []
}

test "a card is free once its own move is answered, and a copy never holds it" {
  var session = picked_up("todo", [card("milk"), card("eggs")])
  is_copy = each(false, true)
  _ = hover(edit session, [list("done")], Keys { control: is_copy })
  requests = requests_in(session.drop())
  if not is_copy { _ = session.decline(requests[0]) }
  expect session.start(Payload { source: "done", items: [card("milk")] }) == []
}

test "an item can't be added from either end of its move, until that's answered" {
  var session = Session.new()
  requests = drag(edit session, "todo", [card("milk")], over([list("done")]))
  _ = session.start(Payload { source: each("todo", "done"), items: [card("eggs")] })
  _ = hover(edit session, [list("later")])
  expect session.add_item(card("milk")) fails :still_moving("milk")
  expect session.feedback().badge == :allowed(:move, 1, 1)

  _ = session.decline(requests[0])
  session.add_item(card("milk"))
  expect requests_in(session.drop()).map(request => request.item) == ["eggs", "milk"]
}

test "a moving item can't be picked up from a view that shares one of its homes" {
  var session = Session.new()
  requests = drag(edit session, "search", [card_in("docs", "a")], over_mail())
  for (source, homes) in [("recent", "docs"), ("docs", ""), ("recent", "search")] {
    expect session.start(Payload { source, items: [card_in(homes, "a")] }) fails :still_moving("a")
  }

  expect session.start(Payload { source: "recent", items: [card_in("music", "a")] }) == []
  expect session.confirm(requests[0]) == [
    :remove("search", "a"),
    :finished(Outcome { transfer: 1, source: "search", received: ["a"], left_behind: [] }),
  ]
}

test "a moving item can't be added from a view that shares a home, until it's answered" {
  var session = Session.new()
  requests = drag(edit session, "docs", cards_called("a b"), over_mail())
  _ = session.start(Payload { source: "search", items: [card("c")] })
  _ = hover(edit session, [list("mail")])
  expect session.add_item(card_in("docs", "a")) fails :still_moving("a")
  expect session.feedback().badge == :allowed(:move, 1, 1)

  _ = session.decline(requests[0])
  session.add_item(card_in("docs", "a"))
  expect session.feedback().badge == :allowed(:move, 2, 2)
  expect session.add_item(card_in("docs", "b")) fails :still_moving("b")
}

test "an item is free in every view once its move is confirmed, declined or abandoned" {
  var session = Session.new()
  requests = drag(edit session, "search", [card_in("docs", "a"), card_in("docs", "b")], over_mail())
  again = Payload { source: "recent", items: [card_in("docs", "a")] }
  expect session.start(again) fails :still_moving("a")

  settle(edit session, requests[0])
  expect session.start(again) == []
}

test "an item isn't held by the homes of the others in its drop" {
  var session = Session.new()
  _ = drag(edit session, "search", [card_in("docs", "a"), card_in("music", "b")], over_mail())
  expect session.start(Payload { source: "music", items: [card("a")] }) == []
}

test "a copy holds an item in no view" {
  var session = Session.new()
  keys = Keys { control: true }
  requests = drag(edit session, "search", [card_in("docs", "a")], over_mail(), keys)
  expect requests.map(request => request.effect) == [:copy]
  expect session.start(Payload { source: "recent", items: [card_in("docs", "a")] }) == []
}

test "a reordered item isn't held while the rest of its drop is moving" {
  var session = picked_up("search", [card_in("docs", "a"), card_in("mail", "x")])
  hover_at(edit session, scene_with("docs", "a b"), 90.0)
  expect session.drop() is [:dropped("docs"), :reorder(_, _, _), :fetch(_)]
  expect session.start(Payload { source: "recent", items: [card_in("docs", "a")] }) == []
}

test "an item that's being linked can be moved from another view, and only the move removes it" {
  terms: List<Terms> = [Terms { format: "card", effects: [:move, :copy, :link] }]
  item = Item { id: "a", offers: terms, homes: ["docs"] }
  mail = Target { id: "mail", accepts: terms }
  var session = Session.new()
  links = drag(edit session, "search", [item], over([mail]), Keys { alt: true })
  expect links is [Request { transfer: 1, effect: :link, .. }]

  moves = drag(edit session, "recent", [item], over([mail]))
  expect moves is [Request { transfer: 2, effect: :move, .. }]

  moved = Outcome { transfer: 2, source: "recent", received: ["a"], left_behind: [] }
  expect session.confirm(moves[0]) == [:remove("recent", "a"), :finished(moved)]
  expect session.confirm(links[0])
    == [:finished(Outcome { ..moved, transfer: 1, source: "search" })]
}
