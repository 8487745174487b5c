// An item that shows in several views, and is picked up from one while it's moving from another.

import dragdrop { Item, Keys, Outcome, Payload, Request, Session, Target, Terms }
import ./helpers/cards {
  card, cards_called, hover, hover_at, ids, list, picked_up, requests_in, scene_with,
}

fn card_in(homes: Str, id: Str) -> Item { Item { ..card(id), homes: ids(homes) } }

fn sent_to_mail(source: Str, items: [Item], keys: Keys = Keys {}) -> (Session, List<Request>) {
  var session = picked_up(source, items)
  _ = hover(edit session, [list("mail")], keys)
  requests = requests_in(session.drop())
  (session, requests)
}

test "a moving item can't be picked up from a view that shares one of its homes" {
  var (session, requests) = sent_to_mail("search", [card_in("docs", "a")])
  for (source, homes) in [("recent", "docs"), ("docs", ""), ("recent", "search")] {
    expect session.start(Payload { source, items: [card_in(homes, "a")] }) fails :still_moving("a")
  }

  expect session.start(Payload { source: "recent", items: [card_in("music", "a")] }) == []
  expect session.confirm(requests[0]) == [
    :remove("search", "a"),
    :finished(Outcome { transfer: 1, source: "search", received: ["a"], left_behind: [] }),
  ]
}

test "nor can it be added from one, until its own request is answered" {
  var (session, requests) = sent_to_mail("docs", cards_called("a b"))
  _ = session.start(Payload { source: "search", items: [card("c")] })
  _ = hover(edit session, [list("mail")])
  expect session.add_item(card_in("docs", "a")) fails :still_moving("a")
  expect session.feedback().badge == :allowed(:move, 1, 1)

  _ = session.decline(requests[0])
  session.add_item(card_in("docs", "a"))
  expect session.feedback().badge == :allowed(:move, 2, 2)
  expect session.add_item(card_in("docs", "b")) fails :still_moving("b")
}

test "an item is free in every view once its move is confirmed, declined or abandoned" {
  var (session, requests) = sent_to_mail("search", [card_in("docs", "a"), card_in("docs", "b")])
  again = Payload { source: "recent", items: [card_in("docs", "a")] }
  expect session.start(again) fails :still_moving("a")

  _ = match each(0..3) {
    0 => session.confirm(requests[0])
    1 => session.decline(requests[0])
    else => session.abandon(requests[0].transfer)
  }

  expect session.start(again) == []
}

test "an item isn't held by the homes of the others in its drop" {
  var (session, _) = sent_to_mail("search", [card_in("docs", "a"), card_in("music", "b")])
  expect session.start(Payload { source: "music", items: [card("a")] }) == []
}

test "a copy holds an item in no view" {
  var (session, requests) = sent_to_mail("search", [card_in("docs", "a")], Keys { control: true })
  expect requests.map(request => request.effect) == [:copy]
  expect session.start(Payload { source: "recent", items: [card_in("docs", "a")] }) == []
}

test "nor does a reorder, while the rest of its drop is moving" {
  var session = picked_up("search", [card_in("docs", "a"), card_in("mail", "x")])
  hover_at(edit session, scene_with("docs", "a b"), 90.0)
  expect session.drop() is [:dropped("docs"), :reorder(_, _, _), :fetch(_)]
  expect session.start(Payload { source: "recent", items: [card_in("docs", "a")] }) == []
}

test "an item that's being linked can be moved from another view, and only the move removes it" {
  terms: List<Terms> = [Terms { format: "card", effects: [:move, :copy, :link] }]
  item = Item { id: "a", offers: terms, homes: ["docs"] }
  mail = Target { id: "mail", accepts: terms }
  var session = picked_up("search", [item])
  _ = hover(edit session, [mail], Keys { alt: true })
  links = requests_in(session.drop())
  expect links is [Request { transfer: 1, effect: :link, .. }]

  _ = session.start(Payload { source: "recent", items: [item] })
  _ = hover(edit session, [mail])
  moves = requests_in(session.drop())
  expect moves is [Request { transfer: 2, effect: :move, .. }]

  moved = Outcome { transfer: 2, source: "recent", received: ["a"], left_behind: [] }
  expect session.confirm(moves[0]) == [:remove("recent", "a"), :finished(moved)]
  expect session.confirm(links[0])
    == [:finished(Outcome { ..moved, transfer: 1, source: "search" })]
}
