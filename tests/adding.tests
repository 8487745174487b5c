// Adding an item to a drag that's under way.

import dragdrop {
  AddError, Feedback, Item, Keys, Outcome, Payload, Request, Scene, Session, Target, Terms,
}
import tasks
import ./helpers/cards { card, cards_called, column, list, scene_with, square }
import ./helpers/gestures { hover, hover_at, picked_up, requests_in }

const photo = Item { id: "photo", offers: [Terms { format: "image/png", effects: [:move, :copy] }] }

fn move_of(item: Str, target: Str) -> Request {
  Request { transfer: 1, source: "todo", item, target, format: "card", effect: :move }
}

fn milk_over(path: [Target], keys: Keys = Keys {}) -> Session {
  var session = picked_up("todo", [card("milk")])
  _ = hover(edit session, path, keys)
  session
}

test "an added item is shown, fetched, removed and reported like the rest" {
  var session = milk_over([list("done")])
  session.add_item(card("eggs"))
  expect session.feedback() == Feedback { badge: :allowed(:move, 2, 2), highlight: "done" }
  if each(false, true) { expect hover(edit session, [list("done")]) == [] }

  milk = move_of("milk", "done")
  eggs = move_of("eggs", "done")
  outcome = Outcome { transfer: 1, source: "todo", received: ["milk", "eggs"], left_behind: [] }
  expect session.drop() == [:dropped("done"), :fetch(milk), :fetch(eggs)]
  expect session.confirm(milk) == [:remove("todo", "milk")]
  expect session.confirm(eggs) == [:remove("todo", "eggs"), :finished(outcome)]
}

test "a target that needs all loses the drop once it can't take an added item" {
  var session = milk_over([list("board"), Target { ..list("done"), needs_all: true }])
  expect session.feedback().highlight == "done"
  session.add_item(photo)
  expect session.feedback() == Feedback { badge: :allowed(:move, 1, 2), highlight: "board" }
  expect session.drop() == [:left("done"), :dropped("board"), :fetch(move_of("milk", "board"))]
}

test "the effect is chosen again, by the latest update's keys" {
  shift = each(false, true)
  var session = milk_over([list("done")], Keys { shift })
  session.add_item(Item { id: "note", offers: [Terms { format: "card", effects: [:copy] }] })
  expect session.feedback().badge
    == if shift { :allowed(:move, 1, 2) } else { :allowed(:copy, 2, 2) }
}

test "an added row can make a drop change the order" {
  var session = picked_up("todo", [card("c")])
  hover_at(edit session, scene_with("todo", "a b c d"), 45.0)
  expect session.feedback() == Feedback { badge: :refused }

  session.add_item(card("a"))
  expect session.feedback()
    == Feedback { badge: :allowed(:move, 2, 2), highlight: "todo", place: :before("d"), line: 40.0 }
  expect session.drop() == [:dropped("todo"), :reorder("todo", ["a", "c"], :before("d"))]
}

test "a list that comes to win has its place by the latest update's pointer and rows" {
  var session = picked_up("todo", [card("milk")])
  for (rows, y) in [("a b c", 0.0), ("x y z", 25.0)] {
    var scene = Scene.new()
    scene.add(list("board"), square, list: column(rows))
    scene.add(Target { ..list("done"), needs_all: true }, square, "board", column("jam"))
    hover_at(edit session, scene, y)
  }

  session.add_item(photo)
  expect session.feedback() == Feedback {
    badge: :allowed(:move, 1, 2),
    highlight: "board",
    place: :before("y"),
    line: 20.0,
  }

  expect requests_in(session.drop())
    == [Request { ..move_of("milk", "board"), place: :before("y") }]
}

test "a pause keeps its time, and a container that has opened doesn't open again" {
  tab = Target { ..list("tab"), opens: true }
  began = Clock.monotonic()
  var session = milk_over([tab])
  _ = tasks.sleep(400ms)
  expect hover(edit session, [tab]) == []

  session.add_item(card("eggs"))
  expect session.wake_at() == began + 700ms and session.feedback().opening == "tab"
  _ = tasks.sleep(300ms)
  expect hover(edit session, [tab]) == [:open("tab")]

  session.add_item(card("jam"))
  for wait in [100ms, 1200ms] {
    _ = tasks.sleep(wait)
    expect hover(edit session, [tab]) == [] and session.wake_at() is none
  }
}

test "before the first update, the badge still refuses" {
  var session = picked_up("todo", [card("milk")])
  session.add_item(card("eggs"))
  expect session.feedback() == Feedback { badge: :refused }
  expect hover(edit session, [list("done")]) == [:entered("done")]
  expect session.feedback().badge == :allowed(:move, 2, 2)
}

test "a repeated id is refused, and so is an item with no drag to join" {
  var session = milk_over([list("done")])
  expect session.add_item(card("milk")) fails :duplicate_item("milk")
  expect session.feedback().badge == :allowed(:move, 1, 1)

  milk = move_of("milk", "done")
  expect session.drop() == [:dropped("done"), :fetch(milk)]
  expect session.add_item(card("eggs")) fails :no_drag
  expect session.feedback() == Feedback { badge: :hidden }

  outcome = Outcome { transfer: 1, source: "todo", received: ["milk"], left_behind: [] }
  expect session.confirm(milk) == [:remove("todo", "milk"), :finished(outcome)]
}

test "a refused pick-up leaves no drag to add to, and its targets are still told" {
  var session = milk_over([list("done")])
  expect session.start(Payload { source: "todo", items: cards_called("jam jam") }) fails _
  expect session.add_item(card("eggs")) fails :no_drag
  expect session.drop() == [:left("done")]
}

test "a refusal says why" {
  expect "{AddError.no_drag}" == "there's no drag to add an item to"
  expect "{AddError.duplicate_item("jam")}" == "the payload already has an item called jam"
  expect "{AddError.still_moving("jam")}" == "an earlier drop is still moving jam"
  expect "{AddError.still_receiving("jar")}" == "an earlier drop is still putting something in jar"
}
