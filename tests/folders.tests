// Drops that overlap in time, where the item of one is the target of another.

import dragdrop { Feedback, Item, Keys, Payload, Request, Session, Target }
import tasks
import ./helpers/desktop {
  desktop_at, dragging, file, folder, from_disk, on_bin, on_photos, on_trips, on_window, point_at,
}
import ./helpers/gestures { drag, hover, requests_in, settle }

fn item_for(target: Str) -> Item { Item { ..file(target), own_targets: [target] } }

test "two folders that are dragged into each other aren't both removed" {
  var session = Session.new()
  requests = drag(edit session, "disk", [item_for("photos")], desktop_at(on_bin))
  expect session.start(from_disk([item_for("bin")])) fails :still_receiving("bin")
  expect requests.flat_map(request => session.confirm(request))
    is [:remove("disk", "photos"), :finished(_)]
}

test "a file dropped over a folder that's being moved goes to the target around that folder" {
  var session = Session.new()
  _ = drag(edit session, "disk", [item_for("photos")], desktop_at(on_bin))
  requests = drag(edit session, "disk", [file("a")], desktop_at(each(on_photos, on_trips)))
  expect requests.map(request => request.target) == ["window"]
}

test "a folder isn't moved while a file is on its way into it" {
  var session = Session.new()
  _ = drag(edit session, "disk", [file("a")], desktop_at(each(on_photos, on_trips)))
  expect session.start(from_disk([item_for("photos")])) fails :still_receiving("photos")
}

test "a folder takes drops again once its move has finished, even in the same drag" {
  var session = Session.new()
  requests = drag(edit session, "disk", [item_for("photos")], desktop_at(on_bin))
  _ = session.start(from_disk([file("a")]))
  expect point_at(edit session, on_photos) == [:entered("window")]
  expect session.wake_at() is none

  settle(edit session, requests[0])
  expect point_at(edit session, on_photos) == [:entered("photos")]
  expect session.feedback().highlight == "photos"
}

test "a folder can be picked up once what was on its way there has been settled" {
  var session = Session.new()
  keys = Keys { control: each(false, true) }
  requests = drag(edit session, "disk", [file("a")], desktop_at(on_trips), keys)
  payload = from_disk([file("b"), Item { ..file("album"), own_targets: ["pane", "photos"] }])
  expect session.start(payload) fails :still_receiving("album")

  settle(edit session, requests[0])
  expect session.start(payload) == []
}

test "a folder that's only copied, or that a move leaves behind, still takes drops" {
  var session = dragging([file("b"), Item { ..file("album", [:copy]), own_targets: ["photos"] }])
  _ = point_at(edit session, on_window, each(Keys { shift: true }, Keys { control: true }))
  _ = session.drop()
  requests = drag(edit session, "disk", [file("a")], desktop_at(on_photos))
  expect requests.map(request => request.target) == ["photos"]
}

test "a folder that refused a drop, and let it pass outward, can be picked up" {
  var session = Session.new()
  requests = drag(edit session, "disk", [file("a", [:copy])], desktop_at(on_bin))
  expect requests.map(request => request.target) == ["window"]
  expect session.start(from_disk([item_for("bin")])) == []
}

test "a folder can't be added to a drag while a file is on its way into it" {
  var session = Session.new()
  requests = drag(edit session, "disk", [file("a")], desktop_at(each(on_photos, on_trips)))
  _ = session.start(from_disk([file("b")]))
  expect session.add_item(item_for("photos")) fails :still_receiving("photos")
  expect point_at(edit session, on_photos) == [:entered("window"), :entered("photos")]

  settle(edit session, requests[0])
  _ = point_at(edit session, on_bin)
  session.add_item(item_for("photos"))
  expect session.feedback().badge == :allowed(:move, 2, 2)
}

// The drag is over "trips", inside "photos", when "photos" is added to it.
fn over_added_folder() -> Session {
  var session = dragging([file("a")])
  _ = point_at(edit session, on_trips)
  session.add_item(item_for("photos"))
  session
}

test "a folder that's added under the pointer doesn't land in itself" {
  var session = over_added_folder()
  expect session.feedback() == Feedback { badge: :allowed(:move, 2, 2), highlight: "window" }

  a = Request {
    transfer: 1,
    source: "disk",
    item: "a",
    target: "window",
    format: "file",
    effect: :move,
  }

  photos = Request { ..a, item: "photos" }
  expect session.drop()
    == [:left("trips"), :left("photos"), :dropped("window"), :fetch(a), :fetch(photos)]
}

test "a folder that's added under the pointer is later told, once, that the drag left" {
  var session = over_added_folder()
  if each(false, true) { session.add_item(file("b")) }
  if each(false, true) {
    expect point_at(edit session, each(on_trips, on_window)) == [:left("trips"), :left("photos")]
    expect session.cancel() == [:left("window")]
  } else {
    expect session.cancel() == [:left("trips"), :left("photos"), :left("window")]
  }
}

test "adding a folder stops a pause inside it from opening, but not one around it" {
  var session = over_added_folder()
  expect session.feedback().opening is none and session.wake_at() == Clock.monotonic() + 700ms
  _ = tasks.sleep(700ms)
  expect point_at(edit session, on_trips) == [:left("trips"), :left("photos")]
  expect session.wake_at() is none

  path = [Target { ..folder("tab"), opens: true }, folder("album")]
  _ = hover(edit session, path)
  session.add_item(item_for("album"))
  expect session.feedback().opening == "tab"
  _ = tasks.sleep(700ms)
  expect hover(edit session, path) == [:left("album"), :open("tab")]
}

test "a folder whose move has finished is reached by the next update, and not by an addition" {
  var session = dragging([item_for("photos"), file("b")])
  _ = hover(edit session, [folder("archive")])
  requests = requests_in(session.drop())
  expect session.decline(requests[0]) == []

  path = [folder("window"), folder("photos")]
  _ = session.start(Payload { source: "inbox", items: [file("x")] })
  expect hover(edit session, path) == [:entered("window")]
  expect session.feedback().highlight == "window"

  expect session.confirm(requests[1]) is [:remove("disk", "b"), :finished(_)]
  session.add_item(file("y"))
  expect session.feedback() == Feedback { badge: :allowed(:move, 2, 2), highlight: "window" }
  expect hover(edit session, path) == [:entered("photos")]
  expect session.feedback().highlight == "photos"
}

test "a pick-up is refused for a moving item before a receiving one, whatever their order" {
  var session = Session.new()
  requests = drag(edit session, "inbox", [file("x"), file("y")], desktop_at(on_photos))
  payload = Payload { source: "inbox", items: [item_for("photos"), file("y")] }
  expect session.start(payload) fails :still_moving("y")

  _ = session.confirm(requests[1])
  expect session.start(payload) fails :still_receiving("photos")
}
