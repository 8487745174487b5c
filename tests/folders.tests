// Drops that overlap in time, where the item of one is the target of another.

import dragdrop { Feedback, Item, Keys, Notice, Payload, Request, Session, Target }
import tasks
import ./helpers/cards { hover, picked_up, requests_in }
import ./helpers/desktop {
  dragging, file, folder, from_disk, on_bin, on_photos, on_trips, on_window, point_at,
}

fn item_for(target: Str) -> Item { Item { ..file(target), own_targets: [target] } }

// A drag that can't start asks for nothing.
fn try_drop(edit session: Session, item: Item, x: F64, keys: Keys = Keys {}) -> List<Request> {
  _ = session.start(from_disk([item])) catch _ { return [] }
  _ = point_at(edit session, x, keys)
  session.drop().filter_map(notice => if notice is :fetch(request) { request } else { none })
}

fn confirm_all(edit session: Session, requests: [Request]) -> List<Notice> {
  requests.flat_map(request => session.confirm(request))
}

test "two folders that are dragged into each other aren't both removed" {
  var session = Session.new()
  first = try_drop(edit session, item_for("photos"), on_bin)
  second = try_drop(edit session, item_for("bin"), on_photos)
  expect confirm_all(edit session, first + second).filter(notice => notice is :remove(_, _))
    == [:remove("disk", "photos")]
}

test "a file dropped over a folder that's being moved goes to the target around that folder" {
  var session = Session.new()
  _ = try_drop(edit session, item_for("photos"), on_bin)
  requests = try_drop(edit session, file("a"), each(on_photos, on_trips))
  expect requests.map(request => request.target) == ["window"]
}

test "a folder isn't moved while a file is on its way into it" {
  var session = Session.new()
  _ = try_drop(edit session, file("a"), each(on_photos, on_trips))
  expect try_drop(edit session, item_for("photos"), on_bin) == []
}

fn settle(edit session: Session, request: Request) {
  _ = match each(0..3) {
    0 => session.confirm(request)
    1 => session.decline(request)
    else => session.abandon(request.transfer)
  }
}

test "a folder takes drops again once its move has finished, even in the same drag" {
  var session = Session.new()
  requests = try_drop(edit session, item_for("photos"), on_bin)
  _ = session.start(from_disk([file("a")]))
  expect point_at(edit session, on_photos) == [:entered("window")]
  expect session.wake_at() is none

  settle(edit session, requests[0])
  expect point_at(edit session, on_photos) == [:entered("photos")]
  expect session.feedback().highlight == "photos"
}

test "a folder can be picked up once what was on its way there has been settled" {
  var session = Session.new()
  requests = try_drop(edit session, file("a"), on_trips, Keys { control: each(false, true) })
  payload = from_disk([file("b"), Item { ..file("album"), own_targets: ["pane", "photos"] }])
  expect session.start(payload) fails :still_receiving("album")

  settle(edit session, requests[0])
  expect session.start(payload) == []
}

test "a folder that's only copied, or that a move leaves behind, still takes drops" {
  var session = dragging([file("b"), Item { ..file("album", [:copy]), own_targets: ["photos"] }])
  _ = point_at(edit session, on_window, each(Keys { shift: true }, Keys { control: true }))
  _ = session.drop()
  expect try_drop(edit session, file("a"), on_photos).map(request => request.target) == ["photos"]
}

test "a folder that refused a drop, and let it pass outward, can be picked up" {
  var session = Session.new()
  requests = try_drop(edit session, file("a", [:copy]), on_bin)
  expect requests.map(request => request.target) == ["window"]
  expect session.start(from_disk([item_for("bin")])) == []
}

test "a folder can't be added to a drag while a file is on its way into it" {
  var session = Session.new()
  requests = try_drop(edit session, file("a"), each(on_photos, on_trips))
  _ = session.start(from_disk([file("b")]))
  expect session.add_item(item_for("photos")) fails :still_receiving("photos")
  expect point_at(edit session, on_photos) == [:entered("window"), :entered("photos")]

  settle(edit session, requests[0])
  _ = point_at(edit session, on_bin)
  session.add_item(item_for("photos"))
  expect session.feedback().badge == :allowed(:move, 2, 2)
}

// The drag is over "trips", inside "photos", when "photos" is added to it.
fn over_added_folder() -> Session {
  var session = dragging([file("a")])
  _ = point_at(edit session, on_trips)
  session.add_item(item_for("photos"))
  session
}

test "a folder that's added under the pointer doesn't land in itself" {
  var session = over_added_folder()
  expect session.feedback() == Feedback { badge: :allowed(:move, 2, 2), highlight: "window" }

  a = Request {
    transfer: 1,
    source: "disk",
    item: "a",
    target: "window",
    format: "file",
    effect: :move,
  }

  photos = Request { ..a, item: "photos" }
  expect session.drop()
    == [:left("trips"), :left("photos"), :dropped("window"), :fetch(a), :fetch(photos)]
}

test "a folder that's added under the pointer is later told, once, that the drag left" {
  var session = over_added_folder()
  if each(false, true) { session.add_item(file("b")) }
  if each(false, true) {
    expect point_at(edit session, each(on_trips, on_window)) == [:left("trips"), :left("photos")]
    expect session.cancel() == [:left("window")]
  } else {
    expect session.cancel() == [:left("trips"), :left("photos"), :left("window")]
  }
}

test "adding a folder stops a pause inside it from opening, but not one around it" {
  var session = over_added_folder()
  expect session.feedback().opening is none and session.wake_at() == Clock.monotonic() + 700ms
  _ = tasks.sleep(700ms)
  expect point_at(edit session, on_trips) == [:left("trips"), :left("photos")]
  expect session.wake_at() is none

  path = [Target { ..folder("tab"), opens: true }, folder("album")]
  _ = hover(edit session, path)
  session.add_item(item_for("album"))
  expect session.feedback().opening == "tab"
  _ = tasks.sleep(700ms)
  expect hover(edit session, path) == [:left("album"), :open("tab")]
}

test "a folder whose move has finished is reached by the next update, and not by an addition" {
  var session = dragging([item_for("photos"), file("b")])
  _ = hover(edit session, [folder("archive")])
  requests = requests_in(session.drop())
  expect session.decline(requests[0]) == []

  path = [folder("window"), folder("photos")]
  _ = session.start(Payload { source: "inbox", items: [file("x")] })
  expect hover(edit session, path) == [:entered("window")]
  expect session.feedback().highlight == "window"

  expect session.confirm(requests[1]) is [:remove("disk", "b"), :finished(_)]
  session.add_item(file("y"))
  expect session.feedback() == Feedback { badge: :allowed(:move, 2, 2), highlight: "window" }
  expect hover(edit session, path) == [:entered("photos")]
  expect session.feedback().highlight == "photos"
}

test "a pick-up is refused for a moving item before a receiving one, whatever their order" {
  var session = picked_up("inbox", [file("x"), file("y")])
  _ = point_at(edit session, on_photos)
  requests = requests_in(session.drop())
  payload = Payload { source: "inbox", items: [item_for("photos"), file("y")] }
  expect session.start(payload) fails :still_moving("y")

  _ = session.confirm(requests[1])
  expect session.start(payload) fails :still_receiving("photos")
}
