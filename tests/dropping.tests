import dragdrop { Keys, Notice, Outcome, Request, Session }
import ./helpers/desktop {
  desktop_at, dragging, file, from_disk, on_bin, on_label, on_photos, outside, point_at,
}
import ./helpers/gestures { drag }

fn finished(received: [Text], left_behind: [Text], transfer: Int = 1) -> Notice {
  :finished(Outcome { transfer, source: "disk", received, left_behind })
}

test "a drop tells every target, and then asks for the data" {
  var session = dragging([file("a")])
  _ = point_at(edit session, on_label)
  request = Request {
    transfer: 1,
    source: "disk",
    item: "a",
    target: "window",
    format: "file",
    effect: :move,
  }

  expect session.drop() == [:left("label"), :dropped("window"), :fetch(request)]
  expect session.feedback().badge == :hidden and session.drop() == []
}

test "a drop that nobody wants is a cancel" {
  var session = dragging([file("a", [])])
  _ = point_at(edit session, on_photos)
  expect session.drop() == [:left("photos"), :left("window")]
  expect drag(edit session, "disk", [file("a")], desktop_at(outside)) == []
}

test "only the moved items that were received are removed" {
  var session = Session.new()
  items = [file("a"), file("locked", [:copy]), file("b"), file("c")]
  requests = drag(edit session, "disk", items, desktop_at(on_bin))
  expect requests.map(request => request.item) == ["a", "b", "c"]
  expect session.confirm(requests[2]) == [:remove("disk", "c")]
  expect session.decline(requests[1]) == []
  expect session.confirm(requests[0])
    == [:remove("disk", "a"), finished(["a", "c"], ["locked", "b"])]
}

test "a copy or a link removes nothing" {
  var session = Session.new()
  keys = Keys { control: true, shift: each(false, true) }
  requests = drag(edit session, "disk", [file("a")], desktop_at(on_photos), keys)
  expect session.confirm(requests[0]) == [finished(["a"], [])]
}

test "only the first answer to a request counts" {
  var session = Session.new()
  requests = drag(edit session, "disk", [file("a"), file("b")], desktop_at(on_photos))
  _ = if each(false, true) { session.confirm(requests[0]) } else { session.decline(requests[0]) }
  expect session.confirm(requests[0]) == [] and session.decline(requests[0]) == []
}

test "a request that was altered can't remove anything" {
  var session = Session.new()
  requests = drag(edit session, "disk", [file("a", [:copy])], desktop_at(on_photos))
  expect session.confirm(Request { ..requests[0], effect: :move }) == []
}

test "abandoning a transfer keeps what hadn't arrived" {
  var session = Session.new()
  requests = drag(edit session, "disk", [file("a"), file("b")], desktop_at(on_photos))
  _ = session.confirm(requests[0])
  expect session.abandon(requests[0].transfer) == [finished(["a"], ["b"])]
  expect session.confirm(requests[1]) == [] and session.abandon(requests[0].transfer) == []
}

test "a late receipt isn't mistaken for one from a second try" {
  var session = Session.new()
  first = drag(edit session, "disk", [file("a")], desktop_at(on_photos))
  _ = session.abandon(first[0].transfer)
  second = drag(edit session, "disk", [file("a")], desktop_at(on_photos))
  expect session.confirm(first[0]) == []
  expect session.confirm(second[0]) == [:remove("disk", "a"), finished(["a"], [], transfer: 2)]
}

test "a transfer goes on through later drags" {
  var session = Session.new()
  slow = drag(edit session, "disk", [file("a")], desktop_at(on_photos))
  quick = drag(edit session, "disk", [file("b")], desktop_at(on_bin))
  _ = session.start(from_disk([file("c")]))
  expect session.confirm(quick[0]) == [:remove("disk", "b"), finished(["b"], [], transfer: 2)]
  _ = session.cancel()
  expect session.confirm(slow[0]) == [:remove("disk", "a"), finished(["a"], [])]
}
