// Drops that overlap in time, where the item of one is the target of another.

import dragdrop { Item, Notice, Request, Session }
import ./desktop { file, from_disk, on_bin, on_photos, on_trips, point_at }

fn item_for(target: Str) -> Item { Item { ..file(target), own_targets: [target] } }

// A drag that can't start asks for nothing.
fn try_move(edit session: Session, item: Item, x: F64) -> List<Request> {
  _ = session.start(from_disk([item])) catch _ { return [] }
  _ = point_at(edit session, x)
  session.drop().filter_map(notice => if notice is :fetch(request) { request } else { none })
}

fn confirm_all(edit session: Session, requests: [Request]) -> List<Notice> {
  requests.flat_map(request => session.confirm(request))
}

test "two folders that are dragged into each other aren't both removed" {
  var session = Session.new()
  first = try_move(edit session, item_for("photos"), on_bin)
  second = try_move(edit session, item_for("bin"), on_photos)
  expect confirm_all(edit session, first + second).filter(notice => notice is :remove(_, _))
    == [:remove("disk", "photos")]
}

test "a file dropped over a folder that's being moved goes to the target around that folder" {
  var session = Session.new()
  _ = try_move(edit session, item_for("photos"), on_bin)
  requests = try_move(edit session, file("a"), each(on_photos, on_trips))
  expect requests.map(request => request.target) == ["window"]
}

test "a folder isn't moved while a file is on its way into it" {
  var session = Session.new()
  _ = try_move(edit session, file("a"), each(on_photos, on_trips))
  expect try_move(edit session, item_for("photos"), on_bin) == []
}
