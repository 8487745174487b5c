// Drops whose source and target spell a format differently.

import dragdrop { Item, Request, Session, Target, Terms }
import ./helpers/gestures { hover, picked_up, requests_in }

fn over_notes(accepted: Str, offered: Str) -> Session {
  item = Item { id: "a", offers: [Terms { format: offered, effects: [:copy] }] }
  notes = Target { id: "notes", accepts: [Terms { format: accepted, effects: [:copy] }] }
  var session = picked_up("editor", [item])
  _ = hover(edit session, [notes])
  session
}

test "a space by a semicolon doesn't stop a drop, and the request has the source's spelling" {
  spellings = ["text/plain;charset=utf-8", "Text/Plain ; charset=UTF-8"]
  offered = each(0, 1)
  var session = over_notes(spellings[1 - offered], spellings[offered])
  expect session.feedback().badge == :allowed(:copy, 1, 1)
  expect requests_in(session.drop()).map(request => request.format) == [spellings[offered]]
}

test "a parameter that's different, missing or quoted still stops a drop" {
  offered = each("text/plain; charset=utf-16", "text/plain", `text/plain;charset="utf-8"`)
  expect over_notes("text/plain;charset=utf-8", offered).feedback().badge == :refused
}

test "case is only ignored for the letters A to Z" {
  label = Terms { format: "Étiquette", effects: [:move, :copy] }
  var session =
    picked_up("editor", [Item { id: "a", offers: [Terms { ..label, format: "étiquette" }] }])
  _ = hover(edit session, [Target { id: "notes", accepts: [label] }])
  expect session.feedback().badge == :refused

  session.add_item(Item { id: "b", offers: [Terms { ..label, format: "ÉTIQUETTE" }] })
  expect session.feedback().badge == :allowed(:move, 1, 2)
  expect requests_in(session.drop()) is [Request { item: "b", format: "ÉTIQUETTE", .. }]
}
