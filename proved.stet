// Laws about a session's whole life, whatever calls are made and in whatever order. This file is
// only here for its proofs, and the package's users can't import it.

import ./dragdrop { Keys, Notice, Options, Payload, Point, Request, Scene, Session }
import ./src/notice { entries, exits }

pub type Call =
  | start(Payload)
  | update(Scene, Point, Keys, MonotonicTime)
  | cancel
  | drop
  | confirm(Request)
  | decline(Request)
  | abandon(Int)

// Once the last drag has ended, every target has had one `left` or `dropped` for each `entered`.
pub fn every_entry_has_an_exit(
  options: Options,
  calls: [Call],
  ends_in_drop: Bool,
) -> List<Notice> {
  claim every target: Text { entries(result, target) == exits(result, target) }

  var session = Session.new(options), told = List<Notice>()
  for call in calls {
    invariant every target: Text {
      entries(told, target) == exits(told, target) + Int(session.is_over(target))
    }

    told += make(edit session, call)
  }

  told + if ends_in_drop { session.drop() } else { session.cancel() }
}

// Confirming a request removes its item exactly if it's a move that the session asked for, and that
// hasn't been answered or abandoned since. So no request removes its item twice.
pub fn only_a_first_receipt_removes(options: Options, calls: [Call], request: Request) -> Bool {
  claim result

  var session = Session.new(options), was_asked = false, was_settled = false
  for call in calls {
    invariant session.awaits(request) == (was_asked and not was_settled)
    invariant if was_asked { session.has_numbered(request.transfer) } else { not was_settled }

    if was_asked and settles(call, request) { was_settled = true }
    if make(edit session, call).has(:fetch(request)) { was_asked = true }
  }

  is_removed = session.confirm(request).has(:remove(request.source, request.item))
  is_removed == (request.effect == :move and was_asked and not was_settled)
}

fn settles(call: Call, request: Request) -> Bool {
  match call {
    :confirm(answered) | :decline(answered) => answered == request
    :abandon(transfer) => transfer == request.transfer
    else => false
  }
}

fn make(edit session: Session, call: Call) -> List<Notice> {
  match call {
    :start(payload) => session.start(payload) catch _ { [] }  // A refused start tells nobody.
    :update(scene, pointer, keys, now) => session.update(scene, pointer, keys, now)
    :cancel => session.cancel()
    :drop => session.drop()
    :confirm(request) => session.confirm(request)
    :decline(request) => session.decline(request)
    :abandon(transfer) => session.abandon(transfer)
  }
}
