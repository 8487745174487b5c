// Laws about a session's whole life, whatever calls are made and in whatever order. This file is
// only here for its proofs, and the package's users can't import it.

import ./dragdrop { Item, Keys, Notice, Options, Payload, Point, Request, Scene, Session }
import ./src/notice { entries, exits }
import ./src/opener { distance }

pub type Call =
  | start(Payload)
  | add_item(Item)
  | update(Scene, Point, Keys, MonotonicTime)
  | cancel
  | drop
  | confirm(Request)
  | decline(Request)
  | abandon(Int)

// Once the last drag has ended, every target has had one `left` or `dropped` for each `entered`.
pub fn every_entry_has_an_exit(
  options: Options,
  calls: [Call],
  ends_in_drop: Bool,
) -> List<Notice> {
  claim every target: Text { entries(result, target) == exits(result, target) }

  var session = Session.new(options), told = List<Notice>()
  for call in calls {
    invariant every target: Text {
      entries(told, target) == exits(told, target) + Int(session.is_over(target))
    }

    told += make(edit session, call)
  }

  told + if ends_in_drop { session.drop() } else { session.cancel() }
}

// Confirming a request removes its item exactly if it's a move that the session asked for, and that
// hasn't been answered or abandoned since. So no request removes its item twice.
pub fn only_a_first_receipt_removes(options: Options, calls: [Call], request: Request) -> Bool {
  claim result

  var session = Session.new(options), was_asked = false, was_settled = false
  for call in calls {
    invariant session.awaits(request) == (was_asked and not was_settled)
    invariant if was_asked { session.has_numbered(request.transfer) } else { not was_settled }

    if was_asked and settles(call, request) { was_settled = true }
    if make(edit session, call).has(:fetch(request)) { was_asked = true }
  }

  is_removed = session.confirm(request).has(:remove(request.source, request.item))
  is_removed == (request.effect == :move and was_asked and not was_settled)
}

// While a move is unanswered, its item is in no drag from a view that shares one of its homes,
// whether by a pick-up or by an addition.
pub fn a_moving_item_is_never_dragged(
  options: Options,
  earlier: [Call],
  later: [Call],
  request: Request,
  home: Text,
) -> ProofOnly<Bool> {
  claim result

  var session = Session.new(options)
  for call in earlier { _ = make(edit session, call) }
  spec was_home = drags_from(session, request.item, home)
  if request.effect != :move or not session.drop().has(:fetch(request)) { return proof_only(true) }

  for call in later {
    invariant session.has_numbered(request.transfer)
    invariant if was_home and session.awaits(request) { session.holds_for(request, home) }

    _ = make(edit session, call)
  }

  // A drag never holds an item that's still moving. This step spares the prover a long search.
  prove if drags_from(session, request.item, home) { not session.holds_for(request, home) }
  proof_only(not (was_home and session.awaits(request) and drags_from(session, request.item, home)))
}

// Whether the drag has an item of this id that has this home, counting its source as one.
spec fn drags_from(session: Session, id: Text, home: Text) -> Bool {
  session.dragged() is some(payload) and any item in payload.items {
    item.id == id and (home == payload.source or item.homes.has(home))
  }
}

// Letting go only fetches items of the last payload that `start` was given, accepted or not, and
// those that were added since.
pub fn only_the_last_pick_up_drops(
  options: Options,
  earlier: [Call],
  payload: Payload,
  later: [Call],
) -> List<Notice> {
  proved require every call in later { call is not :start(_) }
  claim every request: Request {
    if result.has(:fetch(request)) {
      request.source == payload.source and is_gathered(request.item, payload, later)
    }
  }

  var session = Session.new(options)
  for call in earlier { _ = make(edit session, call) }
  _ = make(edit session, :start(payload))
  for at, call in later {
    invariant if session.dragged() is some(dragged) {
      dragged.source == payload.source
        and every item in dragged.items { is_gathered(item.id, payload, later[..at]) }
    }

    _ = make(edit session, call)
  }

  session.drop()
}

spec fn is_gathered(id: Text, payload: Payload, calls: [Call]) -> Bool {
  (any item in payload.items { item.id == id })
    or any call in calls { call is :add_item(item) and item.id == id }
}

// An update, and the items that are added just before it.
pub data Movement {
  added: List<Item>,
  scene: Scene,
  pointer: Point,
  keys: Keys,
  now: MonotonicTime,
}

// Returns what a drag's last movement tells the targets. It only opens a container if the pointer
// has stayed by one spot on it for the whole delay, and nothing before this drag counts toward
// that.
pub fn only_a_pause_opens(
  options: Options,
  earlier: [Call],
  payload: Payload,
  movements: [Movement],
) -> List<Notice> {
  claim every container: Text {
    if result.has(:open(container)) {
      any from in 0..movements.size {
        stays(movements[from..], container, options.pause_drift)
          and movements[movements.size - 1].now - movements[from].now >= options.open_delay
      }
    }
  }

  var session = Session.new(options), told = List<Notice>()
  for call in earlier { _ = make(edit session, call) }
  _ = session.start(payload) catch _ { return [] }

  spec var first = 0  // The movement at which the latest pause began.
  for at, each in movements {
    invariant if session.pause() is some(pause) {
      0 <= first < at
        and identical(pause.anchor, movements[first].pointer)
        and pause.since == movements[first].now
        and stays(movements[first..at], pause.container, options.pause_drift)
    }

    invariant every container: Text {
      if told.has(:open(container)) {
        0 <= first < at
          and stays(movements[first..at], container, options.pause_drift)
          and movements[at - 1].now - movements[first].now >= options.open_delay
      }
    }

    spec before = session.pause()
    for item in each.added {
      invariant identical(session.pause(), before)

      session.add_item(item) catch _ {}
    }

    told = session.update(each.scene, each.pointer, each.keys, each.now)
    spec goes_on = before is some(pause)
      and distance(pause.anchor, each.pointer) <= options.pause_drift
      and (session.pause()?.container == pause.container or told.has(:open(pause.container)))
    spec first = if goes_on { first } else { at }
  }

  told
}

// Every movement is over the container, and near the first.
spec fn stays(movements: [Movement], container: Text, drift: F64) -> Bool {
  every at, each in movements {
    each.scene.targets_at(each.pointer).any(target => target.id == container and target.opens)
      and (at == 0 or distance(movements[0].pointer, each.pointer) <= drift)
  }
}

fn settles(call: Call, request: Request) -> Bool {
  match call {
    :confirm(answered) | :decline(answered) => answered == request
    :abandon(transfer) => transfer == request.transfer
    else => false
  }
}

fn make(edit session: Session, call: Call) -> List<Notice> {
  claim every request: Request, target: Text {
    if (old session).has_numbered(request.transfer) {
      session.has_numbered(request.transfer)
        and if session.awaits(request) {
          (old session).awaits(request)
            and session.holds_for(request, target) == (old session).holds_for(request, target)
        }
    }
  }

  match call {
    :start(payload) => session.start(payload) catch _ { [] }  // A refused start tells nobody.
    :add_item(item) => {
      session.add_item(item) catch _ {}
      []
    }
    :update(scene, pointer, keys, now) => session.update(scene, pointer, keys, now)
    :cancel => session.cancel()
    :drop => session.drop()
    :confirm(request) => session.confirm(request)
    :decline(request) => session.decline(request)
    :abandon(transfer) => session.abandon(transfer)
  }
}
