// What the tests do to a session, whatever its scene.

import dragdrop { Item, Keys, Notice, Payload, Point, Rect, Request, Scene, Session, Target }

// Somewhere for a drag to be.
pub data Spot { scene: Scene, pointer: Point }

// Each of these targets is inside the one before.
pub fn over(path: [Target]) -> Spot {
  bounds = Rect { x: 0.0, y: 0.0, width: 1.0, height: 1.0 }
  var scene = Scene.new()
  for depth, target in path { scene.add(target, bounds, inside: path.get(depth - 1)?.id) }
  Spot { scene, pointer: Point { x: 0.0, y: 0.0 } }
}

pub fn at_height(take scene: Scene, y: F64) -> Spot { Spot { scene, pointer: Point { x: 1.0, y } } }

pub fn picked_up(source: Str, items: [Item]) -> Session {
  var session = Session.new()
  _ = session.start(Payload { source, items })
  session
}

pub fn move_to(edit session: Session, spot: Spot, keys: Keys = Keys {}) -> List<Notice> {
  session.update(spot.scene, spot.pointer, keys, Clock.monotonic())
}

pub fn hover(edit session: Session, path: [Target], keys: Keys = Keys {}) -> List<Notice> {
  move_to(edit session, over(path), keys)
}

pub fn hover_at(edit session: Session, scene: Scene, y: F64, keys: Keys = Keys {}) {
  _ = move_to(edit session, at_height(scene, y), keys)
}

// Picks up, points and lets go. It fails if the pick-up is refused.
pub fn drag(
  edit session: Session,
  source: Str,
  items: [Item],
  onto: Spot,
  keys: Keys = Keys {},
) -> List<Request> {
  _ = session.start(Payload { source, items })
  _ = move_to(edit session, onto, keys)
  requests_in(session.drop())
}

pub fn requests_in(notices: [Notice]) -> List<Request> {
  notices.filter_map(notice => if notice is :fetch(request) { request } else { none })
}

// The test runs once for each way in which a request can stop waiting.
pub fn settle(edit session: Session, request: Request) {
  _ = match each(0..3) {
    0 => session.confirm(request)
    1 => session.decline(request)
    else => session.abandon(request.transfer)
  }
}
