// Opens the container under the pointer, once the pointer has paused there.

import ./scene { Point }
import ./target { Target }

pub type Delay = Duration where it >= 0ms
pub type Distance = F64 where it >= 0.0

pub data Pause { container: Text, anchor: Point, since: MonotonicTime }

pub type Opener {
  pub readonly delay: Delay,
  pub readonly drift: Distance,
  pub readonly pause: Pause? = none,
  // The containers that were told to open, and that the drag hasn't left since.
  opened: List<Text> = [],
}

pub fn Opener.new(delay: Delay, drift: Distance) -> Opener { Opener { delay, drift } }

// Returns the container to open now, if any. `path` runs from the outermost target inward.
pub fn Opener.update(edit self, path: [Target], pointer: Point, now: MonotonicTime) -> Text? {
  claim @follows(old self, path, pointer, now)
  claim result == (old self).due(path, pointer, now)
  claim if result is some(id) {
    (any target in path { target.id == id and target.opens }) and (old self).has_waited(id, now)
  }

  // A pause is never backdated, or carried over from another container.
  claim if @pause is some(pause) { pause.since == now or identical(@pause, old @pause) }

  @opened.retain(id => path.any(target => target.id == id))
  previous = @pause.take()
  container = try path.last_where(target => target.opens)
  if @opened.has(container.id) { return none }

  pause = match previous {
    some(held) if held.container == container.id and is_near(held.anchor, pointer, @drift) => held
    else => Pause { container: container.id, anchor: pointer, since: now }
  }

  if now - pause.since < @delay {
    @pause = pause
    return none
  }

  @opened.push(container.id)
  container.id
}

fn is_near(a: Point, b: Point, limit: Distance) -> Bool {
  claim result == (distance(a, b) <= limit)

  (a.x - b.x).hypot(a.y - b.y) <= limit
}

// The claims above are written in terms of these definitions.

pub spec fn distance(from: Point, to: Point) -> F64 {
  across = from.x - to.x
  down = from.y - to.y
  across.hypot(down)
}

// The pause that an update is part of. It's over the innermost container, unless that has opened.
spec fn Opener.pause_at(self, path: [Target], pointer: Point, now: MonotonicTime) -> Pause? {
  container = try path.last_where(target => target.opens)?.id
  if @opened.has(container) { return none }

  has_stayed = @pause is some(pause)
    and pause.container == container
    and distance(pause.anchor, pointer) <= @drift
  if has_stayed { @pause } else { Pause { container, anchor: pointer, since: now } }
}

// That pause's container, if the pause has lasted for the whole delay.
pub spec fn Opener.due(self, path: [Target], pointer: Point, now: MonotonicTime) -> Text? {
  pause = try @pause_at(path, pointer, now)
  if now - pause.since >= @delay { pause.container } else { none }
}

// A pause is kept until it's due, and then its container is remembered until the drag leaves it.
pub spec fn Opener.follows(
  self,
  before: Opener,
  path: [Target],
  pointer: Point,
  now: MonotonicTime,
) -> Bool {
  due = before.due(path, pointer, now)
  identical(@pause, if due is none { before.pause_at(path, pointer, now) } else { none })
    and every id: Text {
      @opened.has(id)
        == (due == id or (before.opened.has(id) and any target in path { target.id == id }))
    }
}

pub spec fn Opener.is_fresh(self) -> Bool { @pause is none and @opened.is_empty() }

pub spec fn Opener.has_waited(self, container: Text, now: MonotonicTime) -> Bool {
  @delay == 0ms
    or (@pause is some(pause) and pause.container == container and now - pause.since >= @delay)
}
