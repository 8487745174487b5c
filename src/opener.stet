// Opens the container under the pointer, once the pointer has paused there.

import ./scene { Point }
import ./target { Target }

pub type Delay = Duration where it >= 0ms
pub type Distance = F64 where it >= 0.0

pub data Pause { container: Text, anchor: Point, since: MonotonicTime }

pub type Opener {
  pub readonly delay: Delay,
  drift: Distance,
  pub readonly pause: Pause? = none,
  // The containers that were told to open, and that the drag hasn't left since.
  opened: List<Text> = [],
}

pub fn Opener.new(delay: Delay, drift: Distance) -> Opener { Opener { delay, drift } }

// Returns the container to open now, if any. `path` runs from the outermost target inward.
pub fn Opener.update(edit self, path: [Target], pointer: Point, now: MonotonicTime) -> Text? {
  claim if result is some(id) {
    (any target in path { target.id == id and target.opens }) and (old self).has_waited(id, now)
  }

  // A pause is never backdated, or carried over from another container.
  claim if @pause is some(pause) { pause.since == now or identical(@pause, old @pause) }

  @opened.retain(id => path.any(target => target.id == id))
  previous = @pause.take()
  container = try path.last_where(target => target.opens)
  if @opened.has(container.id) { return none }

  pause = match previous {
    some(held) if held.container == container.id and is_near(held.anchor, pointer, @drift) => held
    else => Pause { container: container.id, anchor: pointer, since: now }
  }

  if now - pause.since < @delay {
    @pause = pause
    return none
  }

  @opened.push(container.id)
  container.id
}

fn is_near(a: Point, b: Point, limit: Distance) -> Bool { (a.x - b.x).hypot(a.y - b.y) <= limit }

pub spec fn Opener.has_waited(self, container: Text, now: MonotonicTime) -> Bool {
  @delay == 0ms
    or (@pause is some(pause) and pause.container == container and now - pause.since >= @delay)
}
