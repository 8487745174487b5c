import dragdrop {
  Delay, Distance, Feedback, Item, Keys, Notice, Options, Point, Rect, Scene, Session, Target,
}
import tasks
import ./helpers/desktop {
  dragging, file, from_disk, on_bin, on_photos, on_trips, on_window, point_at,
}

fn later(edit session: Session, wait: Duration, x: F64, keys: Keys = Keys {}) -> List<Notice> {
  _ = tasks.sleep(wait)
  point_at(edit session, x, keys).filter(notice => notice is :open(_))
}

fn paused_at(x: F64, item: Item = file("a")) -> Session {
  var session = dragging([item])
  _ = point_at(edit session, x)
  session
}

test "a container opens when the pause is up, and not before" {
  var session = paused_at(on_photos)
  expect session.wake_at() == Clock.monotonic() + 700ms
  expect later(edit session, 699ms, on_photos) == []
  expect later(edit session, 1ms, on_photos) == [:open("photos")]
  expect session.wake_at() is none and session.feedback().opening is none
}

test "a container opens once in each visit" {
  var session = paused_at(on_photos)
  expect later(edit session, 1s, on_photos) == [:open("photos")]
  for x in [on_photos, on_trips, on_photos, on_photos, on_window, on_photos] {
    expect later(edit session, 1s, x) == []
  }

  expect later(edit session, 1s, on_photos) == [:open("photos")]
}

test "a trembling hand or a key doesn't end a pause" {
  var session = paused_at(on_photos)
  expect later(edit session, 400ms, on_photos + 4.0, Keys { control: true }) == []
  expect later(edit session, 300ms, on_photos - 4.0) == [:open("photos")]
}

test "by default, moving just over 4 units starts the pause again" {
  var session = paused_at(on_photos)
  expect later(edit session, 700ms, on_photos + 4.001) == []
  expect session.wake_at() == Clock.monotonic() + 700ms
}

test "creeping across a container isn't a pause" {
  var session = paused_at(10.0)
  for x in [13.0, 16.0, 19.0] { expect later(edit session, 400ms, x) == [] }
}

test "a pause starts again on another container, and only the innermost opens" {
  var session = paused_at(19.0)
  expect later(edit session, 600ms, 20.0) == []
  expect later(edit session, 600ms, 20.0) == []
  expect later(edit session, 100ms, 20.0) == [:open("trips")]
  expect later(edit session, 1h, 20.0) == []
}

test "a container that refuses the payload opens too, since what's in it may not" {
  var session = paused_at(on_photos, Item { id: "odd", offers: [] })
  expect session.feedback() == Feedback { badge: :refused, opening: "photos" }
  expect later(edit session, 1s, on_photos) == [:open("photos")]
}

test "a plain target doesn't open, and nor does a folder that's being dragged" {
  x = each(on_bin, on_photos, on_trips)
  var session = paused_at(x, Item { ..file("album"), own_targets: ["photos"] })
  expect session.wake_at() is none and later(edit session, 1h, x) == []
}

test "a pause doesn't outlive its drag" {
  var session = paused_at(on_photos)
  _ = session.start(from_disk([file("b")]))
  expect session.wake_at() is none and later(edit session, 1s, on_photos) == []
}

test "the delay and the drift can be set" {
  var session = Session.new(Options { open_delay: 2s, pause_drift: 8.0 })
  _ = session.start(from_disk([file("a")]))
  for x in [10.0, 18.0] { expect later(edit session, 1s, x) == [] }
  expect later(edit session, 1s, 18.0) == [:open("photos")]
}

test "the delay and the drift can't be negative" {
  expect Delay.of(-1us) is none
  expect Distance.of(each(-0.5, 0.0 / 0.0)) is none
}

// Points at a container that stretches far from the origin in every direction.
fn point_on_shelf(edit session: Session, x: Int, y: Int, now: MonotonicTime) -> List<Notice> {
  var scene = Scene.new()
  bounds = Rect { x: -100.0, y: -100.0, width: 200.0, height: 200.0 }
  scene.add(Target { id: "shelf", opens: true }, bounds)
  session.update(scene, Point { x: F64(x), y: F64(y) }, Keys {}, now)
}

fn dragging_with(options: Options) -> Session {
  var session = Session.new(options)
  _ = session.start(from_disk([file("a")]))
  session
}

test "sliding down a tall container isn't a pause" {
  var session = dragging([file("a")])
  began = Clock.monotonic()
  _ = point_on_shelf(edit session, 0, 0, began)
  for step in 1..10 {
    expect point_on_shelf(edit session, 0, step * 5, began + 1s * step) == []
  }
}

test "the pointer may drift anywhere in a circle, and no farther" {
  began = Clock.monotonic()
  for across in -6..=6 {
    for down in -6..=6 {
      var session = dragging_with(Options { pause_drift: 5.0 })
      _ = point_on_shelf(edit session, 20, -30, began)
      notices = point_on_shelf(edit session, 20 + across, -30 + down, began + 1s)
      expect notices.has(:open("shelf")) == (across * across + down * down <= 25)
    }
  }
}

test "waking when the session says opens the container, whatever the delay" {
  open_delay = each(1us, 100ms, 2s, 24h)
  var session = dragging_with(Options { open_delay, pause_drift: each(0.0, 4.0) })
  began = Clock.monotonic()
  _ = point_on_shelf(edit session, 1, 2, began)
  expect point_on_shelf(edit session, 1, 2, began + open_delay - 1us) == []
  expect session.wake_at() == began + open_delay
  expect point_on_shelf(edit session, 1, 2, began + open_delay) == [:open("shelf")]
}

test "with no delay, a container opens as soon as it's entered" {
  var session = dragging_with(Options { open_delay: 0ms })
  expect point_on_shelf(edit session, 0, 0, Clock.monotonic())
    == [:entered("shelf"), :open("shelf")]
  expect session.wake_at() is none
}

test "a delay that outlasts the clock opens nothing" {
  var session = dragging_with(Options { open_delay: Duration.from_ms(Int.max_value()) })
  _ = point_on_shelf(edit session, 0, 0, Clock.monotonic())
  expect session.wake_at() == MonotonicTime.distant_future()
  expect point_on_shelf(edit session, 0, 0, MonotonicTime.distant_future()) == []
}
