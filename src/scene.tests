import ./rows { Row }

fn span(from: F64, to: F64) -> Rect { Rect { x: from, y: 0.0, width: to - from, height: 10.0 } }

fn Scene.ids_at(self, x: F64, y: F64 = 5.0) -> Text {
  @targets_at(Point { x, y }).map(target => target.id).join(" ")
}

fn window_with_list() -> Scene {
  var scene = Scene.new()
  scene.add(Target { id: "window" }, span(0.0, 100.0))
  scene.add(Target { id: "list" }, span(10.0, 50.0), inside: "window")
  scene.add(Target { id: "row" }, span(40.0, 60.0), inside: "list")
  scene
}

test "a point finds the targets around it, outermost first" {
  expect window_with_list().ids_at(45.0) == "window list row"
  expect window_with_list().ids_at(each(-1.0, F64.infinity(), 0.0 / 0.0)) == ""
}

test "a target includes its near edges and not its far ones" {
  scene = window_with_list()
  expect scene.ids_at(0.0, 0.0) == "window"
  expect scene.ids_at(100.0, 0.0) == "" and scene.ids_at(0.0, 10.0) == ""
}

test "each edge of a target is where its bounds say" {
  var scene = Scene.new()
  scene.add(Target { id: "card" }, Rect { x: -10.0, y: 30.0, width: 5.0, height: 20.0 })
  expect scene.ids_at(each(-10.0, -5.5), each(30.0, 49.5)) == "card"
  expect scene.ids_at(each(-10.5, -5.0, 0.0), 40.0) == ""
  expect scene.ids_at(-7.0, each(0.0, 29.5, 50.0)) == ""
}

test "a target with no area can't be hit" {
  var scene = Scene.new()
  extent = each(0.0, -5.0, 0.0 / 0.0)
  scene.add(Target { id: "thin" }, Rect { x: 0.0, y: -9.0, width: extent, height: 18.0 })
  scene.add(Target { id: "flat" }, Rect { x: -9.0, y: 0.0, width: 18.0, height: extent })
  expect scene.ids_at(each(0.0, -1.0), each(0.0, -1.0)) == ""
}

test "the part of a row that's scrolled out of its list can't be hit" {
  expect window_with_list().ids_at(55.0) == "window"
}

test "a later sibling hides an earlier one, and all that's inside it" {
  var scene = window_with_list()
  scene.add(Target { id: "dialog" }, span(30.0, 70.0))
  scene.add(Target { id: "cell" }, span(40.0, 50.0), inside: "row")
  expect scene.ids_at(45.0) == "dialog"
}

test "a target needs a new id and a parent that's already there" {
  var scene = window_with_list()
  expect scene.add(Target { id: "row" }, span(0.0, 1.0)) fails :duplicate_target("row")
  expect scene.add(Target { id: "a" }, span(0.0, 1.0), inside: "a") fails :unknown_parent("a")
}

test "targets nest to any depth" {
  var scene = Scene.new()
  scene.add(Target { id: "0" }, span(0.0, 1.0))
  for depth in 1..20_000 {
    scene.add(Target { id: "{depth}" }, span(0.0, 1.0), "{depth - 1}")
  }

  expect scene.targets_at(Point { x: 0.0, y: 0.0 }).size == 20_000
}

fn layout_of(ids: Str) -> Layout {
  Layout { direction: :down, rows: ids.words().map(id => Row { id, bounds: span(0.0, 100.0) }) }
}

test "a list with two rows of one id is refused, and leaves the scene as it was" {
  var scene = window_with_list()
  todo = Target { id: "todo" }
  inside: Str? = each(none, "window")
  expect scene.add(todo, span(0.0, 100.0), inside, layout_of("a b a")) fails :duplicate_row("a")
  expect scene.ids_at(45.0) == "window list row" and scene.list_of("todo") is none

  scene.add(todo, span(0.0, 100.0), inside, layout_of("a b"))
  expect scene.list_of("todo")?.rows.size == 2
}

test "a row isn't a target, and may share its id with one or with another list's row" {
  var scene = Scene.new()
  scene.add(Target { id: "todo" }, span(0.0, 50.0), list: layout_of("milk done"))
  scene.add(Target { id: "done" }, span(50.0, 100.0), list: layout_of("milk todo"))
  expect scene.ids_at(5.0) == "todo" and scene.ids_at(55.0) == "done"
  expect scene.add(Target { id: "a" }, span(0.0, 1.0), inside: "milk") fails :unknown_parent("milk")
}
