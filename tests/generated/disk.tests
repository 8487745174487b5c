// Lets a user drag folders around a slow disk, whose program does just what its notices say. It
// knows none of the package's rules, and only checks that nothing is lost.

import dragdrop { Item, Keys, Notice, Payload, Point, Rect, Request, Scene, Session }
import ../helpers/desktop { file, folder }
import ../helpers/gestures { drag }

// A copy gets a new id, and keeps its original's `contents`.
data Folder { id: Text, parent: Text?, contents: Int }

// README.md's two ways to be safe: list every target that could appear, or decline some requests.
type Care = lists_all | declines

// A parent comes before its children, here and in what was fetched.
type Drive {
  care: Care,
  folders: List<Folder>,
  // Each request that's waiting, with its item and all that was inside that when it was fetched.
  fetched: List<(Request, List<Folder>)> = [],
  session: Session = Session.new(),
}

fn subtree(folders: [Folder], top: Str) -> List<Folder> {
  var found = List<Folder>()
  for each in folders {
    if each.id == top or found.any(outer => each.parent == outer.id) { found.push(each) }
  }

  found
}

// A folder is a target in the tree, and in a window that's only opened after the pick-up.
type View = tree | window

fn pane_of(id: Str) -> Text { "{id}:pane" }

fn folder_of(target: Str) -> Text { target.cut(':').0 }

// The tree is scrolled and folded so that just this folder and those around it are showing.
fn Drive.scene_showing(self, id: Str, view: View) -> Scene {
  bounds = Rect { x: 0.0, y: 0.0, width: 1.0, height: 1.0 }
  var lineage = List<Folder>(), scene = Scene.new()
  if view == :window {
    scene.add(folder(pane_of(id)), bounds)
    return scene
  }

  for each in reverse @folders {
    if each.id == id or each.id == lineage.last()?.parent { lineage.push(each) }
  }

  for each in reverse lineage { scene.add(folder(each.id), bounds, each.parent) }
  scene
}

fn Drive.deliver(edit self, notices: [Notice]) {
  for notice in notices {
    match notice {
      :fetch(request) => @fetched.push((request, subtree(@folders, request.item)))
      :remove(_, item) => {
        doomed = subtree(@folders, item)
        @folders.retain(each => not doomed.has(each))
      }
      :finished(outcome) => @fetched.retain(((request, _)) => request.transfer != outcome.transfer)
      else => {}
    }
  }
}

fn Drive.parent_of(self, id: Str) -> Text? { @folders.first_where(each => each.id == id)?.parent }

fn Drive.item_for(self, id: Str) -> Item {
  if @care == :declines { return file(id) }

  // In the tree, a subfolder is inside its folder. Its window isn't.
  panes = subtree(@folders, id).map(each => pane_of(each.id))
  homes: List<Text> = if @parent_of(id) is some(parent) { [parent, pane_of(parent)] } else { [] }
  Item { ..file(id), own_targets: panes + [id], homes }
}

fn Drive.is_within(self, id: Str, outer: Str) -> Bool {
  subtree(@folders, outer).any(each => each.id == id)
}

fn Drive.must_decline(self, request: Request) -> Bool {
  onto = folder_of(request.target)
  is_gone = not @folders.any(each => each.id == request.item)
  (request.effect == :move and (@parent_of(request.item) == onto or is_gone))
    or @is_within(onto, request.item)
    or @fetched.any(((other, _)) => other.effect == :move and @is_within(onto, other.item))
}

// The folder `added` joins the drag just before the drop.
fn Drive.drag(
  edit self,
  ids: [Text],
  onto: Str,
  view: View,
  added: Text? = none,
  keys: Keys = Keys {},
) {
  items = ids.map(id => @item_for(id))
  _ = @session.start(Payload { source: "disk", items }) catch _ { return }
  scene = @scene_showing(onto, view)
  _ = @session.update(scene, Point { x: 0.0, y: 0.0 }, keys, Clock.monotonic())
  if added is some(id) {
    @session.add_item(@item_for(id)) catch _ {}
  }

  @deliver(@session.drop())
}

fn Drive.answer(edit self, at: Int, has_room: Bool) {
  (request, data) = @fetched.remove(at)
  onto = folder_of(request.target)
  is_unsafe = @care == :declines and @must_decline(request)
  if not has_room or is_unsafe or not @folders.any(each => each.id == onto) {
    @deliver(@session.decline(request))
    return
  }

  // What's moved to where it already is just overwrites itself.
  if request.effect != :move or @parent_of(request.item) != onto {
    suffix = " from {request.transfer}/{request.item}"
    @folders += data.map(each => Folder {
      id: each.id + suffix,
      parent: if each.id == request.item { onto } else { each.parent.map(id => id + suffix) },
      contents: each.contents,
    })
  }

  @deliver(@session.confirm(request))
}

// A position, which wraps around in a shorter list.
type Pick = Int where 0 <= it <= 7

type Step =
  | drag(Pick, and_also: Pick?, onto: Pick, View, added: Pick?, is_copy: Bool)
  | store(Pick)
  | decline(Pick)
  | abandon(Pick)

fn Drive.pick(self, pick: Pick) -> Text { @folders[@folders.size - 1 - pick % @folders.size].id }

fn Drive.take_step(edit self, step: Step) {
  match step {
    :drag(one, other, onto, view, added, is_copy) => {
      var ids: List<Text> = [@pick(one)]
      if other is some(pick) { ids.push_unique(@pick(pick)) }
      @drag(ids, @pick(onto), view, added.map(pick => @pick(pick)), Keys { control: is_copy })
    }
    _ if @fetched.is_empty() => {}
    :store(pick) => @answer(pick % @fetched.size, has_room: true)
    :decline(pick) => @answer(pick % @fetched.size, has_room: false)
    :abandon(pick) => @deliver(@session.abandon(@fetched[pick % @fetched.size].0.transfer))
  }
}

const at_first: List<Folder> = [
  Folder { id: "root", parent: none, contents: 0 },
  Folder { id: "a", parent: "root", contents: 1 },
  Folder { id: "b", parent: "root", contents: 2 },
  Folder { id: "c", parent: "root", contents: 3 },
  Folder { id: "d", parent: "a", contents: 4 },
  Folder { id: "e", parent: "d", contents: 5 },
]

// Stores all that's waiting, and returns the folders whose contents are then nowhere.
fn Drive.lost(edit self) -> List<Text> {
  while not @fetched.is_empty() { @answer(0, has_room: true) }
  at_first
    .filter(first => not @folders.any(each => each.contents == first.contents))
    .map(first => first.id)
}

test "nothing is lost by a move to a window that opens on its own folder" {
  var drive = Drive { care: each(Care.all), folders: at_first }
  drive.drag(["d"], onto: "a", view: :window)
  expect drive.lost() == []
}

test "nothing is lost by a move to a window that opens inside a moving folder" {
  var drive = Drive { care: each(Care.all), folders: at_first }
  drive.drag(["a"], onto: "b", view: :tree)
  drive.drag(["c"], onto: "d", view: :window)
  if drive.fetched.size == 2 { drive.answer(1, has_room: true) }
  expect drive.lost() == []
}

// A series is kept short, since each copy can double the number of folders.
type Steps = List<Step> where it.size <= 16

test "no series of drags and answers loses a folder's contents" (steps: Steps) {
  var drive = Drive { care: each(Care.all), folders: at_first }
  for step in steps { drive.take_step(step) }
  expect drive.lost() == []
}
