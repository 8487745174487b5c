// A payload that's being dragged: what it's over, and what dropping it there would do.

import ./aim { Aim }
import ./negotiation { negotiate }
import ./opener { Opener }
import ./payload { Item, Payload }
import ./prospect { Prospect }
import ./scene { Point, Scene }
import ./target { Target }
import ./terms { Effect }
import ./transfers { Transfers }

pub type Drag {
  pub readonly payload: Payload,
  own_targets: Set<Text>,
  // The targets that the drag reaches, from the outermost inward.
  pub readonly path: List<Target> = [],
  pub readonly wanted: Effect? = none,
  // The latest update's pointer and rows, once there has been one.
  aim: Aim? = none,
  pub readonly prospect: Prospect,
  pub opener: Opener,
}
  // The agreement is never out of date.
  claim @prospect.agreement == negotiate(@payload, @path, @wanted)
  claim every id: Text { @own_targets.has(id) == is_own_target(@payload.items, id) }

pub fn Drag.new(take payload: Payload, take opener: Opener) -> Drag {
  prospect = Prospect.new(payload, path: [], wanted: none, aim: none)
  Drag { own_targets: own_targets_of(payload.items), payload, prospect, opener }
}

pub fn Drag.move_over(
  edit self,
  scene: Scene,
  pointer: Point,
  wanted: Effect?,
  transfers: Transfers,
) {
  claim is_reachable_part(@path, scene.targets_at(pointer), @payload.items, transfers)
  claim @prospect.is_aimed(scene, pointer) and @has_seen(scene, pointer)
  claim @wanted == wanted and @payload == old @payload

  // What's dropped into a folder that's being moved would be removed along with it.
  var path = scene.targets_at(pointer)
  cut_short(edit path, id => @own_targets.has(id) or transfers.is_leaving(id))
  @aim = Aim.new(scene, pointer, path)

  // Most movements keep to the same targets and keys, and negotiating looks at every item.
  if path == @path and wanted == @wanted {
    @prospect.follow(@aim)
  } else {
    @path = path
    @wanted = wanted
    @prospect = Prospect.new(@payload, @path, @wanted, @aim)
  }
}

pub fn Drag.add_item(edit self, take item: Item) {
  claim @has_added(old item, old self)

  // The button may be released before the next update, and a folder mustn't land in itself.
  @own_targets.extend(item.own_targets)
  cut_short(edit @path, id => @own_targets.has(id))

  @payload.items.push(item)
  @prospect = Prospect.new(@payload, @path, @wanted, @aim)
}

// Takes the outermost barred target off a path, along with those inside it.
fn cut_short(edit path: List<Target>, bars: fn(Text) -> Bool) {
  if path.find_where(target => bars(target.id)) is some(depth) { path.truncate(depth) }
}

// The container that the pause will open, which it won't if an added item has barred it.
pub fn Drag.opening(self) -> Text? {
  pause = try @opener.pause
  @path.last_where(target => target.id == pause.container)?.id
}

fn own_targets_of(items: [Item]) -> Set<Text> {
  claim every id: Text { result.has(id) == is_own_target(items, id) }

  var ids = Set<Text>()
  for item in items { ids.extend(item.own_targets) }
  ids
}

// The item is at the end of the payload, and the drag carries on where it was. It only stops
// reaching the targets that the item bars.
pub spec fn Drag.has_added(self, item: Item, before: Drag) -> Bool {
  reach = before.path.find_where(target => is_own_target(@payload.items, target.id))
  @payload.source == before.payload.source
    and @payload.items == before.payload.items + [item]
    and @path == before.path[..(reach else before.path.size)]
    and @wanted == before.wanted
    and identical(@opener, before.opener)
    and every scene: Scene, pointer: Point {
      if before.has_seen(scene, pointer) {
        @has_seen(scene, pointer) and @prospect.is_aimed(scene, pointer)
      }
    }
}

// The drag has kept this pointer, and this scene's rows for each target that it reaches.
pub spec fn Drag.has_seen(self, scene: Scene, pointer: Point) -> Bool {
  @aim is some(aim) and aim.is_from(scene, pointer, @path)
}

// `path` is all of `under_pointer` that's outside the items that are being dragged or moved.
pub spec fn is_reachable_part(
  path: [Target],
  under_pointer: [Target],
  items: [Item],
  transfers: Transfers,
) -> Bool {
  path.size <= under_pointer.size
    and path == under_pointer[..path.size]
    and (every target in path { not is_barred(target.id, items, transfers) })
    and (path.size == under_pointer.size
      or is_barred(under_pointer[path.size].id, items, transfers))
}

spec fn is_barred(id: Text, items: [Item], transfers: Transfers) -> Bool {
  is_own_target(items, id) or transfers.is_leaving(id)
}

pub spec fn is_own_target(items: [Item], id: Text) -> Bool {
  any item in items { item.own_targets.has(id) }
}
