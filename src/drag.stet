// A payload that's being dragged: what it's over, and what dropping it there would do.

import ./aim { Aim }
import ./landing { Landing }
import ./negotiation { Plan, negotiate }
import ./notice { Notice, reordered_count }
import ./opener { Opener }
import ./order { gathered, lands_at, lifted }
import ./payload { Item, Payload }
import ./scene { Point, Scene }
import ./target { Target }
import ./terms { Effect }
import ./transfers { Transfers }

pub type Drag {
  pub readonly payload: Payload,
  own_targets: Set<Text>,
  // The targets that the drag reaches, from the outermost inward.
  pub readonly path: List<Target> = [],
  pub readonly wanted: Effect? = none,
  // The latest update's pointer and rows, once there has been one.
  aim: Aim? = none,
  // What the innermost willing target would take, even if a drop there would change nothing.
  pub readonly agreed: Plan? = none,
  // Where the drop would land, if that target is a list and the drop would change it.
  pub readonly landing: Landing? = none,
  pub opener: Opener,
}
  // The plan is never out of date.
  claim @agreed == negotiate(@payload, @path, @wanted)
  claim every id: Text { @own_targets.has(id) == is_own_target(@payload.items, id) }
  claim if @landing is some(landing) {
    @agreed is some(plan)
      and (not plan.deliveries.is_empty() or landing.reordered_count() > 0)
      and landing.at_home == plan.at_home
  }

pub fn Drag.new(take payload: Payload, take opener: Opener) -> Drag {
  Drag { own_targets: own_targets_of(payload.items), payload, opener }
}

pub fn Drag.move_over(
  edit self,
  scene: Scene,
  pointer: Point,
  wanted: Effect?,
  transfers: Transfers,
) {
  claim is_reachable_part(@path, scene.targets_at(pointer), @payload.items, transfers)
  claim @is_aimed(scene, pointer) and @has_seen(scene, pointer)
  claim @wanted == wanted and @payload == old @payload

  // What's dropped into a folder that's being moved would be removed along with it.
  var under_pointer = scene.targets_at(pointer)
  barred = under_pointer.find_where(
    target => @own_targets.has(target.id) or transfers.is_leaving(target.id)
  )
  if barred is some(depth) { under_pointer.truncate(depth) }

  // Most movements change nothing, and negotiating looks at every item.
  if under_pointer != @path or wanted != @wanted {
    @path = under_pointer
    @wanted = wanted
    @agreed = negotiate(@payload, @path, wanted)
  }

  @aim = Aim.new(scene, pointer, @path)
  @landing = if @agreed is some(plan) { @aim?.landing_for(plan) } else { none }
}

pub fn Drag.add_item(edit self, take item: Item) {
  claim @has_added(old item, old self)

  // The button may be released before the next update, and a folder mustn't land in itself.
  @own_targets.extend(item.own_targets)
  if @path.find_where(target => @own_targets.has(target.id)) is some(depth) {
    @path.truncate(depth)
  }

  @payload.items.push(item)
  @agreed = negotiate(@payload, @path, @wanted)
  @landing = if @agreed is some(plan) { @aim?.landing_for(plan) } else { none }
}

// The container that the pause will open, which it won't if an added item has barred it.
pub fn Drag.opening(self) -> Text? {
  pause = try @opener.pause
  @path.last_where(target => target.id == pause.container)?.id
}

// What a drop would do, or none if it would be a cancel.
pub fn Drag.plan(self) -> read Plan? {
  plan = try @agreed
  if plan.deliveries.is_empty() and @landing is none { none } else { plan }
}

// The notice for the rows that a drop would reorder, if there are any.
pub fn Drag.reorders(self, winner: Str) -> List<Notice> {
  claim reordered_count(result) == (@landing?.reordered_count() else 0)
  claim every notice in result {
    notice is :reorder(list, items, place)
      and list == winner
      and @landing is some(landing)
      and items == lifted(landing.list.ids(), landing.at_home)
      and lands_at(landing.list.ids(), items, place, landing.gap)
      and place == landing.place()
  }

  landing = @landing else return []
  if landing.reordered_count() == 0 { return [] }
  [:reorder(winner, landing.reordered(), landing.place())]
}

fn own_targets_of(items: [Item]) -> Set<Text> {
  claim every id: Text { result.has(id) == is_own_target(items, id) }

  var ids = Set<Text>()
  for item in items { ids.extend(item.own_targets) }
  ids
}

// The item is at the end of the payload, and the drag carries on where it was. It only stops
// reaching the targets that the item bars.
pub spec fn Drag.has_added(self, item: Item, before: Drag) -> Bool {
  reach = before.path.find_where(target => is_own_target(@payload.items, target.id))
  @payload.source == before.payload.source
    and @payload.items == before.payload.items + [item]
    and @path == before.path[..(reach else before.path.size)]
    and @wanted == before.wanted
    and identical(@opener, before.opener)
    and every scene: Scene, pointer: Point {
      if before.has_seen(scene, pointer) { @has_seen(scene, pointer) and @is_aimed(scene, pointer) }
    }
}

// The drag has kept this pointer, and this scene's rows for each target that it reaches.
pub spec fn Drag.has_seen(self, scene: Scene, pointer: Point) -> Bool {
  @aim is some(aim) and aim.is_from(scene, pointer, @path)
}

// The landing is the one for this pointer, and for the winning target's rows in this scene.
pub spec fn Drag.is_aimed(self, scene: Scene, pointer: Point) -> Bool {
  plan = @agreed else return @landing is none
  list = scene.list_of(plan.target) else return @landing is none
  ids = list.ids()
  if plan.deliveries.is_empty() and gathered(ids, plan.at_home, list.gap_at(pointer)) == ids {
    return @landing is none
  }

  @landing is some(landing) and landing.is_for(list, pointer, plan.at_home)
}

// `path` is all of `under_pointer` that's outside the items that are being dragged or moved.
pub spec fn is_reachable_part(
  path: [Target],
  under_pointer: [Target],
  items: [Item],
  transfers: Transfers,
) -> Bool {
  path.size <= under_pointer.size
    and path == under_pointer[..path.size]
    and (every target in path { not is_barred(target.id, items, transfers) })
    and (path.size == under_pointer.size
      or is_barred(under_pointer[path.size].id, items, transfers))
}

spec fn is_barred(id: Text, items: [Item], transfers: Transfers) -> Bool {
  is_own_target(items, id) or transfers.is_leaving(id)
}

pub spec fn is_own_target(items: [Item], id: Text) -> Bool {
  any item in items { item.own_targets.has(id) }
}
