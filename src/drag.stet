// A payload that's being dragged: what it's over, and what dropping it there would do.

import ./hover { Hover, reports_change }
import ./negotiation { Plan, negotiate }
import ./notice { Notice }
import ./opener { Opener }
import ./payload { Item, Payload }
import ./target { Target }
import ./terms { Effect }

pub type Drag {
  pub readonly payload: Payload,
  own_targets: Set<Text>,
  // The targets that the drag is over, from the outermost inward.
  pub readonly path: List<Target> = [],
  pub readonly wanted: Effect? = none,
  pub readonly plan: Plan? = none,
  pub readonly hover: Hover = Hover.new(),
  pub opener: Opener,
}
  // The plan is never out of date.
  claim @plan == negotiate(@payload.items, @path, @wanted)
  claim every id: Text {
    @hover.entered.has(id) == any target in @path { target.id == id }
  }
  claim every id: Text { @own_targets.has(id) == is_own_target(@payload.items, id) }

pub fn Drag.new(take payload: Payload, take opener: Opener) -> Drag {
  Drag { own_targets: own_targets_of(payload.items), payload, opener }
}

// `under_pointer` runs from the outermost target inward.
pub fn Drag.move_over(
  edit self,
  take under_pointer: List<Target>,
  wanted: Effect?,
) -> List<Notice> {
  claim is_reachable_part(@path, old under_pointer, @payload.items)
  claim @wanted == wanted and @payload == old @payload
  claim reports_change(result, old @hover.entered, @hover.entered)
  claim every notice in result { notice is :entered(_) | :left(_) }

  if under_pointer.find_where(target => @own_targets.has(target.id)) is some(depth) {
    under_pointer.truncate(depth)
  }

  // Most movements change nothing, and negotiating looks at every item.
  if under_pointer == @path and wanted == @wanted { return [] }

  @path = under_pointer
  @wanted = wanted
  @plan = negotiate(@payload.items, @path, wanted)
  @hover.move_to(Set.of(@path.map(target => target.id)))
}

fn own_targets_of(items: [Item]) -> Set<Text> {
  claim every id: Text { result.has(id) == is_own_target(items, id) }

  var ids = Set<Text>()
  for item in items { ids.extend(item.own_targets) }
  ids
}

// `path` is all of `under_pointer` that's outside the items that are being dragged.
pub spec fn is_reachable_part(path: [Target], under_pointer: [Target], items: [Item]) -> Bool {
  path.size <= under_pointer.size
    and path == under_pointer[..path.size]
    and (every target in path { not is_own_target(items, target.id) })
    and (path.size == under_pointer.size or is_own_target(items, under_pointer[path.size].id))
}

spec fn is_own_target(items: [Item], id: Text) -> Bool {
  any item in items { item.own_targets.has(id) }
}
