// What a drag keeps of an update, so that it can find its landing again without the scene.

import ./landing { Landing }
import ./negotiation { Agreement }
import ./rows { RowList }
import ./scene { Point, Scene }
import ./target { Target }

// `lists` has the rows of each list that the drag is over, since any of them may come to win.
pub type Aim { pointer: Point, lists: Map<Text, Frozen<RowList>> }

pub fn Aim.new(scene: Scene, pointer: Point, path: [Target]) -> Aim {
  claim result.is_from(scene, pointer, path)

  var lists = Map<Text, Frozen<RowList>>()
  for target in path {
    if scene.list_of(target.id) is some(list) { lists[target.id] = list }
  }

  Aim { pointer, lists }
}

// Returns none unless the agreement's target is a list that the drop would change.
pub fn Aim.landing_for(self, agreement: Agreement) -> Landing? {
  landing = Landing.new(try @lists.get(agreement.target), @pointer, agreement.at_home)
  if agreement.deliveries.is_empty() and not landing.changes_order() { none } else { landing }
}

pub spec fn Aim.is_from(self, scene: Scene, pointer: Point, path: [Target]) -> Bool {
  identical(@pointer, pointer)
    and every target in path { identical(@lists.get(target.id), scene.list_of(target.id)) }
}
