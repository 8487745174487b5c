// Keeps track of the targets that were told that a drag entered, and tells them when it's gone.

import ./notice { Notice, entries, exits }
import ./target { Target }

// The ids run from the outermost inward. They're kept here, and not looked up in the scene, so that
// a target still hears that the drag left after it has been taken out of the scene.
pub type Hover { pub readonly entered: Set<Text> }

pub fn Hover.new() -> Hover { Hover { entered: Set() } }

// Leaves targets from the inside out, and then enters others from the outside in.
pub fn Hover.move_to(edit self, path: [Target]) -> List<Notice> {
  claim every id: Text {
    @entered.has(id) == any target in path { target.id == id }
  }

  claim reports_change(result, old @entered, @entered)
  claim every notice in result { notice is :entered(_) | :left(_) }

  // Most movements stay over the same targets.
  if @is_at(path) { return [] }

  before = replace(edit @entered, Set.of(path.map(target => target.id)))
  departures(before.difference(@entered), winner: none) + arrivals(@entered.difference(before))
}

fn Hover.is_at(self, path: [Target]) -> Bool {
  @entered.size == path.size and every depth, target in path { @entered.key_at(depth) == target.id }
}

// Tells the winner, if there is one, that the drag dropped, and the others that it left.
pub fn Hover.end(edit self, winner: Str?) -> List<Notice> {
  claim @entered.is_empty() and reports_change(result, old @entered, @entered)
  claim every id: Text {
    result.has(:dropped(id)) == (id == winner and (old @entered).has(id))
  }

  claim every notice in result { is_departure(notice, winner) }

  departures(replace(edit @entered, Set()), winner)
}

fn arrivals(targets: Set<Text>) -> List<Notice> {
  claim every id: Text { entries(result, id) == Int(targets.has(id)) }
  claim every notice in result { notice is :entered(_) }

  targets.keys().map(id => Notice.entered(id))
}

fn departures(targets: Set<Text>, winner: Str?) -> List<Notice> {
  claim every id: Text { exits(result, id) == Int(targets.has(id)) }
  claim every notice in result { is_departure(notice, winner) }

  targets.keys().map(id => if id == winner { Notice.dropped(id) } else { :left(id) }).reversed()
}

pub spec fn is_departure(notice: Notice, winner: Str?) -> Bool {
  match notice {
    :dropped(id) => id == winner
    :left(id) => id != winner
    else => false
  }
}

// Each target that's newly entered or left is told so once, and no other is told either.
pub spec fn reports_change(notices: [Notice], before: Set<Text>, after: Set<Text>) -> Bool {
  every id: Text {
    entries(notices, id) == Int(after.has(id) and not before.has(id))
      and exits(notices, id) == Int(before.has(id) and not after.has(id))
  }
}
