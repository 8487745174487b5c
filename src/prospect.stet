// What letting go of a drag would do, as things stand.

import ./aim { Aim }
import ./landing { Landing }
import ./negotiation { Agreement, negotiate }
import ./notice { Notice, reordered_count }
import ./order { gathered, lands_at, lifted }
import ./payload { Payload }
import ./scene { Point, Scene }
import ./target { Target }
import ./terms { Effect }

pub type Prospect {
  // What the innermost willing target would take, even if a drop there would change nothing.
  pub readonly agreement: Agreement?,
  // Where the drop would land, if that target is a list and the drop would change it.
  pub readonly landing: Landing? = none,
}
  claim if @landing is some(landing) {
    @agreement is some(agreement)
      and (not agreement.deliveries.is_empty() or landing.reordered_count() > 0)
      and landing.at_home == agreement.at_home
  }

pub fn Prospect.new(payload: Payload, path: [Target], wanted: Effect?, aim: Aim?) -> Prospect {
  var prospect = Prospect { agreement: negotiate(payload, path, wanted) }
  prospect.follow(aim)
  prospect
}

// Finds the landing again, for another pointer or other rows.
pub fn Prospect.follow(edit self, aim: Aim?) {
  @landing = if @agreement is some(agreement) { aim?.landing_for(agreement) } else { none }
}

// An agreement is only a plan if it would fetch or reorder something. Otherwise a drop is a cancel.
pub fn Prospect.plan(self) -> read Agreement? {
  agreement = try @agreement
  if agreement.deliveries.is_empty() and @landing is none { none } else { agreement }
}

// The notice for the rows that a drop would reorder, if there are any.
pub fn Prospect.reorders(self, winner: Str) -> List<Notice> {
  claim reordered_count(result) == (@landing?.reordered_count() else 0)
  claim every notice in result {
    notice is :reorder(list, items, place)
      and list == winner
      and @landing is some(landing)
      and items == lifted(landing.list.ids(), landing.at_home)
      and lands_at(landing.list.ids(), items, place, landing.gap)
      and place == landing.place()
  }

  landing = @landing else return []
  if landing.reordered_count() == 0 { return [] }
  [:reorder(winner, landing.reordered(), landing.place())]
}

// The landing is the one for this pointer, and for the winning target's rows in this scene.
pub spec fn Prospect.is_aimed(self, scene: Scene, pointer: Point) -> Bool {
  agreement = @agreement else return @landing is none
  list = scene.list_of(agreement.target) else return @landing is none
  ids = list.ids()
  if agreement.deliveries.is_empty()
      and gathered(ids, agreement.at_home, list.gap_at(pointer)) == ids {
    return @landing is none
  }

  @landing is some(landing) and landing.is_for(list, pointer, agreement.at_home)
}
