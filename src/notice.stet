// What a session asks the program to pass on to sources and targets.

import ./rows { Place }
import ./terms { Effect }

// Notices come in lists, and are meant to be delivered in order.
pub type Notice =
  // The drag is now over this target, willing or not. One `left` or `dropped` will follow.
  | entered(target: Text)
  // The drag moved off this target, was canceled, or was dropped on another.
  | left(target: Text)
  // The drag was dropped on this target.
  | dropped(target: Text)
  // The pointer has paused over this container. Show what's in it, and update with the new scene.
  | open(target: Text)
  // Take these rows out of a list, and put them back together at the place. It needs no answer.
  | reorder(list: Text, items: List<Text>, place: Place)
  // Get an item's data from its source and give it to the target. Then confirm or decline this.
  | fetch(Request)
  // A moved item has arrived, so its source should remove the original.
  | remove(source: Text, item: Text)
  // The last notice of a transfer.
  | finished(Outcome)

// The requests of one drop share a `transfer` number.
pub data Request {
  transfer: Int,
  source: Text,
  item: Text,
  target: Text,
  format: Text,
  effect: Effect,
  // Where the drop was, if the target is a list. `Session.place_for` says where that is by now.
  place: Place? = none,
}

// What the program has said about a request.
pub type Answer = confirmed | declined

// Each item of the payload is in one of the three lists, in the payload's order.
pub data Outcome {
  transfer: Int,
  source: Text,
  received: List<Text>,
  left_behind: List<Text>,
  reordered: List<Text> = [],
}

// How many times these notices tell a target that a drag entered.
pub spec fn entries(notices: [Notice], target: Text) -> Int {
  notices.count(notice => notice is :entered(id) and id == target)
}

// How many times they tell it that a drag left or dropped.
pub spec fn exits(notices: [Notice], target: Text) -> Int {
  notices.count(notice => notice is :left(id) | :dropped(id) and id == target)
}

// The requests among these notices, in order.
pub spec fn fetches(notices: [Notice]) -> [Request] {
  notices.filter_map(notice => if notice is :fetch(request) { request } else { none })
}

// How many times they say that a transfer has finished.
pub spec fn finishes(notices: [Notice], transfer: Int) -> Int {
  notices.count(notice => notice is :finished(outcome) and outcome.transfer == transfer)
}

// How many rows they reorder.
pub spec fn reordered_count(notices: [Notice]) -> Int {
  notices.sum(notice => if notice is :reorder(_, items, _) { items.size } else { 0 })
}
