// What a session asks the program to pass on to sources and targets.

// Notices come in lists, and are meant to be delivered in order.
pub type Notice =
  // The drag is now over this target, willing or not. One `left` or `dropped` will follow.
  | entered(target: Text)
  // The drag moved off this target, was canceled, or was dropped on another.
  | left(target: Text)
  // The drag was dropped on this target.
  | dropped(target: Text)

// How many times these notices tell a target that a drag entered.
pub spec fn entries(notices: [Notice], target: Text) -> Int {
  notices.count(notice => notice is :entered(id) and id == target)
}

// How many times they tell it that a drag left or dropped.
pub spec fn exits(notices: [Notice], target: Text) -> Int {
  notices.count(notice => notice is :left(id) | :dropped(id) and id == target)
}
