# Reviews

## 2027-01-08, at ea3c255

### Bugs, worst first
**1. An item that shows in two views can be moved twice at once, and is removed twice.**
- *Input.* The file `a` shows in `window` and in `search`. Each is a source and a target, and `a`
  has `homes: ["window", "search"]`. Move it from `window` to `docs`. Before that's answered, pick it
  up from `search`, and move it to `mail`. Confirm both.
- *Right answer.* The second pick-up is refused as `still_moving("a")`, as it is from `window`. The
  item says that it lives in `window`, and by rule 3 in NOTES.md an original is removed once.
  (README.md's definition of "still moving" leaves this case out too.)
- *What it did.* `start` accepts it, and so does `add_item`. `a` is fetched by move to both `docs`
  and `mail`, and the receipts give `remove("window", "a")` and `remove("search", "a")`.

**2. A large drop on a list takes minutes.**
- *Input.* Drop N items on an empty list. For each request in turn, call `place_for` with the present
  rows, store the item and confirm it, as README.md says to.
- *Right answer.* Seconds. README.md says that there are no size limits, and uses 100,000 items as
  its example. It gives 5 ms for one `place_for`, but no time for the drop.
- *What it did.* In a `stet build`, the calls of `place_for` took 2 s for 10,000 items, 8 s for 20,000
  and 64 s for 50,000, where all the rest of the drag took 0.14 s. With 100,000, it was stopped
  unfinished after 8 minutes. The places were right.

### Gaps for the owner to decide
README.md or NOTES.md names each of these. Each was tried, and could hurt a user.
1. **A file can be lost in a subfolder that wasn't showing at the pick-up,** against rule 8. README.md
   asks for `own_targets` to list the contents "that are shown elsewhere in the scene". So move
   `photos` to `archive` with `own_targets: ["photos"]`, then open a separate window on its subfolder
   `trips`, and move `x` there. Both `x` and `photos` are removed, though `photos` may have been
   fetched without `x`. The same happens if `x` goes first, and the window is closed before `photos`
   is picked up. Listing `trips` even while it's hidden stops both. Must a program list every
   subfolder, or else notice the change and decline?
2. **A copy that's waiting doesn't hold its original.** Copy `x` to `backup`, and before that's
   fetched, move it to `bin` and confirm. `x` is removed, and the backup has nothing to fetch.
3. **A drop can name a row that the session has just removed.** `todo` has `a`, `b`, `c`, and `a` is
   moving to `done`. Drag `c` above `a`, confirm `a`, and let go with no `update` between. That gives
   `remove` of `a`, and then a `reorder` before `a`. README.md does ask for that update, but the
   demo's `deliver` makes none, and its `insert` panics if a place's row is gone.

These are already settled by earlier tickets, and still behave as described:
- An item that's stored under a new id can be dragged back before its receipt, and both ids are then
  removed. Such items can also land out of order.
- One `milk` can be moved into a list that another `milk` is leaving, and `remove` can't say which.
- Each copy of a session removes the same item.

### Tried, with no bug found
- README.md's example in a new project, the demo and bench/main.stet.
- 500,000 random drags over nested targets and lists, with homes, own targets, keys and `needs_all`.
  Adding items one by one, with refused repeats among them, gave the same badge, highlight, place,
  line and drop as picking them all up, and kept the time to wake. Each entry had one exit.
- 41,000 of those drops on lists, answered in a random order, with declines and repeated receipts.
  Each landed at the line in the right order, and removed just the confirmed moves.
- Adding to an empty payload, adding the folder that a pause is over, empty and odd ids, a pointer at
  NaN, at infinity and on an edge, and odd format names. Case is only ignored in ASCII, so
  `Étiquette` refuses `étiquette`.

### What's called proved
Each sentence was read against its claims. Two slips passed `stet prove` in a scratch copy, though
the tests catch both: fetching in reverse order, which `place_for` then follows, and showing a copy
badge for a drop that only reorders.
