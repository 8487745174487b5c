# Reviews

## 2027-01-08, at ea3c255

### Bugs, worst first
**1. An item that shows in two views can be moved twice at once, and is removed twice.**
- *Input.* The file `a` shows in `window` and in `search`. Each is a source and a target, and `a`
  has `homes: ["window", "search"]`. Move it from `window` to `docs`. Before that's answered, pick it
  up from `search`, and move it to `mail`. Confirm both.
- *Right answer.* The second pick-up is refused as `still_moving("a")`, as it is from `window`. The
  item says that it lives in `window`, and by rule 3 in NOTES.md an original is removed once.
  (README.md's definition of "still moving" leaves this case out too.)
- *What it did.* `start` accepts it, and so does `add_item`. `a` is fetched by move to both `docs`
  and `mail`, and the receipts give `remove("window", "a")` and `remove("search", "a")`.

**2. A large drop on a list takes minutes.**
- *Input.* Drop N items on an empty list. For each request in turn, call `place_for` with the present
  rows, store the item and confirm it, as README.md says to.
- *Right answer.* Seconds. README.md says that there are no size limits, and uses 100,000 items as
  its example. It gives 5 ms for one `place_for`, but no time for the drop.
- *What it did.* In a `stet build`, the calls of `place_for` took 2 s for 10,000 items, 8 s for 20,000
  and 64 s for 50,000, where all the rest of the drag took 0.14 s. With 100,000, it was stopped
  unfinished after 8 minutes. The places were right.

### Gaps for the owner to decide
README.md or NOTES.md names each of these. Each was tried, and could hurt a user.
1. **A file can be lost in a subfolder that wasn't showing at the pick-up,** against rule 8. README.md
   asks for `own_targets` to list the contents "that are shown elsewhere in the scene". So move
   `photos` to `archive` with `own_targets: ["photos"]`, then open a separate window on its subfolder
   `trips`, and move `x` there. Both `x` and `photos` are removed, though `photos` may have been
   fetched without `x`. The same happens if `x` goes first, and the window is closed before `photos`
   is picked up. Listing `trips` even while it's hidden stops both. Must a program list every
   subfolder, or else notice the change and decline?
2. **A copy that's waiting doesn't hold its original.** Copy `x` to `backup`, and before that's
   fetched, move it to `bin` and confirm. `x` is removed, and the backup has nothing to fetch.
3. **A drop can name a row that the session has just removed.** `todo` has `a`, `b`, `c`, and `a` is
   moving to `done`. Drag `c` above `a`, confirm `a`, and let go with no `update` between. That gives
   `remove` of `a`, and then a `reorder` before `a`. README.md does ask for that update, but the
   demo's `deliver` makes none, and its `insert` panics if a place's row is gone.

These are already settled by earlier tickets, and still behave as described:
- An item that's stored under a new id can be dragged back before its receipt, and both ids are then
  removed. Such items can also land out of order.
- One `milk` can be moved into a list that another `milk` is leaving, and `remove` can't say which.
- Each copy of a session removes the same item.

### Tried, with no bug found
- README.md's example in a new project, the demo and bench/main.stet.
- 500,000 random drags over nested targets and lists, with homes, own targets, keys and `needs_all`.
  Adding items one by one, with refused repeats among them, gave the same badge, highlight, place,
  line and drop as picking them all up, and kept the time to wake. Each entry had one exit.
- 41,000 of those drops on lists, answered in a random order, with declines and repeated receipts.
  Each landed at the line in the right order, and removed just the confirmed moves.
- Adding to an empty payload, adding the folder that a pause is over, empty and odd ids, a pointer at
  NaN, at infinity and on an edge, and odd format names. Case is only ignored in ASCII, so
  `Étiquette` refuses `étiquette`.

### What's called proved
Each sentence was read against its claims. Two slips passed `stet prove` in a scratch copy, though
the tests catch both: fetching in reverse order, which `place_for` then follows, and showing a copy
badge for a drop that only reorders.

## 2027-01-08, at aba6eb9
This looked where the review above didn't. It found no new bug in the package itself, a worse
outcome of bug 1, and a small bug in the demo. Bugs 1 and 2 are still open, and the numbers go on.

### Bugs, worst first
**More on 1. It can also lose the only copy, and neither view has to be the item's home.**
- *Input.* `a` has `homes: ["docs"]`, and shows in the sources `search` and `recent`. Move it from
  `search` to `mail`. Before that's answered, pick it up from `recent`, or from `docs`, as a user
  might who thinks that the first try failed. During that drag, store `a` in `mail` and confirm it.
  Update over `mail`, let go, and confirm.
- *Right answer.* `a` is moved and removed once, and never moved to where it lives (rules 3 and 9).
- *What it did.* After `remove("search", "a")`, the badge over `mail` is move, 1 of 1. `a` is fetched
  to `mail` again, and the receipt gives `remove("recent", "a")`. A view that removes a file by its
  id then deletes the only copy.

**3. In the demo, copying a card within its column stops every later drag.** The demo's `main` never
does this, so it was tried through its unchanged `Board`. README.md says to start from that code.
- *Input.* With the project open and only `Buy nails` in the column, pick that card up from `column`,
  point at (300, 100) with Control held, and let go. Then point anywhere.
- *Right answer.* The copy gets a new id, or is declined, since no two rows may share an id.
- *What it did.* The badge is copy, 1 of 1, and the column becomes `Buy nails`, `Buy nails`. The scene
  can no longer be built, so `point_at` fails with "the list has two rows called Buy nails".

### Gaps for the owner to decide
Each was tried, follows README.md and NOTES.md as they stand, and could hurt a user.

4. **A home that appears during a drag isn't a home.** Drag `a`, whose home is `docs`, and pause until
   `docs` opens and shows its contents in a new target, `docs pane`. Letting go there is a move, and
   its receipt removes the only copy. `homes` can't be changed after the pick-up. README.md warns of
   closed windows for `own_targets`, but not for `homes`.
5. **A folder and a file in it can both be moved at once.** Drag `photos`, add `x`, whose home is the
   folder's own target, and drop on `archive`. Both are fetched, so `x` can end up both in the folder
   and beside it, and its `remove` can come after its folder has gone. `x` can also be moved out by
   a second drag while `photos` is waiting. Should it be refused, or left to travel with its folder?
6. **A large drag stalls over a target with many formats, even if the winner never changes.** With 4
   formats for each item and 200 for the target, crossing 20 unwilling targets inside it took 0.5 s
   for 1,000 items, 6 s for 10,000 and 67 s for 100,000. A key that changes the effect costs as much
   as a crossing. README.md names this growth, but leaves out the items' formats, and only gives 8 ms.
7. **A declined item can pull the rest of its drop away from the line.** Drop `x`, `y` at the end of
   `a`, `b`, `c`. Decline `y`, drag it again to the top, and confirm. `place_for` now puts `x` at the
   top too. The first drop's `finished` then lists `y` as left behind, though it has been removed.

### Tried, with no bug found
- 200,000 random series of 120 steps on a disk whose folders each have their own window, with every
  subfolder in `own_targets`. Data was fetched early or late, and answers came in the middle of
  drags. Nothing was lost in 278,000 removals. About 1% of the series left a duplicate, as gap 5
  allows. The first 3,000 gave the same totals in a JavaScript build, and in a project that used
  `stet add`.
- 3,000,000 drags in one session, each confirmed, declined or abandoned. Each finished, and memory
  didn't grow.
- 100,000 items under ten nested targets, answered in reverse, and 3,000 transfers open at once.
  Each stage took under a second.
- Targets that swap parents under the pointer, a clock that goes back or reaches its end, delays from
  0 to the largest, and an infinite drift.
- Moving a copy back before its receipt loses nothing. A list drawn from right to left only gets a
  place at one end or the other, as the rule for places says.
