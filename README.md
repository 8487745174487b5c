# dragdrop

A Stet package that works out what dragging a payload over nested targets would do, and finishes the
transfer safely. You give it pointer positions, keys and the time. It picks the target, the effect,
each item's format and the place in a list, and returns what to draw and whom to tell. It does no
input or output, so it fits any toolkit.

Add it to your program with `stet add PATH/TO/THIS/FOLDER local/dragdrop`.

```stet
import local/dragdrop { Item, Keys, Payload, Point, Rect, Scene, Session, Target, Terms }

fn main() {
  cards: List<Terms> = [Terms { format: "card", effects: [:move, :copy] }]
  var todo: List<Text> = ["milk"], done = List<Text>()

  var scene = Scene.new(), session = Session.new()
  bounds = Rect { x: 0.0, y: 0.0, width: 200.0, height: 400.0 }
  scene.add(Target { id: "done", accepts: cards }, bounds)

  var notices = session.start(Payload { source: "todo", items: [Item { id: "milk", offers: cards }] })
  notices += session.update(scene, Point { x: 50.0, y: 50.0 }, Keys {}, Clock.monotonic())
  notices += session.drop()

  for notice in notices {
    :fetch(request) = notice else continue
    done.push(request.item)  // Store the item first, and only then confirm it.
    for reply in session.confirm(request) {
      if reply is :remove(_, item) { todo.retain(card => card != item) }
    }
  }

  Console.print("{todo.size} to do, {done.size} done")  // 0 to do, 1 done
}
```

demo/main.stet handles every notice, and is the one to start from. Build it with
`stet build demo/main.stet -o tmp/demo`.

## Calls
Keep one `Session` for as long as the program runs, and don't copy it. Deliver the notices that its
calls return, in order.

| When | Call | Notices |
|-|-|-|
| A drag begins | `start(payload)` | `left`, if an earlier drag's targets weren't told |
| Another item joins the drag | `add_item(item)` | None |
| The pointer, keys or scene change, a transfer finishes, or `wake_at()` comes | `update(scene, pointer, keys, now)` | `left`, `entered`, `open` |
| The button is released | `drop()` | `left`, `dropped`, `reorder`, `fetch` |
| Escape is pressed, or the pointer is lost | `cancel()` | `left` |
| The target has stored an item | `confirm(request)` | `remove` for a move, `finished` |
| An item couldn't be fetched or stored | `decline(request)` | `finished` |
| A transfer is stopped, or takes too long | `abandon(request.transfer)` | `finished` |

`feedback()` returns the cursor's badge, the target to highlight, the container that's about to
open, and a list's place and line. Requests can be answered in any order, even during later drags.
They never time out, and `finished` follows the last answer.

`start` fails if two items share an id, or an earlier drop is still moving one of them or putting
something in it. After any refusal, an earlier drag has ended: the badge is hidden at once, and its
targets get their `left` from the next `update`, `drop`, `cancel` or successful `start`. Transfers
under way aren't touched.

**An item is still moving** while an unanswered move is taking the same item anywhere, or is taking
its id from any source to one of its homes. Two items are the same if they have the same id and
share a home, counting each one's source among its homes. It's free once its own request is
confirmed, declined or abandoned. A copy, a link or a reorder never holds it.

**Confirming a move says that the original can go.** So `decline` if the original has been changed
or replaced since it was fetched. An item that gets a new id on arrival can't be recognized as still
moving, so don't let the user drag such an item from its new place until you have confirmed it.

**An item is never moved to one of its homes,** the targets where it already lives. The target that
has the source's id is a home of every item. List any others in the item's `homes`, such as its
folder's window and that folder's entry in a sidebar. A home counts even if it isn't in the scene at
the pick-up, so **you must list every one that could appear,** such as the pane that a pause would
open. A target inside a home isn't thereby a home.

If an item is itself a target, as a folder is, list that target in the item's `own_targets`. No drag
reaches those targets, or any inside them, while the item is being dragged, or until a transfer that
moves it has finished. They count even if they aren't in the scene at the pick-up, so **you must
list every one that could appear,** including the window of each subfolder, open or not.

**If you can't list them all,** the package may ask for something that would lose a file. Just
before you store an item, check where it and the target really are, and `decline`:
- A move to where the item already lives.
- A move of an item that another move has taken away since it was picked up.
- Any request whose target is the item itself, or is inside it.
- Any request whose target is, or is inside, a folder that an unanswered move is taking, or that has
  been removed.

## Adding an item
`session.add_item(item)` puts one more item at the end of the payload, as when a second finger taps
a card. It has the drag's source, and is fetched, reordered, removed and reported like the rest. It
can't be taken out again.

The drag carries on where it is. No target is told anything, so the call returns nothing. A pause
keeps its time, and a container that has opened doesn't open again. Draw `feedback()` again at once:
the target, effect, formats, place and line are chosen afresh from all the items, by the latest
update's pointer, keys and scene. Before the first update, the badge refuses.

A refusal changes nothing, so unlike a refused `start`, it doesn't end the drag.

| `AddError` | When |
|-|-|
| `no_drag` | There's no drag |
| `duplicate_item(id)` | The payload already has that id |
| `still_moving(id)` | An earlier drop is still moving the item, as for `start` |
| `still_receiving(id)` | An earlier drop is still putting something in it |

If the drag is over one of the added item's `own_targets`, only the targets around that one can take
the drop. It and those inside it get their `left` from the next `update`, or when the drag ends. A
pause over one of them keeps its `wake_at()`, but is no longer shown, and opens nothing.

## Lists
`scene.add(target, bounds, list: Layout { direction: :down, rows })` makes a target a list, which
may also run `:right`. Each `Row` has an item's id and its bounds, and no two may share an id. A row
isn't a target, and doesn't make its list a home, so give a list that reorders its source's id. A
list can be asked to fetch an id that it already has, as when a card is copied within it. Decline
that, as the demo does, or else replace the row or store the item under a new id.

**The place** of a drop on a list is `:before(id)` of the first row whose middle is beyond the
pointer, or else `:end`. The feedback and each request have it. The feedback's `line` is the y of
that row's top edge, or for the end of the last row's bottom edge, or of an empty list's top edge.
In a list that runs right, it's the x of a left or right edge. A refusing badge has neither.

**Reordering.** In a move, an item that has the list as a home is reordered if it's one of the rows,
and the list can take it by move. The badge counts it, and it's never fetched, removed or tied up.
The place passes over such rows, though the line doesn't. On `reorder(list, items, place)`, which
comes before any fetch, take those rows out and put them at the place, in the order given. If
there's nothing to fetch, there's no transfer and no `finished`. Otherwise `finished` lists them as
`reordered`.

**Late arrivals.** Just before you store an item, call `session.place_for(request, row_ids)` with
the list's present rows. A fetched item of the drop has arrived if its id is a row now, and wasn't
at the drop. One whose request was declined never has, even if another drop has brought it since,
and `finished` still lists it as left behind. The answer is the first of these that applies:
1. Before the next item of the drop, in the payload's order, that has arrived.
2. Directly after the nearest earlier one that has arrived.
3. Before the place's row or, if that's gone, the first that followed it and is still there. Rows
   that the drop reordered don't count.
4. At the end.

Asking changes nothing. It returns none for a request that has no place, or is no longer waiting.

**For a large drop, use `session.place_if_unchanged(request)`.** Each `place_for` reads all the
rows, so asking it about every item takes 2 seconds for 10,000 and minutes for 100,000. This call
goes by the receipts instead, and places 100,000 in well under a second, in any order. It gives the
same answers, provided that:
- Nothing but this drop has changed the list since the drag's last `update`. Another drop on the
  list is such a change, and so is removing a row that has been moved away.
- You store each item under its own id, which wasn't already a row, and confirm it before you ask
  again.

The package can't see the list, so once either stops being true, use `place_for` for the rest of
that drop.

**An item that's stored under a new id can't be recognized as having arrived,** and nor can one
whose id was already a row. It may then end up out of order with the rest of its drop. If it
replaces a row of its own id, the place may name that row, so find the place before you remove it.

## How it chooses
- **Target.** The innermost one under the pointer that can take some item, or every item if it sets
  `needs_all`. Nest targets with `scene.add(target, bounds, inside: "parent")`. A target is clipped
  to its parent, and hides the siblings that were added before it.
- **Effect.** One for the whole drop: the one that the keys ask for, or else the one that takes the
  most items, with ties going by the target's order.
- **Format.** For each item, the target's first choice among those that both sides allow with that
  effect. A target may accept `image/*` or `*/*`, and then the source's order decides. Case is
  ignored, as are spaces and tabs next to a `;`, and `text/plain` covers `text/plain;charset=utf-8`.
  Nothing else about parameters is parsed. If a target names any, the source needs the same ones, in
  the same order and with the same quotes, and `text/*;charset=utf-8` isn't a wildcard. A request
  has the source's own spelling.
- **Homes.** The target and the effect are chosen from all the items. A move then leaves behind
  those that have this target as a home, unless it reorders them. If it would fetch nothing and
  change no order, the badge refuses and letting go is a cancel. A home takes copies and links, and
  is entered and opened, like any other target.
- **Opening.** The innermost target with `opens: true` is told to open once the pointer has stayed
  within 4 units of one spot on it for 700 ms. `Session.new(Options { … })` can change both.

| `Options.convention` | Copy | Move | Link |
|-|-|-|-|
| `:pc`, the default | Control | Shift | Control and Shift, or Alt |
| `:mac` | Option | Command | Option and Command |

On a PC, Alt only counts if neither Control nor Shift is held.

There are no size limits. In bench/main.stet, with 100,000 items over 100,000 targets, an update
takes about 0.5 ms, or 8 ms when it reaches another target, with one format on each side. Over a
list of 100,000 rows, an update takes about 0.1 ms. If nearly all of them are being dragged it takes
1 ms, or 8 ms when it reaches the list. Adding that list to a scene takes 2 ms, and each `place_for`
reads all its rows, in 5 ms.

Each `add_item` looks at all the items, which takes 0.05 ms for 1,000 and 6 ms for 100,000, or 1 ms
more if 100,000 requests are waiting. So give a large selection to `start`: adding 10,000 items one
by one takes 3 seconds, and 40,000 take a minute.

## Limits
- **Items that share no home can't be recognized as the same.** If two views show one file and name
  no home in common, it can be moved from both at once, and each is then told to remove it.
- **A copy that's waiting doesn't hold its original.** If the original is moved away first, the copy
  has nothing to fetch, so decline it.
- **A drop can name a row that has just been removed,** if there was no `update` between the removal
  and the drop. So update after each `remove`. The demo doesn't, since it answers every request at
  once, and it would panic on such a place.
- **A folder and a file in it can be moved at once.** The file can then end up both in the folder
  and beside it, and its `remove` can come after the folder has gone.
- **An item can be moved into a list that another of its id is leaving,** and `remove` can't say
  which of them it means. Decline one of the two.
- **A large drag stalls over a target with many formats.** Each crossing of a target, or change of
  the effect, costs the items times their formats times the target's, even if the winner stays the
  same. For 100,000 items with 4 formats each, over a target with 200, that's about 3 seconds.

## What's proved
**Choosing**
- The targets under the pointer are the ones that your calls of `add` describe: at each level, the
  last one added whose bounds hold the point. `add` refuses only a repeated id, among the targets or
  among a list's rows, or an unknown parent.
- A drag reaches all of those, except the `own_targets` of an item that's being dragged or moved, and
  the targets inside them. It never enters, opens or drops on any other.
- Of those that it reaches, the innermost willing one wins. It's asked to fetch every item that it
  can take with the chosen effect, once each, in a format that both sides allow with that effect.
- The one exception is that a move doesn't fetch items that have the winner as a home. If that leaves
  nothing to fetch, there's a drop exactly when it would change a list's order.
- The keys mean what the table says, in every combination. If they ask for an effect, no other is
  chosen. Effects and formats are preferred, and format names are matched, as described above.
  Case is only ignored for the letters A to Z.

**Adding**
- An addition is refused in just the four cases of `AddError`, and then changes nothing.
- Otherwise the item goes at the end of the payload, and the others stay as they were. The targets
  that have been entered, the pause, the containers that have opened and the transfers don't change.
- The target, effect, formats, place and line are then chosen from all the items, by the same rules
  as in an update. The choice is among the targets that the latest update reached, except an added
  item's `own_targets` and those inside them.

**Dropping**
- A drop goes to the highlighted target and to no other. It fetches or reorders as many items as the
  badge shows, and each request has the badge's effect. If the badge refuses, nothing is fetched or
  reordered.
- No request moves an item to one of its homes.
- A drop only fetches items of the payload that `start` was last given, and those added since. If
  that payload was refused, the badge is hidden, nothing opens or is fetched, and no transfer
  changes.
- Only `confirm` tells a source to remove anything. After any series of calls, it does so exactly
  when its request is a move that the session made, and that wasn't already answered or abandoned.
  It removes that one item.
- While a move is unanswered, no drag holds an item of its id that shares a home with the one that's
  moving, counting each one's source. Nor does a session fetch an item while an unanswered move is
  taking that id to one of the item's homes. Nothing else makes an item count as still moving.
- No unfinished transfer moves a folder while another is putting something in one of the folder's
  `own_targets`, or in a target that was inside one in the scene of that other drop.
- A transfer gets one `finished`, from the call that leaves none of its requests waiting.
- A target is told once each time a drag enters it, and once each time one leaves or drops. After
  any series of calls that ends in `drop` or `cancel`, those two counts are equal.

**Lists**
- After each update, the place and the line are as described above, for the rows in that update's
  scene. Each request, and a `reorder`, has the place that the feedback showed.
- A `reorder` has just the rows described above, in the list's order, and none of them is fetched.
  A drop that fetches nothing changes no transfer.
- If the list hasn't changed since the latest update, obeying a `reorder` brings its rows together at
  the line. No row is lost or repeated, and the others keep their order.
- `place_for` answers just the waiting requests that have a place. It follows the four rules for late
  arrivals, with the items in the order of the drop's requests, and never counts a declined one.
- Its answers keep the stored items together at the line, in that order, after the reordered rows.
  That holds if each item keeps its id, that id wasn't already a row, and nothing else changes the
  list.
- `place_if_unchanged` answers the same requests. If the list has gained only the confirmed items,
  together at the line and in order, it gives the same place as `place_for`.

**Opening**
- A container is told to open only if, for the whole delay, every update of this drag has found the
  pointer over it and within `pause_drift` of where the pause began.
- The innermost container is told to open by the first update at which its pause is that long, and
  not again until the drag has left it. `wake_at()` is that time, unless the clock ends first.

None of the package's own indexes or sums can panic, short of 2^63 drops.

**Where the proofs stop.** They cover the notices that one session returns. Your program has to
deliver them, list all of an item's `own_targets` and `homes`, end each drag, and confirm only what
it has stored.

A far edge is `x + width` or `y + height` as floats round it, and likewise a row's middle. A
distance is what std's `hypot` returns.

**Only tested**
- The order of notices, including that a drop's requests follow the payload's order.
- That the badge shows a move when a drop would only reorder.
- That the rest of a drop stays together at the line when a declined item is put back in the list.
- The source and the three lists in a `finished` notice.
- Which error a refusal gives, the default options, and that the drift allowed is a circle.

Generated drags are compared with three slow models: one of the choice of target, effect and format,
one of every notice in a series of calls, and one of a drop on a list that keeps changing. Others
overlap on a board, which must end with each card in one list, and on a simulated disk, which must
lose nothing, whether its program lists every target or declines the requests above. All of these
add items along the way. test/large.sh runs the benchmark, test/growth.sh makes each kind of list
very long, and each fails if it takes 30 seconds. test/arrivals.sh places 100,000 items in each of
four orders, and fails if one takes 5 seconds.

**Checked at run time:** the delay and the drift in `Options` can't be negative.
