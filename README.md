# dragdrop

This Stet package is for programs in which the user drags files, cards or rows from one part of the
screen to another. You tell it where the pointer is, which keys are held and what time it is. It
works out where a drop would go and what it would do, and returns what to draw and whom to tell.
After a move, it only lets an original be removed once you have confirmed that the item arrived. It
does no input or output, so it fits any toolkit.

Add it to your program with `stet add PATH/TO/THIS/FOLDER local/dragdrop`.

## The words it uses
- An **item** is one thing that's dragged. The items of a drag are its **payload**.
- The **source** is the part of your program that the payload was picked up from.
- A **target** is an area that can be dropped on, such as a window or a folder's icon. Targets can
  be nested, and the **scene** says where they all are. Items, sources and targets have ids, which
  you choose.
- An **effect** is a copy, a move or a link. Items offer **formats**, such as `text/plain`, and
  targets accept them, each with the effects that it allows.
- A **home** of an item is a target where it already lives. The target that has the source's id is
  always one. You list any others in the item's `homes`, such as its folder's window and that
  folder's entry in a sidebar. A target inside a home isn't thereby a home.
- An **own target** of an item is a target that stands for the item itself, as a folder's icon and
  its window do. You list these in the item's `own_targets`.
- A drop makes a **request** for each item that has to be fetched, and you answer it. The requests
  of one drop are a **transfer**.

## Carrying out a drag
This program moves a card from one list to another.

```stet
import local/dragdrop { Item, Keys, Payload, Point, Rect, Scene, Session, Target, Terms }

fn main() {
  cards: List<Terms> = [Terms { format: "card", effects: [:move, :copy] }]
  var todo: List<Text> = ["milk"], done = List<Text>()

  var scene = Scene.new(), session = Session.new()
  bounds = Rect { x: 0.0, y: 0.0, width: 200.0, height: 400.0 }
  scene.add(Target { id: "done", accepts: cards }, bounds)

  // The user picks the card up, points at the other list, and lets go.
  payload = Payload { source: "todo", items: [Item { id: "milk", offers: cards }] }
  var notices = session.start(payload)
  notices += session.update(scene, Point { x: 50.0, y: 50.0 }, Keys {}, Clock.monotonic())
  notices += session.drop()

  for notice in notices {
    :fetch(request) = notice else continue
    done.push(request.item)  // Store the item first, and only then confirm it.
    for reply in session.confirm(request) {
      if reply is :remove(_, item) { todo.retain(card => card != item) }
    }
  }

  Console.print("{todo.size} to do, {done.size} done")  // 0 to do, 1 done
}
```

For a real program, start from demo/main.stet, which handles every notice. You can build it with
`stet build demo/main.stet -o tmp/demo`.

Each event has a call on the session, which returns notices for your sources and targets.

| When | Call | Notices |
|-|-|-|
| A drag begins | `start(payload)` | `left`, if an earlier drag's targets weren't told |
| Another item joins the drag | `add_item(item)` | None |
| The pointer, keys or scene change, a transfer finishes, or `wake_at()` comes | `update(scene, pointer, keys, now)` | `left`, `entered`, `open` |
| The button is released | `drop()` | `left`, `dropped`, `reorder`, `fetch` |
| Escape is pressed, or the pointer is lost | `cancel()` | `left` |
| The target has stored an item | `confirm(request)` | `remove` for a move, `finished` |
| An item couldn't be fetched or stored | `decline(request)` | `finished` |
| A transfer is stopped, or takes too long | `abandon(request.transfer)` | `finished` |

After a call, draw what `feedback()` returns. It has the cursor's badge, the target to highlight,
the container that's about to open, and the place and line for a drop on a list.

You can answer requests in any order, even during later drags. They never time out, only the first
answer to each one counts, and `finished` follows a transfer's last answer.

## What your program must do to lose nothing
1. **Keep one `Session`** for as long as the program runs. Don't copy it, since each copy would
   remove the same item. End each drag, and deliver every notice in order.
2. **Store an item before you confirm it,** since confirming a move says that the original can go.
   Decline if the original has been changed or replaced since it was fetched.
3. **List every home and own target that could appear.** They count even if they aren't in the scene
   at the pick-up. So `homes` needs the pane that a pause would open, and a folder's `own_targets`
   needs the window of each subfolder, open or not.
4. **If you can't list them all, check each request.** Just before you store an item, see where it
   and the target really are, and decline in any of these cases:
   - It's a move to where the item already lives.
   - It's a move of an item that another move has taken away since it was picked up.
   - The target is the item itself, or is inside it.
   - The target is, or is inside, a folder that an unanswered move is taking, or that has been
     removed.
5. **If an item gets a new id on arrival,** don't let the user drag it from its new place until you
   have confirmed it. The package can't tell that it's the item that is being moved.
6. **If an item is moved into a list that another of its id is leaving,** decline one of the two,
   since `remove` can't say which it means.

## How the drop is chosen
**The target** is the innermost willing one under the pointer. A target is willing if it can take
some item, or every item if it sets `needs_all`, with an effect that the keys allow. The items that
it can't take stay with the source. Nest targets with `scene.add(target, bounds, inside: "parent")`.
A target is clipped to its parent, and hides the siblings that were added before it. `add` refuses a
repeated id, or a parent that hasn't been added yet.

**Own targets are out of reach,** along with everything inside them, while their item is being
dragged, and until a transfer that moves it has finished. The whole payload goes to the targets
around them.

**The effect** is the same for the whole drop. It's the one that the keys ask for, or else the one
that takes the most items, with ties going by the target's order. On a PC, Alt only counts if
neither Control nor Shift is held.

| `Options.convention` | Copy | Move | Link |
|-|-|-|-|
| `:pc`, the default | Control | Shift | Control and Shift, or Alt |
| `:mac` | Option | Command | Option and Command |

**The format** of each item is the target's first choice among those that both sides allow with that
effect. A target may accept `image/*` or `*/*`, and then the source's order decides. Case is ignored
for the letters A to Z, as are spaces and tabs next to a `;`, and `text/plain` covers
`text/plain;charset=utf-8`. Nothing else about parameters is parsed. If a target names any, the
source needs the same ones, in the same order and with the same quotes, and `text/*;charset=utf-8`
isn't a wildcard. A request has the source's own spelling.

**An item is never moved to one of its homes.** The target and the effect are chosen from all the
items, and a move then leaves behind those that live there, unless a list reorders them. If it would
fetch nothing and change no order, the badge refuses and letting go is a cancel. A home takes copies
and links, and is entered and opened, like any other target.

**A pause opens a container,** which is a target with `opens: true`. The innermost one is told to
open once the pointer has stayed within 4 units of one spot on it for 700 ms, and not again until
the drag has left it. `Session.new(Options { … })` can change both numbers.

## Picking up and adding items
`start` and `add_item` can fail in these ways.

| Error | When |
|-|-|
| `duplicate_item(id)` | The payload would have two items of that id. |
| `still_moving(id)` | An earlier drop is still moving the item. |
| `still_receiving(id)` | An unfinished transfer is putting something in one of its own targets, or inside one. |
| `no_drag` | There's no drag for `add_item` to add to. |

An item is **still moving** while an unanswered move is taking the same item anywhere, or is taking
its id from any source to one of its homes. Two items are the same if they have the same id and
share a home, counting each one's source. It's free once its own request is confirmed, declined or
abandoned. A copy, a link or a reorder never holds it.

Even a refused `start` ends an earlier drag. The badge is hidden at once, and that drag's targets
get their `left` from the next `update`, `drop`, `cancel` or successful `start`. Transfers under way
aren't touched. A refused `add_item` changes nothing, so the drag goes on.

`add_item` puts one more item at the end of the payload, as when a second finger taps a card. The
item has the drag's source, is treated like the rest, and can't be taken out again. No target is
told anything, a pause keeps its time, and a container that has opened doesn't open again. The drop
is chosen afresh from all the items, by the latest update's pointer, keys and scene, and among the
targets which that update reached. Before the first update, the badge refuses.

If the drag is over one of the added item's own targets, only the targets around that one can take
the drop. It and those inside it get their `left` from the next `update`, or when the drag ends. A
pause over one of them keeps its `wake_at()`, but is no longer shown, and opens nothing.

## Lists
`scene.add(target, bounds, list: Layout { direction: :down, rows })` makes a target a list, which
may also run `:right`. Each `Row` has an item's id and its bounds, and no two may share an id. A row
isn't a target, and doesn't make its list a home, so give a list that reorders its source's id. A
list can be asked to fetch an id that it already has, as when a card is copied within it. Decline
that, as the demo does, or else replace the row or store the item under a new id.

**The place** of a drop on a list is `:before(id)` of the first row whose middle is beyond the
pointer, or else `:end`. The feedback and each request have it. The feedback's `line` is the y of
that row's top edge. For the end, it's the last row's bottom edge, or an empty list's top edge. In a
list that runs right, it's the x of a left or right edge. A refusing badge has no place and no line.

**A move reorders** an item that has the list as a home, if it's one of the rows and the list can
take it by move. The badge counts it, and it's never fetched, removed or tied up. The place passes
over such rows, though the line doesn't. On `reorder(list, items, place)`, which comes before any
fetch, take those rows out and put them at the place, in the order given. If there's nothing to
fetch, there's no transfer and no `finished`. Otherwise `finished` lists them as `reordered`.

**Items can arrive late,** after the list has changed. So just before you store one, call
`place_for(request, row_ids)` with the list's present rows. A fetched item of the drop has arrived
if its id is a row now, and wasn't at the drop. A declined one never has, even if another drop has
brought it since, and `finished` still lists it as left behind. The first of these rules that
applies gives the answer:
1. The item goes before the next one of the drop, in the payload's order, that has arrived.
2. It goes directly after the nearest earlier one that has arrived.
3. It goes before the place's row or, if that's gone, the first that followed it and is still there.
   Rows that the drop reordered don't count.
4. It goes at the end.

Asking changes nothing. The answer is none for a request that has no place, or is no longer waiting.

**For a large drop, call `place_if_unchanged(request)`,** which goes by what you have confirmed and
doesn't read the rows. It gives the same answers, provided that:
- Nothing but this drop has changed the list since the drag's last `update`. Another drop on the
  list is such a change, and so is removing a row that has been moved away.
- You store each item under its own id, which wasn't already a row, and confirm it before you ask
  again.

The package can't see the list, so once either stops being true, use `place_for` for the rest of
that drop.

## Limits
- **Items that share no home can't be recognized as the same.** If two views show one file and name
  no home in common, it can be moved from both at once, and each is then told to remove it.
- **A copy that's waiting doesn't hold its original.** If the original is moved away first, the copy
  has nothing to fetch, so decline it.
- **A folder and a file in it can be moved at once.** The file can then end up both in the folder
  and beside it, and its `remove` can come after the folder has gone.
- **A drop can name a row that has just been removed,** if there was no `update` between the removal
  and the drop. So update after each `remove`. The demo doesn't, since it answers every request at
  once, and it would panic on such a place.
- **An item that's stored under a new id can't be recognized as having arrived,** and nor can one
  whose id was already a row. It may then end up out of order with the rest of its drop. If it
  replaces a row of its own id, the place may name that row, so find the place before you remove it.

## Timings
There are no size limits. These rough times are from bench/, with one format on each side.

| Work | Time |
|-|-|
| An update with 100,000 items over 100,000 targets | 0.5 ms, or 8 ms when it reaches another target |
| Adding a list of 100,000 rows to a scene | 2 ms |
| An update over that list | 0.1 ms |
| The same, when nearly all of its rows are being dragged | 1 ms, or 8 ms when it reaches the list |
| One `place_for` in that list | 5 ms |
| Placing 100,000 items by `place_if_unchanged`, in any order | Well under a second |
| One `add_item` to a drag of 1,000 items | 0.05 ms |
| One `add_item` to a drag of 100,000 items | 6 ms, and 1 ms more if 100,000 requests are waiting |

Three things get slow when a drag is large:
- Each `place_for` reads all the rows, so asking it about every item takes 2 seconds for 10,000, and
  minutes for 100,000.
- Each `add_item` looks at all the items, so adding 10,000 one by one takes 3 seconds, and 40,000
  take a minute. Give a large selection to `start` instead.
- Each crossing of a target, or change of the effect, costs the items times their formats times the
  target's formats, even if the winner stays the same. For 100,000 items with 4 formats each, over a
  target with 200, that's about 3 seconds.

## What's proved
`stet prove --thorough` proves these for every input.
- **Choosing.** The target, the effect and each format are chosen as described above, and the keys
  mean what the table says. A drag never enters, opens or drops on a target that's out of reach.
- **Adding.** An addition is refused in just the four cases above, and then changes nothing.
  Otherwise the item goes at the end, the others stay as they were, and the drop is chosen afresh.
- **Dropping.** A drop goes to the highlighted target, with the feedback's place, and fetches or
  reorders as many items as the badge shows. Each request has the badge's effect. It only fetches
  items that were last picked up or have been added since, once each, and moves none to its home.
- **Removing.** Only `confirm` removes anything. It removes its one item exactly when the request is
  a move that the session made, and that wasn't already answered or abandoned.
- **Overlapping drops.** No drag has an item that's still moving. No unfinished transfer moves a
  folder while another is putting something in one of its own targets, or in a target that was
  inside one in the scene of that other drop.
- **Telling.** Once a drag has ended by `drop` or `cancel`, each target has had one `left` or
  `dropped` for each `entered`. A transfer gets one `finished`, when no request is left waiting.
- **Reordering.** The place, the line and the reordered rows are as described above. If the list
  hasn't changed since the latest update, obeying a `reorder` brings its rows together at the line.
  None is fetched, lost or repeated, and the others keep their order.
- **Arriving.** `place_for` follows its four rules, with the items in the order of the requests. If
  each keeps an id that wasn't already a row, and nothing else changes the list, they end up
  together at the line, in that order, after the reordered rows. If the list has gained just the
  confirmed items, in that way, `place_if_unchanged` gives the same answer.
- **Opening.** A container opens only if every update for the whole delay found the pointer over it,
  and near where the pause began. The innermost one opens at the first such update, once in each
  visit. `wake_at()` is that time, unless the clock ends first.
- **Panics.** None of the package's own indexes or sums can panic, short of 2^63 drops.

**Where the proofs stop.** They cover the notices that one session returns. They can't show that
your program does its part, as listed above. In them, a far edge is `x + width` or `y + height` as
floats round it, and likewise a row's middle. A distance is what std's `hypot` returns.

A check at run time keeps the delay and the drift in `Options` from being negative.

## What's only tested
- Notices come in the right order, and a drop's requests follow the payload's order.
- The badge shows a move when a drop would only reorder.
- The rest of a drop stays together at the line when a declined item is put back in the list.
- A `finished` notice has the right source and the right three lists.
- Each refusal gives the right error, the default options are as described, and the drift that a
  pause allows is a circle.

`stet test --thorough --scripts` runs the tests. In tests/generated/, drags are compared with three
slow models: one of the choice of target, effect and format, one of every notice in a series of
calls, and one of a drop on a list that keeps changing. Others overlap on a board, which must end
with each card in one list, and on a simulated disk, which must lose nothing, whether its program
lists every target or declines the requests above. All of these add items along the way.

test/large.sh times large drags, test/growth.sh makes each kind of list very long, and each fails if
it takes 30 seconds. test/arrivals.sh places 100,000 items in each of four orders, and fails if one
takes 5 seconds. test/readme.sh runs this page's example in a new project.
