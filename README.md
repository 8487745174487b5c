# dragdrop

A Stet package that works out what dragging a payload over nested targets would do, and finishes the
transfer safely. You give it pointer positions, keys and the time. It picks the target, the effect
and each item's format, and returns what to draw and whom to tell. It does no input or output, so it
fits any toolkit.

Add it to your program with `stet add PATH/TO/THIS/FOLDER local/dragdrop`.

```stet
import local/dragdrop { Item, Keys, Payload, Point, Rect, Scene, Session, Target, Terms }

fn main() {
  cards: List<Terms> = [Terms { format: "card", effects: [:move, :copy] }]
  var todo: List<Text> = ["milk"], done = List<Text>()

  var scene = Scene.new(), session = Session.new()
  bounds = Rect { x: 0.0, y: 0.0, width: 200.0, height: 400.0 }
  scene.add(Target { id: "done", accepts: cards }, bounds)

  var notices = session.start(Payload { source: "todo", items: [Item { id: "milk", offers: cards }] })
  notices += session.update(scene, Point { x: 50.0, y: 50.0 }, Keys {}, Clock.monotonic())
  notices += session.drop()

  for notice in notices {
    :fetch(request) = notice else continue
    done.push(request.item)  // Store the item first, and only then confirm it.
    for reply in session.confirm(request) {
      if reply is :remove(_, item) { todo.retain(card => card != item) }
    }
  }

  Console.print("{todo.size} to do, {done.size} done")  // 0 to do, 1 done
}
```

demo/main.stet handles every notice, and is the one to start from. Build it with
`stet build demo/main.stet -o tmp/demo`.

## Calls
Keep one `Session` for as long as the program runs, and don't copy it. Each call that changes it
returns notices, to be delivered in order.

| When | Call | Notices |
|-|-|-|
| A drag begins | `start(payload)` | `left`, if an earlier drag's targets weren't told |
| The pointer, keys or scene change, a transfer finishes, or `wake_at()` comes | `update(scene, pointer, keys, now)` | `left`, `entered`, `open` |
| The button is released | `drop()` | `left`, `dropped`, `fetch` |
| Escape is pressed, or the pointer is lost | `cancel()` | `left` |
| The target has stored an item | `confirm(request)` | `remove` for a move, `finished` |
| An item couldn't be fetched or stored | `decline(request)` | `finished` |
| A transfer is stopped, or takes too long | `abandon(request.transfer)` | `finished` |

`feedback()` returns the cursor's badge, the target to highlight, and the container that's about to
open. Requests can be answered in any order, even during later drags. They never time out, and
`finished` follows the last answer.

`start` fails if two items share an id, or an earlier drop is still moving one of them or putting
something in it. An item is still moving while an unanswered move is taking its id from its source,
or from any source to one of its homes. After any refusal, an earlier drag has ended: the badge is
hidden at once, and its targets get their `left` from the next `update`, `drop`, `cancel` or
successful `start`. Transfers under way aren't touched.

**Confirming a move says that the original can go.** So `decline` if the original has been changed
or replaced since it was fetched. An item that gets a new id on arrival can't be recognized as still
moving, so don't let the user drag such an item from its new place until you have confirmed it.

**An item is never moved to one of its homes,** the targets where it already lives. The target that
has the source's id is a home of every item. List any others in the item's `homes`, such as its
folder's window and that folder's entry in a sidebar. A target inside a home isn't thereby a home.
A list that reorders its cards, by taking the drop and declining it, has to give its source an id
other than its target's. It should name that target in `homes` only for a card that it has stored
but not yet confirmed, so that the card can't be dragged straight back.

If an item is itself a target, as a folder is, list that target in the item's `own_targets`, along
with any of its contents that are shown elsewhere in the scene. No drag reaches those targets while
the item is being dragged, or until a transfer that moves it has finished.

## How it chooses
- **Target.** The innermost one under the pointer that can take some item, or every item if it sets
  `needs_all`. Nest targets with `scene.add(target, bounds, inside: "parent")`. A target is clipped
  to its parent, and hides the siblings that were added before it.
- **Effect.** One for the whole drop: the one that the keys ask for, or else the one that takes the
  most items, with ties going by the target's order.
- **Format.** For each item, the target's first choice among those that both sides allow with that
  effect. A target may accept `image/*` or `*/*`, and then the source's order decides. Case is
  ignored, as are spaces and tabs next to a `;`, and `text/plain` covers `text/plain;charset=utf-8`.
  Nothing else about parameters is parsed. If a target names any, the source needs the same ones, in
  the same order and with the same quotes, and `text/*;charset=utf-8` isn't a wildcard. A request
  has the source's own spelling.
- **Homes.** The target and the effect are chosen from all the items. A move then leaves behind
  those that have this target as a home. If no item is left to move, the badge refuses and letting
  go is a cancel. A home takes copies and links, and is entered and opened, like any other target.
- **Opening.** The innermost target with `opens: true` is told to open once the pointer has stayed
  within 4 units of one spot on it for 700 ms. `Session.new(Options { … })` can change both.

| `Options.convention` | Copy | Move | Link |
|-|-|-|-|
| `:pc`, the default | Control | Shift | Control and Shift, or Alt |
| `:mac` | Option | Command | Option and Command |

On a PC, Alt only counts if neither Control nor Shift is held.

There are no size limits. In bench/main.stet, with 100,000 items over 100,000 targets, an update
takes about 0.5 ms, or 8 ms when it reaches another target. That second time grows with the number
of items times the number of formats that the target lists.

## What's proved
**Choosing**
- The targets under the pointer are the ones that your calls of `add` describe: at each level, the
  last one added whose bounds hold the point. `add` refuses only a repeated id or an unknown parent.
- A drag reaches all of those, except the `own_targets` of an item that's being dragged or moved, and
  the targets inside them. It never enters, opens or drops on any other.
- Of those that it reaches, the innermost willing one wins. It's asked to fetch every item that it
  can take with the chosen effect, once each, in a format that both sides allow with that effect.
  A move leaves out just the items that have it as a home, and if that leaves none, there's no drop.
- The keys mean what the table says, in every combination. If they ask for an effect, no other is
  chosen. Effects and formats are preferred, and format names are matched, as described above.

**Dropping**
- A drop goes to the highlighted target and to no other, with the badge's effect and its number of
  items. If the badge refuses, nothing is fetched.
- No request moves an item to one of its homes.
- A drop only fetches items of the payload that `start` was last given. If that was refused, the
  badge is hidden, nothing opens or is fetched, and no transfer changes.
- Only `confirm` tells a source to remove anything. After any series of calls, it does so exactly
  when its request is a move that the session made, and that wasn't already answered or abandoned.
  It removes that one item.
- A session never has two moves of the same id from the same source waiting for an answer. Nor does
  it fetch an item while an unanswered move is taking that id to one of the item's homes.
- No unfinished transfer moves a folder while another is putting something in it, at any depth. That
  goes by the folder's `own_targets`, and by how the targets were nested at the drop.
- A transfer gets one `finished`, from the call that leaves none of its requests waiting.
- A target is told once each time a drag enters it, and once each time one leaves or drops. After
  any series of calls that ends in `drop` or `cancel`, those two counts are equal.

**Opening**
- A container is told to open only if, for the whole delay, every update of this drag has found the
  pointer over it and within `pause_drift` of where the pause began.
- The innermost container is told to open by the first update at which its pause is that long, and
  not again until the drag has left it. `wake_at()` is that time, unless the clock ends first.

None of the package's own indexes or sums can panic, short of 2^63 drops.

**Where the proofs stop.** They cover the notices that one session returns. Your program has to
deliver them, list an item's `own_targets` and `homes`, end each drag, and confirm only what it has
stored. A far edge is `x + width` or `y + height` as floats round it, and a distance is what std's
`hypot` returns.

**Only tested:** the order of notices, the source and the two lists in a `finished` notice, which
error a refusal gives, the default options, and that the drift allowed is a circle. Generated drags
are compared with two slow models: one of the choice of target, effect and format, and one of every
notice in a series of calls. Others overlap on a simulated disk, which must lose nothing, and on a
board, which must end with each card in one list.
test/large.sh runs the benchmark, test/growth.sh makes each kind of list very long, and each fails
if it takes 30 seconds.

**Checked at run time:** the delay and the drift in `Options` can't be negative.
