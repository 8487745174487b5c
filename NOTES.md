# Notes

## Open questions for the owner
None.

## Rules that must always hold
1. My drop goes to the innermost target under the pointer that is willing to take it, or nowhere if
   it would only move items that already live there, and change no list's order.
2. Each item travels in a format, and with an effect, that both its source and the target allow. If
   my keys ask for an effect, I get that one or no drop.
3. An original is removed if I moved it and its receipt was confirmed, once, and never otherwise.
4. Every target that is told that my drag entered is later told, once, that it left or dropped.
5. Letting go does what the badge, the highlight and the line showed.
6. A folder that I drag never lands in itself, or in anything inside it.
7. A container opens only after I have paused over it.
8. What I drop into a folder is never lost because I also moved that folder.
9. An item is never moved to one of its homes. One that's reordered there is never fetched or
   removed.
10. Letting go never drops anything but what I last tried to pick up, and the items that have been
    added to it since.
11. Reordering never loses or repeats an item, and the other rows keep their order.
12. If nothing else changes the list, what I drop lands together where the line showed, however
    large the drop, and fetched items keep the payload's order however they arrive, so long as their
    arrival can be recognized. Placing and confirming 100,000 takes the package under 5 seconds.
13. Adding an item never takes another out of the payload, or changes their order.
14. A refused addition changes nothing, and I can carry on with the drag that I had.
15. An item that I'm moving can't be picked up again from any view that shares one of its homes, so
    it's removed once.
16. An item's homes and own targets count even if they aren't in the scene at the pick-up. A program
    must list every one that could appear, or else decline the requests that README.md names.
17. An item whose request was declined never counts as having arrived for that drop.

## Other rules
- Every target under the pointer is told that the drag entered, even one that's unwilling.
- Targets are entered from the outside in, and left from the inside out.
- A target that's taken out of the scene is still told that the drag left.
- A drop tells the targets first, and then asks for the items in the payload's order.
- A drop uses the latest update, and doesn't look at the keys or the scene again.
- An addition doesn't bring the drag into a folder whose move has finished since the latest update.
- Over a folder that's being dragged or moved, the whole payload goes to the targets around it.
- A target's bounds include its left and top edges, and not its right and bottom ones.
- A scene refuses a repeated id, a parent that hasn't been added yet, or a list with two rows of one
  id.
- A list's order is the one that its rows were given in, wherever their bounds are. Rows outside the
  list's bounds count too, so the line may be outside them.
- A drop that fetches something gives its `reorder` even if those rows stay where they are.
- A drop that only reorders uses up no transfer number.
- If the rows that `place_for` is given repeat an id, the first one counts.
- A container opens even if it refuses the payload, and only once until the drag leaves it. Closing
  it again is up to the program.
- Drift is measured in a straight line from where the pause began. Pressing a key doesn't end a
  pause.
- An item that's still being copied or linked can be picked up again, and can take drops.
- A target that can take only some of the items is willing, unless it sets `needs_all`. The rest
  stay with the source.
- If the keys ask for an effect that the innermost target doesn't allow, one around it may win.
- A receipt after a decline or an abandon is ignored, so the source keeps its original.
- The program has to notice that an original was edited after it was fetched, and decline. That
  includes an item that's moved to a list that the same id is leaving.
- A folder is tied up until its whole transfer has finished. One that's being moved takes no drops,
  and one that's being filled can't be picked up, even to copy it.
- A session can be copied, though README.md warns against it, since each copy removes the same item.
