# Notes

## Open questions for the owner
- **Should a list that reorders be kept from the drag straight back?** Its source has another id, so
  its target isn't a home, and `start` can't tell that a card is still arriving there. Dragging that
  card back before its receipt removes it from both lists. Here the program has to name the target
  as the card's home until it has confirmed it, as README.md says.
- **May an item be moved to a list that the same id is leaving?** With `milk` in both `todo` and
  `done`, I move it from `todo` to `later`, and before that receipt from `done` to `todo`. If `todo`
  keeps one card for each id, the first receipt removes the one that has just arrived. Here that
  counts as an edited original, which the program has to notice.

## Rules that must always hold
1. My drop goes to the innermost target under the pointer that is willing to take it, or nowhere if
   it would only move items that already live there.
2. Each item travels in a format, and with an effect, that both its source and the target allow. If
   my keys ask for an effect, I get that one or no drop.
3. An original is removed if I moved it and its receipt was confirmed, once, and never otherwise.
4. Every target that is told that my drag entered is later told, once, that it left or dropped.
5. Letting go does what the badge and the highlight showed.
6. A folder that I drag never lands in itself, or in anything inside it.
7. A container opens only after I have paused over it.
8. What I drop into a folder is never lost because I also moved that folder.
9. An item is never moved to one of its homes.
10. Letting go never drops anything but what I last tried to pick up.

## Other rules
- Every target under the pointer is told that the drag entered, even one that's unwilling.
- Targets are entered from the outside in, and left from the inside out.
- A target that's taken out of the scene is still told that the drag left.
- A drop tells the targets first, and then asks for the items in the payload's order.
- A drop uses the latest update, and doesn't look at the keys or the scene again.
- Over a folder that's being dragged or moved, the whole payload goes to the targets around it.
- A target's bounds include its left and top edges, and not its right and bottom ones.
- A scene refuses a repeated id, or a parent that hasn't been added yet.
- A container opens even if it refuses the payload, and only once until the drag leaves it. Closing
  it again is up to the program.
- Drift is measured in a straight line from where the pause began. Pressing a key doesn't end a pause.
- An item that's still being copied or linked can be picked up again, and can take drops.
- A target that can take only some of the items is willing, unless it sets `needs_all`. The rest
  stay with the source.
- If the keys ask for an effect that the innermost target doesn't allow, one around it may win.
- A receipt after a decline or an abandon is ignored, so the source keeps its original.
- The program has to notice that an original was edited after it was fetched, and decline.
- A folder is tied up until its whole transfer has finished. One that's being moved takes no drops,
  and one that's being filled can't be picked up, even to copy it.
- A session can be copied, though README.md warns against it, since each copy removes the same item.
