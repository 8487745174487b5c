# Notes

## Rules that must always hold
1. My drop goes to the innermost target under the pointer that is willing to take it, or nowhere if
   it would only move items that already live there, and change no list's order.
2. Each item travels in a format, and with an effect, that both its source and the target allow. If
   my keys ask for an effect, I get that one or no drop.
3. An original is removed if I moved it and its receipt was confirmed, once, and never otherwise. So
   while I'm moving it, it can't be picked up again from any view that shares one of its homes.
4. Every target that is told that my drag entered is later told, once, that it left or dropped.
5. Letting go does what the badge, the highlight and the line showed. It never drops anything but
   what I last tried to pick up, and the items that have been added to it since.
6. A folder that I drag never lands in itself, or in anything inside it. What I drop into a folder
   is never lost because I also moved that folder.
7. An item is never moved to one of its homes. One that's reordered there is never fetched, removed,
   lost or repeated, and the other rows keep their order.
8. An item's homes and own targets count even if they aren't in the scene at the pick-up. A program
   must list every one that could appear, or else decline the requests that README.md names.
9. A container opens only after I have paused over it.
10. If nothing else changes the list, what I drop lands together where the line showed, however
    large the drop. Fetched items keep the payload's order however they arrive, so long as their
    arrival can be recognized, and a declined one never counts as having arrived for that drop.
    Placing and confirming 100,000 takes the package under 5 seconds.
11. Adding an item never takes another out of the payload, or changes their order. A refused
    addition changes nothing, and I can carry on with the drag that I had.

## Other rules
- Every target that a drag reaches is told that it entered, even one that's unwilling.
- Targets are entered from the outside in, and left from the inside out, even one that has been
  taken out of the scene.
- A drop uses the latest update, and doesn't look at the keys or the scene again. It tells the
  targets before it asks for any item.
- A target's bounds include its left and top edges, and not its right and bottom ones.
- A list's order is the one that its rows were given in, wherever their bounds are. Rows outside the
  list's bounds count too, so the line may be outside them.
- A drop that fetches something gives its `reorder` even if those rows stay where they are.
- A drop that only reorders uses up no transfer number.
- If the rows that `place_for` is given repeat an id, the first one counts.
- A container opens even if it refuses the payload. Closing it again is up to the program.
- Pressing a key doesn't end a pause.
- A folder that's still receiving can't be picked up even to copy it.
