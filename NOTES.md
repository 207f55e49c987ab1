# Notes

## Open questions about the spec
None.

## Rules that must always hold
1. Forward and backward lookups undo each other, whatever I've swapped, composed, added or dropped.
2. A backward lookup never takes more steps than the spacing that I chose, even after swaps, adds
   and drops.
3. At a spacing above 2, I never pay for a second table. However many swaps, adds and drops I make, I
   have at most twice the shortcuts of a new, equal permutation, and I pay only for those that I have
   now. A cycle that's shorter than the spacing has none. Only `trim`, which I choose to call, may
   borrow a copy of the table.
4. Input with a repeated or missing position is refused, and I'm told that position. Any other
   input is accepted as I gave it.
5. A swap changes the two entries that I named, and no others.
6. Rearranging my list puts each item where the forward lookup says, and loses none.
7. The list of cycles has every position exactly once, in the order that the mapping visits them.
8. Whatever I save loads again, as the same reordering with the same spacing and shortcuts, however
   the bytes are cut into pieces, unless more than 1,000,000 in a row are empty. Later releases still
   load it.
9. Whatever bytes I load, it never crashes or hangs. Either they're refused, or I get a permutation
   that keeps all of these rules, even after more swaps.
10. Adding changes no earlier item's destination. Dropping changes only that of the item that went to
    the last position.
11. If I add an item and drop it straight away, I have a permutation equal to the one that I started
    with.
12. Building, composing and dropping stay within the memory that's documented for them, whatever the
    reordering and its history.
13. Loading ends whenever my source's bytes do, even if it then gives empty pieces for ever.
14. The reported memory and number of shortcuts are right after any swaps, adds, drops, compositions
    and loads.

## Other rules that a user would notice
- A refusal names the first position that appears for a second time, or else the lowest that's missing.
- An entry that's negative or too large is reported by the position that it leaves missing, so
  `[1, 2, 3]` is refused with "position 0 is missing".
- A cycle that's exactly as long as the spacing has one shortcut.
- Cycles are listed in order of their lowest positions, and each starts there. An item that stays
  where it is counts as a cycle of one.
- The empty permutation is allowed, and swapping an item with itself does nothing.
- Swaps and drops can leave shortcuts in other places than a new permutation would have them, and drops
  can leave spare room. So two that are equal may differ in `shortcut_count`, `backward_steps` and
  `memory_bytes`.
- `memory_bytes` counts the room that drops have left, but not the 32nd that adds may have reserved
  ahead. If drops have left none, `trim` does nothing and borrows nothing.
- A save has no spare room, so a loaded permutation may report less memory than the saved one did.
- A save's shortcuts can be anywhere that FORMAT.md's rule allows, and loading never moves or adds
  one. Shortcuts that are too close together are damage, just as those that are too far apart are.
- Input of under eight bytes is cut short if it starts as a save does, and otherwise isn't a save.
- Loading may refuse its input without asking for all of it, and never asks again after the end.
- A wrong header or checksum, or a byte after the save, is refused as it arrives. Padding, positions and
  shortcuts are checked at the end, so a source that stalls first is refused as stalled.
- Saving never hands over an empty piece.
