# Notes

## Open questions about the spec
None.

## Rules that must always hold
1. Forward and backward lookups undo each other, and a backward lookup never takes more steps than the
   spacing, whatever I've swapped, composed, added or dropped.
2. A cycle that's shorter than the spacing has no shortcuts. However many swaps, adds and drops I make,
   I have at most twice the shortcuts of a new, equal permutation.
3. At a spacing above 2, I never pay for a second table, and I pay only for the shortcuts that I have
   now. Building, composing and dropping stay within the memory that README.md gives them, whatever the
   reordering and its history. Only `trim`, which I choose to call, may borrow a copy of the table.
4. The reported memory and number of shortcuts are right after any swaps, adds, drops, compositions
   and loads.
5. Input with a repeated or missing position is refused, and I'm told that position. Any other
   input is accepted as I gave it.
6. A swap changes the destinations of the two items that I named, and no others. Adding changes no
   earlier item's, and dropping changes only that of the item that went to the last position. So if I
   add an item and drop it straight away, I have a permutation equal to the one that I started with.
7. Rearranging my list puts each item where the forward lookup says, and loses none.
8. The list of cycles has every position exactly once, in the order that the mapping visits them.
9. Whatever I save loads again, as the same reordering with the same spacing and shortcuts, however
   the bytes are cut into pieces, unless more than 1,000,000 in a row are empty. Later releases still
   load it.
10. Whatever bytes I load, it never crashes or hangs, even if my source then gives empty pieces for
    ever. Either they're refused, or I get a permutation that keeps all of these rules, even after
    more swaps.

## Other rules that a user would notice
- A refusal names the first position that appears for a second time, or else the lowest that's missing.
  An entry that's negative or too large is reported by the position that it leaves missing, so
  `[1, 2, 3]` is refused with "position 0 is missing".
- The empty permutation is allowed, and swapping an item with itself does nothing.
- Swaps and drops can leave shortcuts in other places than a new permutation would have them, and drops
  can leave kept room. So two that are equal may differ in `shortcut_count`, `backward_steps` and
  `memory_bytes`. A save has no kept room, so a loaded permutation may report less than the saved one did.
- If drops have left no room, `trim` does nothing and borrows nothing.
- A save's shortcuts can be anywhere that FORMAT.md's rule allows. Shortcuts that are too close together
  are damage, just as those that are too far apart are.
- Input of under eight bytes is cut short if it starts as a save does, and otherwise isn't a save.
- A wrong header or checksum, or a byte after the save, is refused as it arrives, without asking for more.
  Padding, positions and shortcuts are checked at the end, so a source that stalls first is refused as
  stalled.
- Saving never hands over an empty piece.
