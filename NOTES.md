# Notes

## Open questions about the spec
- **What is "the stated number of steps"?** Here it's the spacing. A step is one move along the
  mapping, as in "a shortcut every so many steps". A backward lookup also takes at most one
  shortcut, which isn't counted as a step. If it should count, the limit is one more than the spacing.
- **Which position is named, when one is repeated and so another is missing?** The first one that
  appears for a second time. If none does, it's the lowest one that's missing.
- **Does "stored" mean saved to a file?** It's taken to mean held in memory. There's no file format.

## Rules that must always hold
1. Forward and backward lookups undo each other, whatever I've swapped or composed.
2. A backward lookup never takes more steps than the spacing that I chose, even after swaps.
3. At a spacing above 2, I never pay for a second table. However many swaps I make, I have at most
   twice the shortcuts of a new, equal permutation, and I pay only for those that I have now. A cycle
   that's shorter than the spacing has none.
4. Input with a repeated or missing position is refused, and I'm told that position. Any other
   input is accepted as I gave it.
5. A swap changes the two entries that I named, and no others.
6. Rearranging my list puts each item where the forward lookup says, and loses none.
7. The list of cycles has every position exactly once, in the order that the mapping visits them.

## Other rules that a user would notice
- An entry that's negative or too large is reported by the position that it leaves missing, so
  `[1, 2, 3]` is refused with "position 0 is missing".
- A cycle that's exactly as long as the spacing has one shortcut.
- Cycles are listed in order of their lowest positions, and each starts there. An item that stays
  where it is counts as a cycle of one.
- The empty permutation is allowed, and swapping an item with itself does nothing.
- Swaps can leave shortcuts in other places than a new permutation would have them, so two that are
  equal may differ in `shortcut_count`, `backward_steps` and `memory_bytes`.
