// The laws that a user's own proofs can cite. proved.stet has those that users can't import.

part of permutation

// A cycle that's shorter than the spacing has no shortcuts.
pub proof fn short_cycles_have_no_shortcuts(order: Permutation, position: Int) {
  require 0 <= position < order.size(), order.cycle_length(position) < order.spacing()
  claim not order.has_shortcut(position)

  shortcuts.short_cycles_have_none(order.shortcuts, order.destinations, position)
}

// Whatever swaps made a permutation, it has at most twice the shortcuts of any that's equal to it
// and has its spacing, such as a new one.
pub proof fn swaps_at_most_double_the_shortcuts(swapped: Permutation, fresh: Permutation) {
  require swapped == fresh, swapped.spacing() == fresh.spacing()
  claim swapped.shortcut_count() <= 2 * fresh.shortcut_count()

  mapping.equal_mappings_count_alike(swapped.destinations, fresh.destinations, fresh.spacing())
}

// A trimmed or loaded copy is equal to its original, and its lookups cost the same.
pub proof fn copies_look_alike(copied: Permutation, original: Permutation) {
  require copied.is_copy_of(original)
  claim copied == original and copied.spacing() == original.spacing()
  claim copied.shortcut_count() == original.shortcut_count()
  claim every position in 0..original.size() {
    copied.backward_steps(position) == original.backward_steps(position)
  } by {
    copy_takes_the_same_steps(copied, original, position)
  }
}

// A save with any one byte changed is refused.
pub proof fn changed_byte_is_refused(order: Permutation, changed: [u8], at: Size) {
  require at < changed.size, changed.size == order.to_bytes().size
  require changed == order.to_bytes().with_item_at(at, changed[at]),
    changed[at] != order.to_bytes()[at]
  claim Permutation.from_bytes(changed) fails _

  saves_are_intact()
  format.changed_byte_shows(order.to_bytes(), at, changed[at])
}
