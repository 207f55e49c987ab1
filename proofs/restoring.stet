// Why `restore` accepts just the legal layouts, and why a copy has its original's gaps.

part of shortcuts

spec fn Shortcuts.serves_each(self, next: Packed, served: BitSet) -> Bool {
  every position in 0..next.size {
    if served.has(position) { @is_served(next, position) }
  }
}

proof fn matches_only_if_well_placed(layout: Shortcuts, next: Packed, marks: RankedSet) {
  require layout.fits(next), layout.matches(layout.spacing, marks)
  claim every saved: Shortcuts {
    if saved.is_legal(next) and saved.matches(layout.spacing, marks) { layout.is_well_placed(next) }
  } by {
    gaps_are_alike(layout, next, saved, next)
  }
}

proof fn legal_marks_are_few(next: Packed, spacing: Spacing, marks: RankedSet) {
  require marks.limit == next.size
  claim every saved: Shortcuts {
    if saved.is_legal(next) and saved.matches(spacing, marks) {
      marks.held_in(0, marks.limit) <= 2 * next.size / spacing
    }
  } by {
    bounds_count(saved, next)
    prove marks.held_in(0, marks.limit) == saved.total(next)
  }
}

pub proof fn is_legal_for_a_copy(layout: Shortcuts, next: Packed, copied: Packed) {
  require layout.is_legal(next), copied.is_same_as(next)
  claim is_one_to_one(copied)
  claim layout.is_legal(copied)

  gaps_are_alike(layout, copied, layout, next)
}

pub proof fn copy_has_the_same_gaps(
  a: Shortcuts,
  a_next: Packed,
  b: Shortcuts,
  b_next: Packed,
  position: Int,
) {
  require a.is_legal(a_next), b.is_legal(b_next), a.is_placed_like(b), a_next.is_same_as(b_next)
  require 0 <= position < a_next.size
  claim a.gap_around(a_next, position) == b.gap_around(b_next, position)

  is_in_a_gap(a, a_next, position)
  gap_is_alike(a, a_next, b, b_next, position)
  if a.holds(a.stop(a_next, position)) {
    owner = a.owner(a_next, position)
    inside_gap(a, a_next, owner, a.reach(a_next, owner) - a.reach(a_next, position))
    gap_is_alike(a, a_next, b, b_next, owner)
    is_legal_at(b, b_next, owner)
  }
}
