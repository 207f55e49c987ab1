// Why swapping two entries harms only the two gaps that they're in.

part of shortcuts

// `layout` was legal for `was`, and then entries `a` and `b` were swapped, which made `next`.
spec fn is_swapped(layout: Shortcuts, next: Packed, was: Packed, a: Int, b: Int) -> Bool {
  layout.is_legal(was) and layout.fits(was) and layout.fits(next) and next.is_swap_of(was, a, b)
}

proof fn swap_cuts_two_gaps(layout: Shortcuts, next: Packed, was: Packed, a: Int, b: Int) {
  spec were_short = layout.owner(was, a) == -1 and layout.owner(was, b) == -1

  require layout.is_legal(was), next.is_swap_of(was, a, b)

  claim layout.fits(next)
  claim every position in 0..next.size {
    if layout.is_broken(next, position) {
      position == layout.owner(was, a) or position == layout.owner(was, b)
    }
  }

  claim every position in 0..next.size {
    layout.is_served(next, position)
      or (were_short and cycle_of(next, position) == cycle_of(next, a))
  }

  claim if were_short { not layout.holds(layout.stop(next, a)) }

  mapping.swap_keeps_one_to_one(next, was, a, b)
  prove every position in 0..next.size {
    if layout.is_broken(next, position) {
      position == layout.owner(was, a) or position == layout.owner(was, b)
    }
  } by {
    keeps_other_gap(layout, next, was, a, b, position)
  }

  prove every position in 0..next.size {
    layout.is_served(next, position)
      or (were_short and cycle_of(next, position) == cycle_of(next, a))
  } by {
    if cycle_of(next, position) != cycle_of(next, a)
        and cycle_of(next, position) != cycle_of(next, b) {
      keeps_other_cycle(layout, next, was, a, b, position)
    }

    only_a_join_is_unserved(layout, next, was, a, b)
    only_a_join_is_unserved(layout, next, was, b, a)
    serves_whole_cycle(layout, next, position, a)
  }

  if were_short {
    stays_on_old_cycles(layout, next, was, a, b, layout.reach(next, a))
    stop = layout.stop(next, a)
    finds_a_shortcut(layout, was, if cycle_of(was, stop) == cycle_of(was, a) { a } else { b }, stop)
  }
}

proof fn walks_agree(next: Packed, was: Packed, a: Int, b: Int, start: Int, steps: Int) {
  require is_one_to_one(was), next.is_swap_of(was, a, b), 0 <= start < next.size, steps >= 0
  require every i in 0..steps { walk(was, start, i) != a and walk(was, start, i) != b }
  decreases steps
  claim walk(next, start, steps) == walk(was, start, steps)

  if steps > 0 { walks_agree(next, was, a, b, start, steps - 1) }
}

proof fn keeps_other_gap(layout: Shortcuts, next: Packed, was: Packed, a: Int, b: Int, start: Int) {
  require is_swapped(layout, next, was, a, b), 0 <= start < next.size, layout.holds(start)
  require start != layout.owner(was, a), start != layout.owner(was, b)
  claim layout.starts_gap(next, start)

  gap = layout.reach(was, start)
  is_legal_at(layout, was, start)
  prove every i in 0..gap { walk(was, start, i) != a and walk(was, start, i) != b } by {
    inside_gap(layout, was, start, i)
  }

  // Neither entry is in this gap, so a walk along it goes where it did.
  prove every steps in 1..gap + 1 { walk(next, start, steps) == walk(was, start, steps) }

  keeps_gap(layout, next, layout, was, start)
}

proof fn keeps_other_cycle(layout: Shortcuts, next: Packed, was: Packed, a: Int, b: Int, at: Int) {
  require is_swapped(layout, next, was, a, b), 0 <= at < next.size
  require cycle_of(next, at) != cycle_of(next, a), cycle_of(next, at) != cycle_of(next, b)
  claim layout.is_served(next, at)

  reach = layout.reach(was, at)
  is_legal_at(layout, was, at)
  reaches_stop(layout, was, at)
  prove every i in 0..reach { walk(next, at, i) != a and walk(next, at, i) != b } by {
    mapping.walk_stays_on_cycle(next, at, i)
  }

  walks_agree(was, next, a, b, at, reach)
}

// `a` now goes the way that `b` did, which led to a shortcut or back to `b` within the spacing.
proof fn only_a_join_is_unserved(layout: Shortcuts, next: Packed, was: Packed, a: Int, b: Int) {
  require is_swapped(layout, next, was, a, b)
  claim layout.is_served(next, a)
    or (layout.owner(was, b) == -1 and cycle_of(next, a) == cycle_of(next, b))

  if cycle_length(next, a) >= layout.spacing {
    is_in_a_gap(layout, was, b)
    reaches_stop(layout, was, b)
    takes_over_walk(layout, next, was, a, b, layout.reach(was, b))
    mapping.walk_stays_on_cycle(next, a, layout.reach(was, b))
  }
}

proof fn takes_over_walk(layout: Shortcuts, next: Packed, was: Packed, a: Int, b: Int, steps: Int) {
  require is_swapped(layout, next, was, a, b)
  require 1 <= steps <= min(cycle_length(next, a), cycle_length(was, b))
  decreases steps
  claim walk(next, a, steps) == walk(was, b, steps)

  if steps > 1 { takes_over_walk(layout, next, was, a, b, steps - 1) }
}

proof fn stays_on_old_cycles(
  layout: Shortcuts,
  next: Packed,
  was: Packed,
  a: Int,
  b: Int,
  steps: Int,
) {
  spec cycle = cycle_of(was, walk(next, a, steps))

  require is_swapped(layout, next, was, a, b), steps >= 0
  decreases steps

  claim cycle == cycle_of(was, a) or cycle == cycle_of(was, b)

  if steps > 0 {
    stays_on_old_cycles(layout, next, was, a, b, steps - 1)
    at = walk(next, a, steps - 1)
    mapping.walk_stays_on_cycle(was, if at == a { b } else if at == b { a } else { at }, 1)
  }
}
