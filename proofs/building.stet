// Where a new mapping's marks are, and why the gaps between them keep the rule.

part of shortcuts

// How far around a cycle the last full gap ends, not counting one that ends at `steps`.
spec fn last_full_gap_end(steps: Int, spacing: Spacing) -> Int {
  max(steps - 1, 0) / spacing * spacing
}

// Whether a cycle of this length has a mark this many steps from its lowest position.
spec fn is_marked_after(steps: Int, length: Int, spacing: Spacing) -> Bool {
  (last, half) = (last_full_gap_end(length, spacing), spacing.ceil_div(2))
  length >= spacing
    and if length - last >= half {
      steps % spacing == 0
    } else {
      (steps % spacing == 0 and steps != last) or steps == last - spacing + half
    }
}

// How many steps lead from that mark to the next.
spec fn gap_after(steps: Int, length: Int, spacing: Spacing) -> Int {
  (last, half) = (last_full_gap_end(length, spacing), spacing.ceil_div(2))
  if length - last < half and steps == last - spacing { half } else { min(spacing, length - steps) }
}

spec fn is_marked(next: Packed, spacing: Spacing, position: Int) -> Bool {
  opaque

  start = cycle_of(next, position)
  is_marked_after(distance(next, start, position), cycle_length(next, start), spacing)
}

// Each cycle that has a position below `start` has its marks, and the rest have none.
spec fn has_marks_below(marks: RankedSet, next: Packed, spacing: Spacing, start: Int) -> Bool {
  marks.limit == next.size and every position in 0..next.size {
    marks.holds(position)
      == (cycle_of(next, position) < start and is_marked(next, spacing, position))
  }
}

// It has added the end of each full gap in the first `steps` positions from `start`.
spec fn has_marked_steps(
  marks: RankedSet,
  before: RankedSet,
  next: Packed,
  spacing: Spacing,
  start: Int,
  steps: Int,
) -> Bool {
  marks.limit == next.size and every position in 0..next.size {
    along = distance(next, start, position)
    marks.holds(position)
      == if cycle_of(next, position) == start {
        0 < along < steps and along % spacing == 0
      } else {
        before.holds(position)
      }
  }
}

proof fn ends_another_gap(steps: Int, spacing: Spacing) {
  spec last = last_full_gap_end(steps, spacing)

  require steps >= 0

  claim 0 <= last <= steps
  claim (steps - last == spacing) == (steps > 0 and steps % spacing == 0)
  claim last_full_gap_end(steps + 1, spacing) == if steps - last == spacing { steps } else { last }
}

proof fn middle_is_no_gap_end(length: Int, spacing: Spacing) {
  spec (last, half) = (last_full_gap_end(length, spacing), spacing.ceil_div(2))

  require length >= spacing, length - last < half

  claim spacing <= last < length and last % spacing == 0 and half < spacing
  claim (last - spacing + half) % spacing != 0
}

proof fn places_on_cycle(next: Packed, start: Int) {
  require is_one_to_one(next), 0 <= start < next.size
  claim every position in 0..next.size {
    if cycle_of(next, position) == cycle_of(next, start) {
      walk(next, start, distance(next, start, position)) == position
    }
  } by {
    mapping.reaches_whole_cycle(next, start, position)
  }

  claim every steps in 0..cycle_length(next, start) {
    cycle_of(next, walk(next, start, steps)) == cycle_of(next, start)
      and distance(next, start, walk(next, start, steps)) == steps
  } by {
    mapping.next_step(next, start, steps)
  }
}

proof fn finds_next_mark(steps: Int, length: Int, spacing: Spacing) {
  spec gap = gap_after(steps, length, spacing)

  require 0 <= steps < length, is_marked_after(steps, length, spacing)

  claim gap <= spacing <= 2 * gap and steps + gap <= length
  claim steps + gap == length or is_marked_after(steps + gap, length, spacing)
  claim every between in steps + 1..steps + gap { not is_marked_after(between, length, spacing) }
}

proof fn marks_lowest(length: Int, spacing: Spacing) {
  claim is_marked_after(0, length, spacing) == (length >= spacing)
}

proof fn new_gap_is_good(layout: Shortcuts, next: Packed, position: Int) {
  require layout.fits(next), has_marks_below(layout.previous.keys, next, layout.spacing, next.size)
  require 0 <= position < next.size, layout.holds(position)
  claim layout.is_good_gap(next, position)

  start = cycle_of(next, position)
  (steps, length) = (distance(next, start, position), cycle_length(next, start))
  (gap, reach) = (gap_after(steps, length, layout.spacing), layout.reach(next, position))
  mapping.cycles_start_lowest(next)
  mapping.reaches_whole_cycle(next, start, position)
  mapping.cycle_has_one_length(next, start, position)
  mapping.walk_comes_back(next, start)
  mapping.next_step(next, start, 0)
  finds_next_mark(steps, length, layout.spacing)
  reaches_stop(layout, next, position)
  prove layout.holds(walk(next, position, gap)) by {
    mapping.walks_add(next, start, steps, gap)
    if steps + gap < length { mapping.next_step(next, start, steps + gap) }
  }

  prove reach == gap by {
    mapping.walks_add(next, start, steps, reach)
    if reach < gap { mapping.next_step(next, start, steps + reach) }
  }
}

proof fn new_marks_are_well_placed(layout: Shortcuts, next: Packed) {
  require layout.fits(next), has_marks_below(layout.previous.keys, next, layout.spacing, next.size)
  claim layout.is_well_placed(next)

  prove every position in 0..next.size {
    if layout.holds(position) { layout.is_good_gap(next, position) }
  } by {
    new_gap_is_good(layout, next, position)
  }

  mapping.cycles_start_lowest(next)
  prove every position in 0..next.size { layout.is_served(next, position) } by {
    start = cycle_of(next, position)
    mapping.next_step(next, start, 0)
    mapping.cycle_has_one_length(next, start, position)
    marks_lowest(cycle_length(next, start), layout.spacing)
    finds_a_shortcut(layout, next, position, start)
  }
}
