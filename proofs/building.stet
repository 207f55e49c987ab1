// Where a new mapping's marks are, and why the gaps between them keep the rule.

part of shortcuts

// How far around a cycle the last full gap ends, not counting one that ends at `steps`.
spec fn last_full_gap_end(steps: Int, spacing: Spacing) -> Int {
  max(steps - 1, 0) / spacing * spacing
}

// Whether a cycle of this length has a mark this many steps from its lowest position.
spec fn is_marked_after(steps: Int, length: Int, spacing: Spacing) -> Bool {
  (last, half) = (last_full_gap_end(length, spacing), spacing.ceil_div(2))
  length >= spacing
    and if length - last >= half {
      steps % spacing == 0
    } else {
      (steps % spacing == 0 and steps != last) or steps == last - spacing + half
    }
}

// How many steps lead from that mark to the next.
spec fn gap_after(steps: Int, length: Int, spacing: Spacing) -> Int {
  (last, half) = (last_full_gap_end(length, spacing), spacing.ceil_div(2))
  if length - last < half and steps == last - spacing { half } else { min(spacing, length - steps) }
}

// How far around a cycle its last mark is.
spec fn last_mark(length: Int, spacing: Spacing) -> Int {
  (last, half) = (last_full_gap_end(length, spacing), spacing.ceil_div(2))
  if length - last < half { last - spacing + half } else { last }
}

spec fn is_marked(next: Packed, spacing: Spacing, position: Int) -> Bool {
  opaque

  start = cycle_of(next, position)
  is_marked_after(distance(next, start, position), cycle_length(next, start), spacing)
}

spec fn mark_after(next: Packed, spacing: Spacing, position: Int) -> Int {
  opaque

  start = cycle_of(next, position)
  gap = gap_after(distance(next, start, position), cycle_length(next, start), spacing)
  walk(next, position, gap)
}

// Each cycle that has a position below `start` has its marks, and the rest have none.
spec fn has_marks_below(marks: RankedSet, next: Packed, spacing: Spacing, start: Int) -> Bool {
  marks.limit == next.size and every position in 0..next.size {
    marks.holds(position)
      == (cycle_of(next, position) < start and is_marked(next, spacing, position))
  }
}

// If it has a list, that has the gap after each mark, and no others.
spec fn Plan.lists_its_gaps(self, next: Packed, spacing: Spacing) -> Bool {
  opaque

  listed = @gaps else return true
  (every gap in listed {
    gap.start < next.size
      and @marks.holds(gap.start)
      and gap.end == mark_after(next, spacing, gap.start)
  })
    and every position in 0..next.size {
      not @marks.holds(position) or any gap in listed { gap.start == position }
    }
}

spec fn Plan.has_added(self, was: Plan, start: Int, end: Int) -> Bool {
  @marks.limit == was.marks.limit
    and (every position in 0..@marks.limit {
      (@marks.holds(position) == was.marks.holds(position)) == (position != start)
    })
    and if @gaps is some(listed) {
      was.gaps is some(before)
        and listed.size == before.size + 1
        and (every i, gap in before { listed[i] == gap })
        and listed[before.size].start == start
        and listed[before.size].end == end
    } else {
      was.gaps is none
    }
}

// A call of add_cycle.
spec data Lap { next: Packed, spacing: Spacing, start: Int }

spec fn Lap.length(self) -> Int { cycle_length(@next, @start) }

// The plan has each gap that begins in the first `steps` positions of this cycle.
spec fn Lap.is_planned_to(self, plan: Plan, steps: Int) -> Bool {
  opaque

  is_one_to_one(@next)
    and 0 <= @start < @next.size
    and cycle_of(@next, @start) == @start
    and plan.lists_its_gaps(@next, @spacing)
    and plan.marks.limit == @next.size
    and every position in 0..@next.size {
      cycle = cycle_of(@next, position)
      is_passed = cycle < @start or (cycle == @start and distance(@next, @start, position) < steps)
      plan.marks.holds(position) == (is_passed and is_marked(@next, @spacing, position))
    }
}

proof fn ends_another_gap(steps: Int, spacing: Spacing) {
  spec last = last_full_gap_end(steps, spacing)

  require steps >= 0

  claim 0 <= last <= steps
  claim (steps - last == spacing) == (steps > 0 and steps % spacing == 0)
  claim last_full_gap_end(steps + 1, spacing) == if steps - last == spacing { steps } else { last }
}

proof fn finds_next_mark(steps: Int, length: Int, spacing: Spacing) {
  spec gap = gap_after(steps, length, spacing)

  require 0 <= steps < length, is_marked_after(steps, length, spacing)

  claim gap <= spacing <= 2 * gap and steps + gap <= length
  claim steps + gap == length or is_marked_after(steps + gap, length, spacing)
  claim every between in steps + 1..steps + gap { not is_marked_after(between, length, spacing) }
}

proof fn marks_lowest(length: Int, spacing: Spacing) {
  claim is_marked_after(0, length, spacing) == (length >= spacing)
}

// A full gap that's followed by another, and then more of the cycle, keeps its end.
proof fn inner_gap_is_full(steps: Int, length: Int, spacing: Spacing) {
  spec last = last_full_gap_end(steps, spacing)

  require last > 0, last + spacing == steps, steps < length

  claim last >= spacing and is_marked_after(last - spacing, length, spacing)
  claim gap_after(last - spacing, length, spacing) == spacing
}

proof fn last_two_gaps(length: Int, spacing: Spacing) {
  spec (earlier, last) = (last_full_gap_end(length, spacing) - spacing, last_mark(length, spacing))

  require length >= spacing

  claim 0 <= last < length and is_marked_after(last, length, spacing)
  claim last + gap_after(last, length, spacing) == length
  claim if length > spacing {
    0 <= earlier < length
      and is_marked_after(earlier, length, spacing)
      and earlier + gap_after(earlier, length, spacing) == last
  } else {
    last == 0 and earlier == -spacing
  }
}

proof fn starts_lap(lap: Lap, plan: Plan) {
  require is_one_to_one(lap.next), 0 <= lap.start < lap.next.size
  require cycle_of(lap.next, lap.start) == lap.start, plan.lists_its_gaps(lap.next, lap.spacing)
  require has_marks_below(plan.marks, lap.next, lap.spacing, lap.start)
  claim lap.is_planned_to(plan, 0)
}

proof fn plans_gap(lap: Lap, plan: Plan, was: Plan, steps: Int) {
  spec (next, start) = (lap.next, lap.start)
  spec gap = gap_after(steps, lap.length(), lap.spacing)

  require 0 <= steps < lap.length(), is_marked_after(steps, lap.length(), lap.spacing)
  require lap.is_planned_to(was, steps)
  require plan.has_added(was, walk(next, start, steps), walk(next, start, steps + gap))

  claim lap.is_planned_to(plan, steps + gap)

  finds_next_mark(steps, lap.length(), lap.spacing)
  mapping.next_step(next, start, steps)
  mapping.walks_add(next, start, steps, gap)

  prove mark_after(next, lap.spacing, walk(next, start, steps)) == walk(next, start, steps + gap)
  prove plan.lists_its_gaps(next, lap.spacing)
}

proof fn ends_lap(lap: Lap, plan: Plan, steps: Int) {
  require lap.is_planned_to(plan, steps), steps == lap.length() or lap.length() < lap.spacing
  claim has_marks_below(plan.marks, lap.next, lap.spacing, lap.start + 1)
  claim plan.lists_its_gaps(lap.next, lap.spacing)

  mapping.lap_covers_cycle(lap.next, lap.start)
}

proof fn new_gap_is_good(layout: Shortcuts, next: Packed, position: Int) {
  require layout.fits(next), has_marks_below(layout.previous.keys, next, layout.spacing, next.size)
  require 0 <= position < next.size, layout.holds(position)
  claim layout.is_good_gap(next, position)
  claim layout.stop(next, position) == mark_after(next, layout.spacing, position)

  start = cycle_of(next, position)
  (steps, length) = (distance(next, start, position), cycle_length(next, start))
  (gap, reach) = (gap_after(steps, length, layout.spacing), layout.reach(next, position))
  mapping.cycles_start_lowest(next)
  mapping.reaches_whole_cycle(next, start, position)
  mapping.cycle_has_one_length(next, start, position)
  mapping.walk_comes_back(next, start)
  mapping.next_step(next, start, 0)
  finds_next_mark(steps, length, layout.spacing)
  reaches_stop(layout, next, position)
  prove layout.holds(walk(next, position, gap)) by {
    mapping.walks_add(next, start, steps, gap)
    if steps + gap < length { mapping.next_step(next, start, steps + gap) }
  }

  prove reach == gap by {
    mapping.walks_add(next, start, steps, reach)
    if reach < gap { mapping.next_step(next, start, steps + reach) }
  }
}

proof fn new_marks_are_well_placed(layout: Shortcuts, next: Packed) {
  require layout.fits(next), has_marks_below(layout.previous.keys, next, layout.spacing, next.size)
  claim layout.is_well_placed(next)
  claim every position in 0..next.size {
    if layout.holds(position) {
      layout.stop(next, position) == mark_after(next, layout.spacing, position)
    }
  } by {
    new_gap_is_good(layout, next, position)
  }

  prove every position in 0..next.size {
    if layout.holds(position) { layout.is_good_gap(next, position) }
  } by {
    new_gap_is_good(layout, next, position)
  }

  mapping.cycles_start_lowest(next)
  prove every position in 0..next.size { layout.is_served(next, position) } by {
    start = cycle_of(next, position)
    mapping.next_step(next, start, 0)
    mapping.cycle_has_one_length(next, start, position)
    marks_lowest(cycle_length(next, start), layout.spacing)
    finds_a_shortcut(layout, next, position, start)
  }
}
