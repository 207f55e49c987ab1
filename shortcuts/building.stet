// Lays a new mapping's shortcuts in two walks: one marks their positions, and one links them. That
// lets each block of shortcuts be made at its full size. Blocks that grow side by side leave the
// allocator partly used pages of every size, which can cost ten bits an item.

part of shortcuts

pub fn Shortcuts.new(next: Packed, spacing: Spacing) -> Shortcuts {
  proved require is_one_to_one(next)
  claim never panics
  claim terminates
  claim result.spacing == spacing and result.is_legal(next)

  // With so few gaps, a second walk couldn't take many side by side, and growing wastes little.
  if next.size / spacing < legs_per_batch { return Shortcuts.lay_each_cycle(next, spacing) }
  Shortcuts.mark_and_link(next, spacing)
}

// Adds each shortcut as one walk comes to it.
fn Shortcuts.lay_each_cycle(next: Packed, spacing: Spacing) -> Shortcuts {
  proved require is_one_to_one(next)
  claim never panics
  claim terminates
  claim result.spacing == spacing and result.is_legal(next)

  var shortcuts = Shortcuts { spacing, previous: SparseMap.new(next.size) }
  var tour: Tour? = Tour.new(next)
  proof mapping.cycles_start_lowest(next)
  for start in 0..next.size {
    invariant shortcuts.spacing == spacing and shortcuts.is_laid_below(next, start)
    invariant tour is some(so_far) and so_far.is_for(next) and so_far.has_cycles_below(next, start)

    if tour is some(so_far) and not so_far.has_passed(start) {
      shortcuts.lay(next, start, edit tour)
    }
  }

  shortcuts
}

// It gives the same shortcuts as lay_each_cycle.
fn Shortcuts.mark_and_link(next: Packed, spacing: Spacing) -> Shortcuts {
  proved require is_one_to_one(next)
  claim never panics
  claim terminates
  claim result.spacing == spacing and result.is_legal(next)

  var shortcuts = Shortcuts { spacing, previous: SparseMap.zeros(mark_each_cycle(next, spacing)) }
  spec unlinked = shortcuts
  proof new_marks_are_well_placed(unlinked, next)
  if not shortcuts.link_all(next, _ => {}) { panic("each marked gap has a legal length") }
  proof linked_is_legal(shortcuts, unlinked, next)
  shortcuts
}

fn mark_each_cycle(next: Packed, spacing: Spacing) -> RankedSet {
  proved require is_one_to_one(next)
  claim never panics
  claim terminates
  claim has_marks_below(result, next, spacing, next.size)

  var marks = RankedSet.new(next.size), tour = Tour.new(next)
  proof mapping.cycles_start_lowest(next)
  for start in 0..next.size {
    invariant tour.is_for(next) and tour.has_cycles_below(next, start)

    // Just the cycles that the tour has been around are marked.
    invariant has_marks_below(marks, next, spacing, start)

    if not tour.has_passed(start) { mark_cycle(edit marks, next, spacing, start, edit tour) }
  }

  marks
}

fn mark_cycle(edit marks: RankedSet, next: Packed, spacing: Spacing, start: Size, edit tour: Tour) {
  proved require is_one_to_one(next) and tour.is_for(next) and start < next.size
  proved require cycle_of(next, start) == start and has_marks_below(marks, next, spacing, start)
  claim never panics
  claim terminates
  claim tour.is_for(next) and tour.has_added_cycle(old tour, next, start)
  claim has_marks_below(marks, next, spacing, start + 1)

  // These are the last two marks, and how far around the cycle the last one is.
  var earlier = start, last = start, last_steps = 0
  length = tour.go_around(next, start, (steps, position) => {
    invariant last_steps == last_full_gap_end(steps, spacing)
    invariant last == walk(next, start, last_steps)
    invariant earlier == walk(next, start, last_steps - spacing)
    invariant has_marked_steps(marks, old marks, next, spacing, start, steps)

    proof mapping.next_step(next, start, steps)
    proof ends_another_gap(steps, spacing)
    if steps - last_steps == spacing {
      marks.toggle(position)
      (earlier, last, last_steps) = (last, position, steps)
    }
  })

  proof places_on_cycle(next, start)
  if length < spacing { return }
  marks.toggle(start)

  // A last gap that's too short takes the second half of the one before it.
  half = spacing.ceil_div(2)
  if length - last_steps < half {
    proof middle_is_no_gap_end(length, spacing)
    proof mapping.walks_add(next, start, last_steps - spacing, half)
    marks.toggle(last)
    marks.toggle(follow(next, earlier, half))
  }
}
