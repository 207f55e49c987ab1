// Building: lays the shortcuts of a new mapping.
//
// One walk around the cycles marks where they go, so that each block of shortcuts can then be made
// at its full size. Blocks that grow side by side leave the allocator partly used pages of every
// size, which can cost ten bits an item.

part of shortcuts

// The shortcut at `end` leads back to the one at `start`.
data Gap { start: Size, end: Size }

// Where the shortcuts go. If there are only a few, it also lists their gaps.
data Plan { marks: RankedSet, gaps: List<Gap>? }

pub fn Shortcuts.new(next: Packed, spacing: Spacing) -> Shortcuts {
  proved require is_one_to_one(next)
  claim never panics
  claim terminates
  claim result.spacing == spacing and result.is_legal(next)

  Shortcuts.build(next, spacing, lists_gaps: next.size / spacing < legs_per_batch)
}

// There are two ways to link the marks, and they give the same shortcuts. A list of the gaps takes
// 128 bits for each, so ordinarily link_all walks them again, many side by side. But that's slow if
// they don't fill a batch: a hundred million shuffled items at spacing 20,000,000 took 16.4 s to
// build with the second walk, and 12.3 s with the list.
fn Shortcuts.build(next: Packed, spacing: Spacing, lists_gaps: Bool) -> Shortcuts {
  proved require is_one_to_one(next)
  claim never panics
  claim terminates
  claim result.spacing == spacing and result.is_legal(next)

  Plan { marks, gaps } = plan_each_cycle(next, spacing, lists_gaps)
  var shortcuts = Shortcuts { spacing, previous: SparseMap.zeros(marks) }
  spec unlinked = shortcuts
  proof new_marks_are_well_placed(unlinked, next)
  if gaps is some(listed) {
    shortcuts.link_listed(next, listed)
  } else if not shortcuts.link_all(next, _ => {}) {
    panic("each marked gap has a legal length")
  }

  proof linked_is_legal(shortcuts, unlinked, next)
  shortcuts
}

fn plan_each_cycle(next: Packed, spacing: Spacing, lists_gaps: Bool) -> Plan {
  proved require is_one_to_one(next)
  claim never panics
  claim terminates
  claim has_marks_below(result.marks, next, spacing, next.size)
  claim result.lists_its_gaps(next, spacing)

  var plan = Plan { marks: RankedSet.new(next.size), gaps: if lists_gaps { [] } else { none } }
  var tour = Tour.new(next)
  proof mapping.cycles_start_lowest(next)
  for start in 0..next.size {
    invariant tour.is_for(next) and tour.has_cycles_below(next, start)

    // Just the cycles that the tour has been around are marked.
    invariant has_marks_below(plan.marks, next, spacing, start)

    if not tour.has_passed(start) { plan.add_cycle(next, spacing, start, edit tour) }
  }

  plan
}

fn Plan.add_cycle(edit self, next: Packed, spacing: Spacing, start: Size, edit tour: Tour) {
  proved require is_one_to_one(next) and tour.is_for(next) and start < next.size
  proved require cycle_of(next, start) == start and has_marks_below(@marks, next, spacing, start)
  proved require @lists_its_gaps(next, spacing)
  claim never panics
  claim terminates
  claim tour.is_for(next) and tour.has_added_cycle(old tour, next, start)
  claim has_marks_below(@marks, next, spacing, start + 1) and @lists_its_gaps(next, spacing)

  spec lap = Lap { next, spacing, start }
  proof starts_lap(lap, self)

  // The latest full gap is from `earlier` to `last`, which is `last_steps` around the cycle. It's
  // held back until the next is found, since a short last gap would move its end.
  var earlier = start, last = start, last_steps = 0
  length = tour.go_around(next, start, (steps, position) => {
    invariant last_steps == last_full_gap_end(steps, spacing)
    invariant last == walk(next, start, last_steps)
    invariant earlier == walk(next, start, last_steps - spacing)
    invariant @marks.limit == next.size and lap.is_planned_to(self, max(last_steps - spacing, 0))

    proof mapping.next_step(next, start, steps)
    proof ends_another_gap(steps, spacing)
    if steps - last_steps == spacing {
      if last_steps > 0 {
        spec was = self
        @add_gap(earlier, last)
        proof inner_gap_is_full(steps, lap.length(), spacing)
        proof plans_gap(lap, self, was, last_steps - spacing)
      }

      (earlier, last, last_steps) = (last, position, steps)
    }
  })

  proof if length < spacing { ends_lap(lap, self, 0) }
  if length < spacing { return }
  proof last_two_gaps(length, spacing)
  if last_steps > 0 {
    spec was = self
    last = moved_back(next, spacing, earlier, length - last_steps) else last
    @add_gap(earlier, last)
    proof mapping.walks_add(next, start, last_steps - spacing, min_gap(spacing))
    proof plans_gap(lap, self, was, last_steps - spacing)
  }

  spec open = self
  @add_gap(last, start)
  proof mapping.walk_comes_back(next, start)
  proof plans_gap(lap, self, open, last_mark(length, spacing))
  proof ends_lap(lap, self, length)
}

inline fn Plan.add_gap(edit self, start: Size, end: Size) {
  claim @has_added(old self, start, end)

  @marks.toggle(start)
  if edit @gaps is some(listed) { listed.push(Gap { start, end }) }
}

fn Shortcuts.link_listed(edit self, next: Packed, gaps: [Gap]) {
  proved require @fits(next) and every gap in gaps {
    gap.start < next.size and @holds(gap.start) and gap.end == @stop(next, gap.start)
  }

  claim never panics
  claim @is_placed_like(old self)
  claim every gap in gaps { @previous.at(gap.end) == gap.start }

  for gap in gaps {
    proof reaches_stop(old self, next, gap.start)
    proof stops_are_apart(old self, next, gap.start)
    @previous.put(gap.end, gap.start)
  }
}
