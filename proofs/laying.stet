// Why `lay` mends the gap that it starts at, and breaks no other. Each thing that it can do at a
// position has a lemma, which takes the layout before and after.

part of shortcuts

// A call of `lay`, and the layout that it found.
spec data Run { found: Shortcuts, next: Packed, start: Int }

spec fn Run.at(self, steps: Int) -> Int { walk(@next, @start, steps) }

spec fn Run.lap(self) -> Int { cycle_length(@next, @start) }

spec fn Run.is_on_cycle(self, position: Int) -> Bool {
  cycle_of(@next, position) == cycle_of(@next, @start)
}

// Only `open` may be broken, besides the other shortcuts that were broken already.
spec fn Run.breaks_only(self, layout: Shortcuts, open: Int) -> Bool {
  every position in 0..@next.size {
    if layout.is_broken(@next, position) {
      position == open or (position != @start and @found.is_broken(@next, position))
    }
  }
}

// It has dealt with `steps` positions, and the last `gap` of those are in an open gap after `last`.
spec fn Run.is_at(self, layout: Shortcuts, steps: Int, last: Int, gap: Int) -> Bool {
  opaque

  @found.can_lay_from(@next, @start)
    and layout.fits(@next)
    and layout.spacing == @found.spacing
    and 0 <= gap <= steps < @lap()
    and last == @at(steps - gap)
    and (last == @start) == (gap == steps)
    and gap < layout.reach(@next, last)
    and layout.holds(@start) == @found.holds(@start)
    and (last == @start or (layout.holds(last) and layout.starts_gap(@next, @start)))
    and @breaks_only(layout, last)
    and every position in 0..@next.size {
      layout.holds(position) == @found.holds(position)
        or (@is_on_cycle(position) and distance(@next, @start, position) <= steps)
    }
}

spec fn Shortcuts.ends_full_gap(self, next: Packed, shortcut: Int) -> Bool {
  earlier = @previous.at(shortcut)
  0 <= earlier < next.size
    and earlier != shortcut
    and @reach(next, earlier) == @spacing
    and walk(next, earlier, @spacing) == shortcut
}

spec fn Shortcuts.is_same_except(self, was: Shortcuts, position: Int) -> Bool {
  @spacing == was.spacing and @previous.is_same_except(was.previous, position)
}

spec fn Shortcuts.has_moved(self, was: Shortcuts, from: Int, to: Int) -> Bool {
  @spacing == was.spacing
    and @previous.keys.limit == was.previous.keys.limit
    and @previous.at(to) == was.previous.at(from)
    and (from == to or not @holds(from))
    and every other in 0..@previous.keys.limit {
      other == from
        or other == to
        or (@holds(other) == was.holds(other) and @previous.at(other) == was.previous.at(other))
    }
}

// A cycle that had no shortcuts has none where the run has yet to go.
proof fn finds_none_ahead(
  run: Run,
  layout: Shortcuts,
  steps: Int,
  last: Int,
  gap: Int,
  ahead: Int,
) {
  require run.is_at(layout, steps, last, gap), steps < ahead <= run.lap()
  claim run.found.holds(run.start) or not layout.holds(run.at(ahead))

  mapping.walk_comes_back(run.next, run.start)
  if ahead < run.lap() { mapping.next_step(run.next, run.start, ahead) }
}

// The next position is in no gap but the open one, so an edit there leaves the others alone.
proof fn edit_keeps_gap(
  run: Run,
  layout: Shortcuts,
  was: Shortcuts,
  steps: Int,
  last: Int,
  gap: Int,
  other: Int,
) {
  require run.is_at(was, steps, last, gap), layout.is_same_except(was, run.at(steps + 1))
  require 0 <= other < run.next.size
  claim if other != last
      and was.starts_gap(run.next, other)
      and (was.holds(other) or other == run.start) {
    layout.starts_gap(run.next, other)
  } by {
    next = run.next
    unfold run.is_at(was, steps, last, gap)
    mapping.walks_add(next, run.start, steps - gap, gap + 1)
    if last == run.start {
      finds_none_ahead(run, was, steps, last, gap, was.reach(next, last))
    }

    prove every i in 1..was.reach(next, other) + 1 {
      walk(next, other, i) != run.at(steps + 1)
    } by {
      if other == run.start {
        mapping.walks_meet(next, other, steps + 1, other, i)
      } else {
        gaps_are_apart(was, next, other, i, last, gap + 1)
      }
    }
  }
}

// What's true after any edit of the next position, or none.
proof fn edits_next(run: Run, layout: Shortcuts, was: Shortcuts, steps: Int, last: Int, gap: Int) {
  spec at = run.at(steps + 1)
  spec next = run.next

  require run.is_at(was, steps, last, gap), layout.is_same_except(was, at)

  claim walk(next, last, gap + 1) == at and run.is_on_cycle(at)
  claim (at == run.start) == (steps + 1 == run.lap())
  claim at == run.start or (at != last and distance(next, run.start, at) == steps + 1)
  claim if layout.holds(at) { layout.reach(next, last) == gap + 1 }
  claim if not layout.holds(at) and at != last { layout.reach(next, last) > gap + 1 }
  claim last == run.start or layout.starts_gap(next, run.start)
  claim every other in 0..next.size {
    if other != last and was.holds(other) and was.starts_gap(next, other) {
      layout.starts_gap(next, other)
    }
  } by {
    edit_keeps_gap(run, layout, was, steps, last, gap, other)
  }

  unfold run.is_at(was, steps, last, gap)
  mapping.walks_add(next, run.start, steps - gap, gap + 1)
  mapping.next_step(next, run.start, steps)
  mapping.distance_of_walk(next, run.start, steps - gap)
  reaches_stop(was, next, last)
  reaches_stop(layout, next, last)
  if layout.reach(next, last) <= gap { prove walk(next, last, layout.reach(next, last)) == at }

  edit_keeps_gap(run, layout, was, steps, last, gap, run.start)
}

// It leaves no shortcut at the next position, so the open gap grows.
proof fn widens_gap(run: Run, layout: Shortcuts, was: Shortcuts, steps: Int, last: Int, gap: Int) {
  spec at = run.at(steps + 1)

  require run.is_at(was, steps, last, gap), layout.is_same_except(was, at)
  require at != run.start, not layout.holds(at)

  claim run.is_at(layout, steps + 1, last, gap + 1)

  edits_next(run, layout, was, steps, last, gap)
}

// It ends a full gap with a new shortcut, which opens another.
proof fn opens_gap(run: Run, layout: Shortcuts, was: Shortcuts, steps: Int, last: Int, gap: Int) {
  spec at = run.at(steps + 1)

  require run.is_at(was, steps, last, gap), layout.is_same_except(was, at)
  require at != run.start, layout.previous.at(at) == last, gap + 1 == layout.spacing

  claim run.is_at(layout, steps + 1, at, 0) and layout.ends_full_gap(run.next, at)

  edits_next(run, layout, was, steps, last, gap)
  reaches_stop(layout, run.next, at)
}

// It ends the last gap, at the start or at a shortcut that was there already.
proof fn closes_gap(run: Run, layout: Shortcuts, was: Shortcuts, steps: Int, last: Int, gap: Int) {
  spec at = run.at(steps + 1)

  require run.is_at(was, steps, last, gap), layout.is_same_except(was, at)
  require at == run.start or was.holds(at), layout.previous.at(at) == last
  require gap + 1 <= layout.spacing <= 2 * (gap + 1)
  require at != run.start or last != run.start or gap + 1 == layout.spacing

  claim layout.has_mended(run.found, run.next, run.start)

  edits_next(run, layout, was, steps, last, gap)
  finishes(run, layout)
}

// It has been all the way around a short cycle, and leaves no shortcut at the start.
proof fn clears_cycle(run: Run, layout: Shortcuts, was: Shortcuts, steps: Int, gap: Int) {
  require run.is_at(was, steps, run.start, gap), layout.is_same_except(was, run.start)
  require run.at(steps + 1) == run.start, gap + 1 < layout.spacing, not layout.holds(run.start)
  claim layout.has_mended(run.found, run.next, run.start)

  edits_next(run, layout, was, steps, run.start, gap)
  finishes(run, layout)
}

proof fn finishes(run: Run, layout: Shortcuts) {
  spec next = run.next

  require run.found.can_lay_from(next, run.start),
    layout.fits(next),
    layout.spacing == run.found.spacing
  require run.breaks_only(layout, -1), layout.is_served(next, run.start)
  require every position in 0..next.size {
    layout.holds(position) == run.found.holds(position) or run.is_on_cycle(position)
  }

  claim layout.has_mended(run.found, next, run.start)

  prove every position in 0..next.size {
    if run.found.is_served(next, position) or run.is_on_cycle(position) {
      layout.is_served(next, position)
    }
  } by {
    serves_whole_cycle(layout, next, position, run.start)
    reaches_stop(run.found, next, position)
  }
}

// It moves the last shortcut back, so the open gap takes the second half of the one before it.
proof fn shares_gap(
  run: Run,
  layout: Shortcuts,
  was: Shortcuts,
  steps: Int,
  last: Int,
  gap: Int,
  half: Int,
) {
  spec next = run.next
  spec earlier = was.previous.at(last)
  spec middle = walk(next, earlier, half)
  spec rest = was.spacing - half

  require run.is_at(was, steps, last, gap), last != run.start, was.ends_full_gap(next, last)
  require half < was.spacing <= 2 * half, layout.has_moved(was, last, middle)
  require steps - gap >= was.spacing

  claim run.is_at(layout, steps, middle, gap + rest) and middle != run.start

  unfold run.is_at(was, steps, last, gap)
  behind = steps - gap - was.spacing
  mapping.walks_meet(next, run.start, steps - gap, earlier, was.spacing)
  mapping.walks_add(next, run.start, behind, half)
  mapping.next_step(next, run.start, behind + half)
  mapping.next_step(next, run.start, steps - gap)
  mapping.distance_of_walk(next, run.start, 0)
  mapping.cycle_has_one_length(next, run.start, middle)
  lengthens_gap(layout, was, next, last, half, gap)
  prove every position in 0..next.size {
    if position != last and was.starts_gap(next, position) { layout.starts_gap(next, position) }
  } by {
    move_keeps_gap(layout, was, next, last, half, position)
  }
}

// The shortcut at `last` ended a full gap, and has moved to `half` steps after that gap's start.
spec fn is_moved_back(
  layout: Shortcuts,
  was: Shortcuts,
  next: Packed,
  last: Int,
  half: Int,
) -> Bool {
  was.fits(next)
    and 0 <= last < next.size
    and was.ends_full_gap(next, last)
    and half < was.spacing <= 2 * half
    and layout.has_moved(was, last, walk(next, was.previous.at(last), half))
}

proof fn halves_gap(layout: Shortcuts, was: Shortcuts, next: Packed, last: Int, half: Int) {
  require is_moved_back(layout, was, next, last, half)
  claim layout.starts_gap(next, was.previous.at(last)) and not layout.holds(last)

  earlier = was.previous.at(last)
  reaches_stop(was, next, earlier)
  reaches_stop(layout, next, earlier)
  if layout.stop(next, earlier) == walk(next, earlier, half) {
    mapping.walks_meet(next, earlier, half, earlier, layout.reach(next, earlier))
  }
}

proof fn move_keeps_gap(
  layout: Shortcuts,
  was: Shortcuts,
  next: Packed,
  last: Int,
  half: Int,
  other: Int,
) {
  require is_moved_back(layout, was, next, last, half), 0 <= other < next.size
  claim if was.starts_gap(next, other) { layout.starts_gap(next, other) } by {
    earlier = was.previous.at(last)
    halves_gap(layout, was, next, last, half)
    if other != earlier {
      prove every i in 1..was.reach(next, other) + 1 {
        walk(next, other, i) != last and walk(next, other, i) != walk(next, earlier, half)
      } by {
        gaps_are_apart(was, next, other, i, earlier, half)
      }
    }
  }
}

proof fn lengthens_gap(
  layout: Shortcuts,
  was: Shortcuts,
  next: Packed,
  last: Int,
  half: Int,
  gap: Int,
) {
  spec earlier = was.previous.at(last)
  spec middle = walk(next, earlier, half)
  spec rest = was.spacing - half

  require is_moved_back(layout, was, next, last, half), 0 <= gap < was.reach(next, last)
  require gap + rest < cycle_length(next, middle)

  claim gap + rest < layout.reach(next, middle)

  reach = layout.reach(next, middle)
  reaches_stop(layout, next, middle)
  if reach > rest { mapping.walks_add(next, earlier, was.spacing, reach - rest) }
}
