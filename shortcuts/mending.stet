// Mending: after a swap, lays the gaps that it cut again, among the shortcuts that are there.

part of shortcuts

// Swaps two entries of the mapping, which splits a cycle or joins two. That cuts only the gaps
// that the entries are in, so only those are laid again, however long the cycles are.
pub fn Shortcuts.swap_entries(edit self, edit next: Packed, a: Size, b: Size) {
  proved require @is_legal(next) and a < next.size and b < next.size
  claim never panics
  claim @spacing == old @spacing and next.is_swap_of(old next, a, b)
  claim @is_legal(next)

  gap_starts = [@gap_start(next, a), @gap_start(next, b)]
  next.swap(a, b)
  proof swap_cuts_two_gaps(self, next, old next, a, b)

  // Laying the first gap may take in the second, and remove its shortcut.
  var no_tour: Tour? = none
  for gap_start in gap_starts {
    if gap_start is some(start) and @previous.has(start) { @lay(next, start, edit no_tour) }
  }

  // Two short cycles may have become a long one. One that's cut from inside a gap is always short.
  if gap_starts is [none, none] { @lay(next, a, edit no_tour) }
}

// The last shortcut at or before a position, or none if its cycle has none.
fn Shortcuts.gap_start(self, next: Packed, position: Size) -> Size? {
  proved require @is_legal(next) and position < next.size
  claim never panics
  claim terminates
  claim if result is some(start) {
    start == @owner(next, position) and start < next.size
  } else {
    @owner(next, position) == -1
  }

  proof is_in_a_gap(self, next, position)
  proof reaches_stop(self, next, position)
  var at = position
  spec var steps = 0
  loop {
    invariant 0 <= steps < @reach(next, position) and at == walk(next, position, steps)
    decreases @reach(next, position) - steps

    at = next.get(at)
    spec steps += 1
    prove at == walk(next, position, steps)
    if @previous.has(at) { return @previous.get(at) }
    if at == position { return none }
  }
}

// Lays shortcuts from `start` up to the next one that's far enough away to keep, or else all the
// way around. If there's a tour, it passes each position that's walked to.
fn Shortcuts.lay(edit self, next: Packed, start: Size, edit tour: Tour?) {
  proved require @can_lay_from(next, start)
  proved require if tour is some(so_far) { so_far.is_for(next) }
  claim never panics
  claim terminates
  claim if tour is some(so_far) { so_far.is_for(next) }
  claim @spacing == old @spacing and @has_mended(old self, next, start)
  claim if old tour is some(before) and not (old self).holds(start) {
    tour is some(after) and after.has_added_cycle(before, next, start)
  }

  spec run = Run { found: self, next, start }
  spec var steps = 0
  proof mapping.lap_covers_cycle(next, start)
  var at = start, last = start, gap = 0
  loop {
    invariant run.is_at(self, steps, last, gap) and at == run.at(steps)
    invariant 0 <= gap <= steps < run.lap() and gap < @spacing and last < next.size
    invariant last == start or (@ends_full_gap(next, last) and steps - gap >= @spacing)
    invariant if old tour is some(before) {
      tour is some(now) and now.has_added_steps(before, next, start, steps)
    }

    decreases run.lap() - steps

    spec was = self
    proof mapping.next_step(next, start, steps)
    proof finds_none_ahead(run, self, steps, last, gap, steps + 1)
    if edit tour is some(so_far) { so_far.pass(next, at) }
    at = next.get(at)
    gap += 1
    if at == start { break }
    if @previous.has(at) {
      if last != start or gap >= @min_gap() { break }
      @previous.remove(at)
    } else if gap == @spacing {
      @previous.put(at, last)
      proof opens_gap(run, self, was, steps, last, gap - 1)
      (last, gap) = (at, 0)
    }

    proof if gap > 0 { widens_gap(run, self, was, steps, last, gap - 1) }
    spec steps += 1
  }

  spec walked = self
  is_short_cycle = at == start and last == start and gap < @spacing
  if is_short_cycle {
    @previous.remove(start)
    proof clears_cycle(run, self, walked, steps, gap - 1)
  } else if gap >= @min_gap() {
    @previous.put(at, last)
    proof closes_gap(run, self, walked, steps, last, gap - 1)
  } else {
    middle = @move_back(next, last)
    spec moved = self
    proof shares_gap(run, moved, walked, steps, last, gap - 1, @min_gap())
    @previous.put(at, middle)
    proof closes_gap(run, self, moved, steps, middle, gap - 1 + @spacing - @min_gap())
  }
}

// Moves a shortcut from the end of a full gap to its middle, and returns where that is.
fn Shortcuts.move_back(edit self, next: Packed, shortcut: Size) -> Size {
  proved require @fits(next) and shortcut < next.size and @ends_full_gap(next, shortcut)
  claim never panics
  claim result == walk(next, (old @previous).at(shortcut), @min_gap())
  claim @has_moved(old self, shortcut, result)

  earlier = @previous.get(shortcut)
  middle = follow(next, earlier, @min_gap())
  @previous.remove(shortcut)
  @previous.put(middle, earlier)
  middle
}
