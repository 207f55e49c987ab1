// Mending: after a swap, lays the gaps that it cut again, among the shortcuts that are there.

part of shortcuts

// Swaps two entries of the mapping, which splits a cycle or joins two. That cuts only the gaps
// that the entries are in, so only those are laid again, however long the cycles are.
pub fn Shortcuts.swap_entries(edit self, edit next: Packed, a: Size, b: Size) {
  proved require @is_legal(next) and a < next.size and b < next.size
  claim never panics
  claim @spacing == old @spacing and next.is_swap_of(old next, a, b)
  claim @is_legal(next)

  gap_starts = [@gap_start(next, a), @gap_start(next, b)]
  next.swap(a, b)
  proof swap_cuts_two_gaps(self, next, old next, a, b)

  // Laying the first gap may take in the second, and remove its shortcut.
  for gap_start in gap_starts {
    if gap_start is some(start) and @previous.has(start) { @lay(next, start) }
  }

  // Two short cycles may have become a long one. One that's cut from inside a gap is always short.
  if gap_starts is [none, none] { @lay(next, a) }
}

// The last shortcut at or before a position, or none if its cycle has none.
fn Shortcuts.gap_start(self, next: Packed, position: Size) -> Size? {
  proved require @is_legal(next) and position < next.size
  claim never panics
  claim terminates
  claim if result is some(start) {
    start == @owner(next, position) and start < next.size
  } else {
    @owner(next, position) == -1
  }

  proof is_in_a_gap(self, next, position)
  proof reaches_stop(self, next, position)
  var at = position
  spec var steps = 0
  loop {
    invariant 0 <= steps < @reach(next, position) and at == walk(next, position, steps)
    decreases @reach(next, position) - steps

    at = next.get(at)
    spec steps += 1
    prove at == walk(next, position, steps)
    if @previous.has(at) { return @previous.get(at) }
    if at == position { return none }
  }
}

// Lays shortcuts from `start` up to the next one that's far enough away to keep, or else all the
// way around.
fn Shortcuts.lay(edit self, next: Packed, start: Size) {
  proved require @can_lay_from(next, start)
  claim never panics
  claim terminates
  claim @spacing == old @spacing and @has_mended(old self, next, start)

  spec run = Run { found: self, next, start }
  spec var steps = 0

  // `earlier` and `last` are the latest two shortcuts, and `at` is `gap` steps past `last`.
  var at = start, earlier = start, last = start, gap = 0
  loop {
    invariant run.is_at(self, steps, last, gap) and at == run.at(steps)
    invariant 0 <= gap <= steps < run.lap() and gap < @spacing and last < next.size
    invariant last == start or (@ends_full_gap(next, last) and steps - gap >= @spacing)
    invariant earlier < next.size and (last == start or earlier == @previous.at(last))
    decreases run.lap() - steps

    spec was = self
    proof mapping.next_step(next, start, steps)
    at = next.get(at)
    gap += 1
    if at == start { break }
    if @previous.has(at) {
      if last != start or gap >= min_gap(@spacing) { break }
      @previous.remove(at)
    } else if gap == @spacing {
      @previous.put(at, last)
      proof opens_gap(run, self, was, steps, last, gap - 1)
      (earlier, last, gap) = (last, at, 0)
    }

    proof if gap > 0 { widens_gap(run, self, was, steps, last, gap - 1) }
    spec steps += 1
  }

  spec walked = self
  is_short_cycle = at == start and last == start and gap < @spacing
  if is_short_cycle {
    @previous.remove(start)
    proof clears_cycle(run, self, walked, steps, gap - 1)
  } else if moved_back(next, @spacing, earlier, gap) is some(middle) {
    @previous.remove(last)
    @previous.put(middle, earlier)
    spec moved = self
    proof shares_gap(run, moved, walked, steps, last, gap - 1, min_gap(@spacing))
    @previous.put(at, middle)
    proof closes_gap(run, self, moved, steps, middle, gap - 1 + @spacing - min_gap(@spacing))
  } else {
    @previous.put(at, last)
    proof closes_gap(run, self, walked, steps, last, gap - 1)
  }
}
