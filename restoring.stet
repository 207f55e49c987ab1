// Rebuilds saved shortcuts from their positions, which may be forged. It walks every gap, and then
// the cycles that those missed. `served` has the positions that have been walked so far.

part of shortcuts

// Each step of a walk waits for memory, so this many gaps are walked side by side.
const legs_per_batch = 128

// A walk from one shortcut to the next.
data Leg { at: Size, has_arrived: Bool = false }

// Puts a shortcut at each mark, or returns none if that would break the rule. It takes at most one
// step from each position, whatever the spacing.
pub fn Shortcuts.restore(next: Packed, spacing: Spacing, take marks: RankedSet) -> Shortcuts? {
  proved require is_one_to_one(next) and marks.limit == next.size
  claim never panics
  claim terminates
  claim if result is some(restored) {
    restored.is_legal(next) and restored.matches(spacing, old marks)
  }

  claim every saved: Shortcuts {
    if saved.is_legal(next) and saved.matches(spacing, old marks) { result is not none }
  }

  // The walks would refuse these too, but only once they had taken up to a second table.
  proof legal_marks_are_few(next, spacing, marks)
  if marks.count_in(0, marks.limit) > 2 * next.size / spacing { return none }

  var shortcuts = Shortcuts { spacing, previous: SparseMap.zeros(marks) }
  var served = set_with_room(next.size)
  spec unlinked = shortcuts
  proof matches_only_if_well_placed(unlinked, next, old marks)
  if not shortcuts.link_all(next, edit served) { return none }
  proof gaps_are_alike(shortcuts, next, unlinked, next)
  if not shortcuts.serves_all(next, edit served) { return none }
  proof linked_is_legal(shortcuts, unlinked, next)
  shortcuts
}

// Leads each shortcut to the one before it, or returns false if a gap has the wrong length.
fn Shortcuts.link_all(edit self, next: Packed, edit served: BitSet) -> Bool {
  proved require @fits(next) and @serves_each(next, served)
  claim never panics
  claim terminates
  claim @is_placed_like(old self) and (old self).serves_each(next, served)
  claim if (old self).has_good_gaps(next) { result }
  claim if result {
    every position in 0..next.size {
      if (old self).holds(position) { @has_linked(old self, next, position) }
    }
  }

  var starts = List<Size>()
  for start in 0..next.size {
    invariant @is_placed_like(old self) and (old self).serves_each(next, served)
    invariant starts.size < legs_per_batch and (start < next.size or starts.size == 0)
    invariant every position in 0..start {
      if (old self).holds(position) {
        starts.has(position) or @has_linked(old self, next, position)
      }
    }

    if @previous.has(start) { starts.push(start) }
    if starts.size == legs_per_batch or start == next.size - 1 {
      spec before = self
      proof gaps_are_alike(before, next, old self, next)
      if not @link_batch(next, starts, edit served) { return false }
      starts.clear()
    }
  }

  true
}

// The same, for just the gaps that begin at `starts`.
fn Shortcuts.link_batch(edit self, next: Packed, starts: [Size], edit served: BitSet) -> Bool {
  proved require @fits(next) and @serves_each(next, served)
  proved require every start in starts { start < next.size and @holds(start) }
  claim never panics
  claim terminates
  claim @is_placed_like(old self) and (old self).serves_each(next, served)
  claim if (old self).has_good_gaps(next) { result }
  claim if result {
    every position in 0..next.size {
      if starts.has(position) or (old self).has_linked(old self, next, position) {
        @has_linked(old self, next, position)
      }
    }
  }

  legs = @walk_gaps(next, starts, edit served) else return false
  for i, start in starts {
    invariant every j in 0..i { @has_linked(old self, next, starts[j]) }
    invariant every position in 0..next.size {
      if (old self).has_linked(old self, next, position) { @has_linked(old self, next, position) }
    }

    proof reaches_stop(old self, next, start)
    proof stops_are_apart(old self, next, start)
    @previous.put(legs[i].at, start)
  }

  true
}

// Takes a step of each leg in turn until all have arrived, or returns none at a gap of the wrong
// length.
fn Shortcuts.walk_gaps(self, next: Packed, starts: [Size], edit served: BitSet) -> List<Leg>? {
  proved require @fits(next) and @serves_each(next, served)
  proved require every start in starts { start < next.size and @holds(start) }
  claim never panics
  claim terminates
  claim @serves_each(next, served)
  claim if @has_good_gaps(next) { result is not none }
  claim if result is some(legs) {
    legs.size == starts.size and every i, start in starts {
      legs[i].at == @stop(next, start) and @is_good_gap(next, start)
    }
  }

  var legs = starts.map(start => Leg { at: start })

  for steps in 0..@spacing {
    invariant every i, start in starts { @has_walked(next, start, legs[i], steps) }
    invariant steps == 0 or not legs.all(leg => leg.has_arrived)

    for i, start in starts {
      invariant legs.size == starts.size and @serves_each(next, served)
      invariant every j in 0..i { @has_walked(next, starts[j], legs[j], steps + 1) }

      proof takes_step(self, next, start, legs[i], steps)
      if legs[i].has_arrived { continue }
      served.add(legs[i].at)
      at = next.get(legs[i].at)
      next.prefetch(at)
      legs[i] = Leg { at, has_arrived: @previous.has(at) }
      if legs[i].has_arrived and steps + 1 < @shortest_gap(start, at) { return none }
    }

    if legs.all(leg => leg.has_arrived) { return legs }
  }

  none
}

fn Shortcuts.shortest_gap(self, start: Size, end: Size) -> Int {
  if end == start { @spacing } else { @min_gap() }
}

// Whether every cycle has a shortcut, or is too short to need one.
fn Shortcuts.serves_all(self, next: Packed, edit served: BitSet) -> Bool {
  proved require @fits(next) and @serves_each(next, served)
  claim never panics
  claim terminates
  claim result == every position in 0..next.size { @is_served(next, position) }

  // Then every cycle is short, so none has to be walked.
  if @spacing > next.size { return true }

  for start in 0..next.size {
    if not served.has(start) and not @serves(next, start, edit served) { return false }
  }

  true
}

// The same, for one position's cycle.
fn Shortcuts.serves(self, next: Packed, start: Size, edit served: BitSet) -> Bool {
  proved require @fits(next) and @serves_each(next, served) and start < next.size
  claim never panics
  claim terminates
  claim result == @is_served(next, start)
  claim if result { @serves_each(next, served) }

  proof reaches_stop(self, next, start)
  var at = start, steps: Size = 0
  loop {
    invariant steps < @reach(next, start) and at == walk(next, start, steps)
    invariant if @is_served(next, start) { @serves_each(next, served) }
    decreases @reach(next, start) - steps

    proof mapping.next_step(next, start, steps)
    proof serves_whole_cycle(self, next, start, at)
    served.add(at)
    at = next.get(at)
    steps += 1
    if @previous.has(at) { return true }
    if at == start { return steps < @spacing }
  }
}
