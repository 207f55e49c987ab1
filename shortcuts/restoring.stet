// Restoring: checks and rebuilds saved shortcuts from their positions, which may be forged. Linking
// them walks every gap, and then this walks the cycles that those missed. `served` has the
// positions that have been walked so far.

part of shortcuts

// Puts a shortcut at each mark, or returns none if that would break the rule. It takes at most one
// step from each position, whatever the spacing.
pub fn Shortcuts.restore(next: Packed, spacing: Spacing, take marks: RankedSet) -> Shortcuts? {
  proved require is_one_to_one(next) and marks.limit == next.size
  claim never panics
  claim terminates
  claim if result is some(restored) {
    restored.is_legal(next) and restored.matches(spacing, old marks)
  }

  claim every saved: Shortcuts {
    if saved.is_legal(next) and saved.matches(spacing, old marks) { result is not none }
  }

  // The walks would refuse these too, but only once they had taken up to a second table.
  proof legal_marks_are_few(next, spacing, marks)
  if marks.count_in(0, marks.limit) > 2 * next.size / spacing { return none }

  var shortcuts = Shortcuts { spacing, previous: SparseMap.zeros(marks) }
  var served = set_with_room(next.size)
  spec unlinked = shortcuts
  proof matches_only_if_well_placed(unlinked, next, old marks)
  has_good_gaps = shortcuts.link_all(next, position => {
    invariant unlinked.serves_each(next, served)

    served.add(position)
  })

  if not has_good_gaps { return none }
  proof gaps_are_alike(shortcuts, next, unlinked, next)
  if not shortcuts.serves_all(next, edit served) { return none }
  proof linked_is_legal(shortcuts, unlinked, next)
  shortcuts
}

// Whether every cycle has a shortcut, or is too short to need one.
fn Shortcuts.serves_all(self, next: Packed, edit served: BitSet) -> Bool {
  proved require @fits(next) and @serves_each(next, served)
  claim never panics
  claim terminates
  claim result == every position in 0..next.size { @is_served(next, position) }

  // Then every cycle is short, so none has to be walked.
  if @spacing > next.size { return true }

  for start in 0..next.size {
    if not served.has(start) and not @serves(next, start, edit served) { return false }
  }

  true
}

// The same, for one position's cycle.
fn Shortcuts.serves(self, next: Packed, start: Size, edit served: BitSet) -> Bool {
  proved require @fits(next) and @serves_each(next, served) and start < next.size
  claim never panics
  claim terminates
  claim result == @is_served(next, start)
  claim if result { @serves_each(next, served) }

  proof reaches_stop(self, next, start)
  var at = start, steps: Size = 0
  loop {
    invariant steps < @reach(next, start) and at == walk(next, start, steps)
    invariant if @is_served(next, start) { @serves_each(next, served) }
    decreases @reach(next, start) - steps

    proof mapping.next_step(next, start, steps)
    proof serves_whole_cycle(self, next, start, at)
    served.add(at)
    at = next.get(at)
    steps += 1
    if @previous.has(at) { return true }
    if at == start { return steps < @spacing }
  }
}
