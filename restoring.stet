// Rebuilds saved shortcuts from their positions, which may be forged.

part of shortcuts

// Each step of a walk waits for memory, so this many gaps are walked side by side.
const legs_per_batch = 128

// A walk from one shortcut to the next.
data Leg { start: Size, at: Size, has_arrived: Bool = false }

// Puts a shortcut at each mark, or returns none if that would break the rule. It takes at most one
// step from each position, whatever the spacing.
pub fn Shortcuts.restore(next: Packed, spacing: Spacing, marks: RankedSet) -> Shortcuts? {
  proved require is_one_to_one(next) and marks.limit == next.size

  // Each leads to itself, until the gap before it has been walked.
  var previous = SparseMap.new(next.size)
  for position in 0..next.size {
    if marks.has(position) { previous.put(position, position) }
  }

  var shortcuts = Shortcuts { spacing, previous }, served = set_with_room(next.size)
  if not shortcuts.link_all(next, edit served) { return none }
  if spacing > next.size { return shortcuts }  // Every cycle is short, so none has to be walked.
  for start in 0..next.size {
    if not served.has(start) and not shortcuts.serves(next, start, edit served) { return none }
  }

  shortcuts
}

// An empty set that won't need to double its room.
fn set_with_room(limit: Size) -> BitSet {
  var set = BitSet.new()
  set.add(limit)
  set.remove(limit)
  set
}

// Leads each shortcut to the one before it, or returns false if a gap has the wrong length.
fn Shortcuts.link_all(edit self, next: Packed, edit served: BitSet) -> Bool {
  var legs = List<Leg>()
  for start in 0..next.size {
    if @previous.has(start) { legs.push(Leg { start, at: start }) }
    if legs.size == legs_per_batch or start == next.size - 1 {
      if not @walk_gaps(next, edit legs, edit served) { return false }
      for leg in legs { @previous.put(leg.at, leg.start) }
      legs.clear()
    }
  }

  true
}

// Takes a step of each leg in turn, until all have arrived or a gap has the wrong length.
fn Shortcuts.walk_gaps(self, next: Packed, edit legs: [Leg], edit served: BitSet) -> Bool {
  for gap in 1..=@spacing {
    for edit leg in legs {
      if leg.has_arrived { continue }
      served.add(leg.at)
      leg.at = next.get(leg.at)
      next.prefetch(leg.at)
      leg.has_arrived = @previous.has(leg.at)
      if leg.has_arrived and not @is_long_enough(gap, leg.start, leg.at) { return false }
    }

    if legs.all(leg => leg.has_arrived) { return true }
  }

  false
}

fn Shortcuts.is_long_enough(self, gap: Int, start: Int, end: Int) -> Bool {
  gap >= if end == start { @spacing } else { @min_gap() }
}

// Whether a position's cycle has a shortcut, or is too short to need one.
fn Shortcuts.serves(self, next: Packed, start: Size, edit served: BitSet) -> Bool {
  var at = start, steps: Size = 0
  loop {
    served.add(at)
    at = next.get(at)
    steps += 1
    if @previous.has(at) { return true }
    if at == start { return steps < @spacing }
  }
}
