// Linking: given where the shortcuts are, walks every gap to find where each one leads. Building
// and restoring share it.

part of shortcuts

// A walk from one shortcut to the next.
data Leg { at: Size, has_arrived: Bool = false }

// Leads each shortcut to the one before it, or returns false if a gap has the wrong length. It
// calls `visit` with each position that it steps from.
fn Shortcuts.link_all(edit self, next: Packed, visit: fn(Size)) -> Bool {
  proved require @fits(next)
  claim never panics
  claim terminates
  claim @is_placed_like(old self)
  claim if (old self).has_good_gaps(next) { result }
  claim if result {
    every position in 0..next.size {
      if (old self).holds(position) { @has_linked(old self, next, position) }
    }
  }

  var starts = List<Size>()
  for start in 0..next.size {
    invariant @is_placed_like(old self)
    invariant starts.size < legs_per_batch and (start < next.size or starts.size == 0)
    invariant every position in 0..start {
      if (old self).holds(position) {
        starts.has(position) or @has_linked(old self, next, position)
      }
    }

    if @previous.has(start) { starts.push(start) }
    if starts.size == legs_per_batch or start == next.size - 1 {
      spec before = self
      proof gaps_are_alike(before, next, old self, next)
      if not @link_batch(next, starts, visit) { return false }
      starts.clear()
    }
  }

  true
}

// The same, for just the gaps that begin at `starts`.
fn Shortcuts.link_batch(edit self, next: Packed, starts: [Size], visit: fn(Size)) -> Bool {
  proved require @fits(next)
  proved require every start in starts { start < next.size and @holds(start) }
  claim never panics
  claim terminates
  claim @is_placed_like(old self)
  claim if (old self).has_good_gaps(next) { result }
  claim if result {
    every position in 0..next.size {
      if starts.has(position) or (old self).has_linked(old self, next, position) {
        @has_linked(old self, next, position)
      }
    }
  }

  legs = @walk_gaps(next, starts, visit) else return false
  for i, start in starts {
    invariant every j in 0..i { @has_linked(old self, next, starts[j]) }
    invariant every position in 0..next.size {
      if (old self).has_linked(old self, next, position) { @has_linked(old self, next, position) }
    }

    proof reaches_stop(old self, next, start)
    proof stops_are_apart(old self, next, start)
    @previous.put(legs[i].at, start)
  }

  true
}

// Takes a step of each leg in turn until all have arrived, or returns none at a gap of the wrong
// length. Each step waits for memory, so this lets the legs wait together.
fn Shortcuts.walk_gaps(self, next: Packed, starts: [Size], visit: fn(Size)) -> List<Leg>? {
  proved require @fits(next)
  proved require every start in starts { start < next.size and @holds(start) }
  claim never panics
  claim terminates
  claim if @has_good_gaps(next) { result is not none }
  claim if result is some(legs) {
    legs.size == starts.size and every i, start in starts {
      legs[i].at == @stop(next, start) and @is_good_gap(next, start)
    }
  }

  var legs = starts.map(start => Leg { at: start })

  for steps in 0..@spacing {
    invariant every i, start in starts { @has_walked(next, start, legs[i], steps) }
    invariant steps == 0 or not legs.all(leg => leg.has_arrived)

    for i, start in starts {
      invariant every j in 0..i { @has_walked(next, starts[j], legs[j], steps + 1) }

      proof takes_step(self, next, start, legs[i], steps)
      if legs[i].has_arrived { continue }
      visit(legs[i].at)
      at = next.get(legs[i].at)
      next.prefetch(at)
      legs[i] = Leg { at, has_arrived: @previous.has(at) }
      if legs[i].has_arrived and steps + 1 < @shortest_gap(start, at) { return none }
    }

    if legs.all(leg => leg.has_arrived) { return legs }
  }

  none
}

fn Shortcuts.shortest_gap(self, start: Size, end: Size) -> Int {
  if end == start { @spacing } else { min_gap(@spacing) }
}
