// The rule for where shortcuts go, as claims state it. Nothing here is built.

part of shortcuts

pub spec fn Shortcuts.is_legal(self, next: Packed) -> Bool {
  opaque

  @fits(next)
    and (every position in 0..next.size { @is_served(next, position) })
    and every position in 0..next.size { not @is_broken(next, position) }
}

spec fn Shortcuts.fits(self, next: Packed) -> Bool {
  is_one_to_one(next) and @previous.keys.limit == next.size
}

pub spec fn Shortcuts.holds(self, position: Int) -> Bool { @previous.holds(position) }

// It has this spacing, and shortcuts at just these positions.
pub spec fn Shortcuts.matches(self, spacing: Int, marks: RankedSet) -> Bool {
  @spacing == spacing and @previous.keys.is_same_as(marks)
}

// A position's cycle has a shortcut, or is too short to need one.
spec fn Shortcuts.is_served(self, next: Packed, position: Int) -> Bool {
  opaque

  cycle_length(next, position) < @spacing or @holds(@stop(next, position))
}

spec fn Shortcuts.is_broken(self, next: Packed, position: Int) -> Bool {
  @holds(position) and not @starts_gap(next, position)
}

// The next shortcut leads back here, and is between half the spacing and all of it away. If it's
// the only one on its cycle, it's all of it away.
spec fn Shortcuts.starts_gap(self, next: Packed, position: Int) -> Bool {
  opaque

  (gap, end) = (@reach(next, position), @stop(next, position))
  @previous.at(end) == position
    and gap <= @spacing <= 2 * gap
    and (end != position or gap == @spacing)
}

// The first shortcut after a position. If its cycle has none, it's the position itself.
spec fn Shortcuts.stop(self, next: Packed, position: Int) -> Int {
  walk(next, position, @reach(next, position))
}

// How many steps away that is.
spec fn Shortcuts.reach(self, next: Packed, position: Int) -> Int {
  opaque

  @reach_from(next, position, 1)
}

spec fn Shortcuts.reach_from(self, next: Packed, position: Int, least: Int) -> Int {
  spec lap = cycle_length(next, position)

  decreases max(lap - least, 0)

  claim least <= result <= max(least, lap)
  claim result >= lap or @holds(walk(next, position, result))
  claim every steps in least..result { not @holds(walk(next, position, steps)) }

  if least >= cycle_length(next, position) or @holds(walk(next, position, least)) { return least }
  @reach_from(next, position, least + 1)
}

// Where the first shortcut after a position leads, or -1 if its cycle has none.
spec fn Shortcuts.owner(self, next: Packed, position: Int) -> Int {
  @previous.at(@stop(next, position))
}

// The length of the gap that a position is in, or of its cycle if that has no shortcuts.
pub spec fn Shortcuts.gap_around(self, next: Packed, position: Int) -> Int {
  opaque

  @reach(next, if @holds(@stop(next, position)) { @owner(next, position) } else { position })
}

// `start` is a shortcut, unless its cycle has none.
spec fn Shortcuts.can_lay_from(self, next: Packed, start: Int) -> Bool {
  @fits(next) and 0 <= start < next.size and (@holds(start) or not @holds(@stop(next, start)))
}

// `start` isn't broken, its cycle is served, and nothing else is worse than it was.
spec fn Shortcuts.has_mended(self, was: Shortcuts, next: Packed, start: Int) -> Bool {
  @fits(next)
    and (every position in 0..next.size {
      if @is_broken(next, position) { position != start and was.is_broken(next, position) }
    })
    and (every position in 0..next.size {
      @holds(position) == was.holds(position) or cycle_of(next, position) == cycle_of(next, start)
    })
    and every position in 0..next.size {
      if was.is_served(next, position) or cycle_of(next, position) == cycle_of(next, start) {
        @is_served(next, position)
      }
    }
}
