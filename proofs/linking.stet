// Why linking well-placed shortcuts makes them legal. A gap depends on where the shortcuts are, and
// not on where they lead, so linking one changes none.

part of shortcuts

spec fn Shortcuts.is_placed_like(self, other: Shortcuts) -> Bool {
  @matches(other.spacing, other.previous.keys)
}

// All of starts_gap, apart from where the next shortcut leads.
spec fn Shortcuts.is_good_gap(self, next: Packed, start: Int) -> Bool {
  opaque

  gap = @reach(next, start)
  gap <= @spacing <= 2 * gap and (@stop(next, start) != start or gap == @spacing)
}

spec fn Shortcuts.has_good_gaps(self, next: Packed) -> Bool {
  every start in 0..next.size {
    if @holds(start) { @is_good_gap(next, start) }
  }
}

spec fn Shortcuts.is_well_placed(self, next: Packed) -> Bool {
  @has_good_gaps(next) and every position in 0..next.size { @is_served(next, position) }
}

// `start` begins a good gap in `placed`, and the shortcut at its end now leads back there.
spec fn Shortcuts.has_linked(self, placed: Shortcuts, next: Packed, start: Int) -> Bool {
  placed.holds(start)
    and placed.is_good_gap(next, start)
    and @previous.at(placed.stop(next, start)) == start
}

// A leg has taken this many steps, or has stopped at the end of a good gap.
spec fn Shortcuts.has_walked(self, next: Packed, start: Int, leg: Leg, steps: Int) -> Bool {
  if leg.has_arrived {
    leg.at == @stop(next, start) and @is_good_gap(next, start)
  } else {
    leg.at == walk(next, start, steps) and steps < @reach(next, start)
  }
}

proof fn takes_step(layout: Shortcuts, next: Packed, start: Int, leg: Leg, steps: Int) {
  require layout.fits(next), 0 <= start < next.size, layout.holds(start)
  require steps >= 0, layout.has_walked(next, start, leg, steps)
  claim if not leg.has_arrived {
    leg.at < next.size
      and layout.is_served(next, leg.at)
      and next.at(leg.at) == walk(next, start, steps + 1)
      and next.at(leg.at) < next.size
      and layout.holds(next.at(leg.at)) == (steps + 1 == layout.reach(next, start))
  } by {
    mapping.next_step(next, start, steps)
    serves_whole_cycle(layout, next, start, leg.at)
  }
}

proof fn stops_are_apart(layout: Shortcuts, next: Packed, start: Int) {
  require layout.fits(next), 0 <= start < next.size, layout.holds(start)
  claim every other in 0..next.size {
    if layout.holds(other) and layout.stop(next, other) == layout.stop(next, start) {
      other == start
    }
  } by {
    if layout.reach(next, start) >= layout.reach(next, other) {
      mapping.walks_meet(next, start, layout.reach(next, start), other, layout.reach(next, other))
    } else {
      mapping.walks_meet(next, other, layout.reach(next, other), start, layout.reach(next, start))
    }
  }
}

proof fn gap_is_alike(a: Shortcuts, a_next: Packed, b: Shortcuts, b_next: Packed, start: Int) {
  require a.fits(a_next), b.fits(b_next), a.is_placed_like(b), a_next.is_same_as(b_next)
  require 0 <= start < a_next.size
  claim cycle_length(a_next, start) == cycle_length(b_next, start)
  claim a.reach(a_next, start) == b.reach(b_next, start)
  claim a.stop(a_next, start) == b.stop(b_next, start)
}

proof fn gaps_are_alike(a: Shortcuts, a_next: Packed, b: Shortcuts, b_next: Packed) {
  require a.fits(a_next), b.fits(b_next), a.is_placed_like(b), a_next.is_same_as(b_next)
  claim every start in 0..a_next.size { a.stop(a_next, start) == b.stop(b_next, start) } by {
    gap_is_alike(a, a_next, b, b_next, start)
  }

  claim every start in 0..a_next.size {
    a.is_good_gap(a_next, start) == b.is_good_gap(b_next, start)
  } by {
    gap_is_alike(a, a_next, b, b_next, start)
  }

  claim every start in 0..a_next.size { a.is_served(a_next, start) == b.is_served(b_next, start) }

  claim a.has_good_gaps(a_next) == b.has_good_gaps(b_next)
}

proof fn linked_is_legal(layout: Shortcuts, placed: Shortcuts, next: Packed) {
  require placed.fits(next), layout.is_placed_like(placed)
  require every position in 0..next.size { layout.is_served(next, position) }
  require every position in 0..next.size {
    if placed.holds(position) { layout.has_linked(placed, next, position) }
  }

  claim layout.is_legal(next)

  prove every position in 0..next.size { not layout.is_broken(next, position) }
}
