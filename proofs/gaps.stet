// Why the gaps between shortcuts cover each long cycle, and don't overlap.

part of shortcuts

proof fn reaches_stop(layout: Shortcuts, next: Packed, start: Int) {
  spec reach = layout.reach(next, start)
  spec stop = layout.stop(next, start)

  require layout.fits(next), 0 <= start < next.size

  claim 1 <= reach <= cycle_length(next, start) and 0 <= stop < next.size
  claim (layout.holds(stop) or stop == start)
    and (stop == start) == (reach == cycle_length(next, start))
  claim cycle_of(next, stop) == cycle_of(next, start)
  claim every steps in 1..reach {
    not layout.holds(walk(next, start, steps)) and walk(next, start, steps) != start
  }

  mapping.walk_comes_back(next, start)
  mapping.walk_stays_on_cycle(next, start, reach)
}

proof fn finds_a_shortcut(layout: Shortcuts, next: Packed, start: Int, shortcut: Int) {
  require layout.fits(next), 0 <= start < next.size, 0 <= shortcut < next.size
  require cycle_of(next, start) == cycle_of(next, shortcut)
  claim if layout.holds(shortcut) { layout.holds(layout.stop(next, start)) }

  reaches_stop(layout, next, start)
  mapping.reaches_whole_cycle(next, start, shortcut)
}

proof fn serves_whole_cycle(layout: Shortcuts, next: Packed, a: Int, b: Int) {
  require layout.fits(next), 0 <= a < next.size, 0 <= b < next.size
  claim if cycle_of(next, a) == cycle_of(next, b) {
    layout.is_served(next, a) == layout.is_served(next, b)
  } by {
    reaches_stop(layout, next, a)
    finds_a_shortcut(layout, next, a, layout.stop(next, b))
    mapping.cycle_has_one_length(next, a, b)
  }
}

proof fn inside_gap(layout: Shortcuts, next: Packed, start: Int, steps: Int) {
  require layout.fits(next), 0 <= start < next.size
  require layout.holds(layout.stop(next, start)), 0 <= steps < layout.reach(next, start)
  claim layout.reach(next, walk(next, start, steps)) == layout.reach(next, start) - steps
  claim layout.stop(next, walk(next, start, steps)) == layout.stop(next, start)

  at = walk(next, start, steps)
  mapping.walk_stays_on_cycle(next, start, steps)
  finds_a_shortcut(layout, next, at, layout.stop(next, start))
  mapping.walks_add(next, start, steps, layout.reach(next, start) - steps)
}

// If a gap shares a step with the way from `other` to its stop, they end together. So `other` can't
// be a second shortcut, or start a second gap.
proof fn gaps_are_apart(layout: Shortcuts, next: Packed, start: Int, i: Int, other: Int, j: Int) {
  require layout.fits(next), 0 <= start < next.size, 0 <= other < next.size, start != other
  require layout.starts_gap(next, start)
  require 1 <= i <= layout.reach(next, start), 1 <= j <= layout.reach(next, other)
  require (layout.holds(start) and layout.holds(other))
    or layout.starts_gap(next, other)
    or not layout.holds(layout.stop(next, other))
  claim walk(next, start, i) != walk(next, other, j)

  if walk(next, start, i) == walk(next, other, j) {
    mapping.walk_stays_on_cycle(next, start, i)
    finds_a_shortcut(layout, next, other, layout.stop(next, start))
    if i >= j {
      inside_gap(layout, next, start, i - j)
    } else {
      inside_gap(layout, next, other, j - i)
    }
  }
}

// What the rule says about one position.
proof fn is_legal_at(layout: Shortcuts, next: Packed, position: Int) {
  spec reach = layout.reach(next, position)

  require layout.is_legal(next), 0 <= position < next.size

  claim layout.fits(next)
  claim cycle_length(next, position) < layout.spacing or layout.holds(layout.stop(next, position))
  claim if layout.holds(position) {
    layout.starts_gap(next, position)
      and layout.owner(next, position) == position
      and reach <= layout.spacing <= 2 * reach
  }
}

// Every position is in some shortcut's gap, or on a short cycle.
proof fn is_in_a_gap(layout: Shortcuts, next: Packed, position: Int) {
  require layout.is_legal(next), 0 <= position < next.size
  claim layout.fits(next) and 1 <= layout.reach(next, position) <= layout.spacing
  claim if layout.holds(layout.stop(next, position)) { follows_owner(layout, next, position) }

  is_legal_at(layout, next, position)
  stop = layout.stop(next, position)
  if layout.holds(stop) {
    mapping.reaches_whole_cycle(next, stop, position)
    gaps_follow_on(layout, next, stop, distance(next, stop, position))
  }
}

spec fn follows_owner(layout: Shortcuts, next: Packed, position: Int) -> Bool {
  owner = layout.owner(next, position)
  0 <= owner < next.size
    and layout.holds(owner)
    and layout.reach(next, position) <= layout.reach(next, owner) <= layout.spacing
    and walk(next, owner, layout.reach(next, owner) - layout.reach(next, position)) == position
}

proof fn gaps_follow_on(layout: Shortcuts, next: Packed, shortcut: Int, steps: Int) {
  require layout.is_legal(next), 0 <= shortcut < next.size, layout.holds(shortcut), steps >= 0
  decreases steps
  claim follows_owner(layout, next, walk(next, shortcut, steps))

  is_legal_at(layout, next, shortcut)
  gap = layout.reach(next, shortcut)
  if steps < gap {
    inside_gap(layout, next, shortcut, steps)
  } else {
    mapping.walks_add(next, shortcut, gap, steps - gap)
    gaps_follow_on(layout, next, layout.stop(next, shortcut), steps - gap)
  }
}

// A shortcut's cycle has one full gap, or else two that are each at least half full.
pub proof fn short_cycles_have_none(layout: Shortcuts, next: Packed, position: Int) {
  require layout.is_legal(next), 0 <= position < next.size
  claim if layout.holds(position) { cycle_length(next, position) >= layout.spacing } by {
    (gap, stop) = (layout.reach(next, position), layout.stop(next, position))
    is_legal_at(layout, next, stop)
    mapping.walk_comes_back(next, position)
    mapping.walks_add(next, position, gap, cycle_length(next, position) - gap)
  }
}

// A gap depends only on the entries and the shortcuts that are along it.
proof fn keeps_gap(layout: Shortcuts, next: Packed, was: Shortcuts, old_next: Packed, start: Int) {
  require layout.fits(next), was.fits(old_next), layout.spacing == was.spacing
  require 0 <= start < next.size, next.size == old_next.size, was.starts_gap(old_next, start)
  require every steps in 1..was.reach(old_next, start) + 1 {
    walk(next, start, steps) == walk(old_next, start, steps)
      and layout.previous.at(walk(next, start, steps)) == was.previous.at(walk(next, start, steps))
  }

  claim layout.starts_gap(next, start)
}
