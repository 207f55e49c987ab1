// Why a last cycle of one can come and go without harming the others.

part of shortcuts

// `long` has the same entries and shortcuts as `short`, and may go on after them.
spec fn starts_alike(long: Shortcuts, long_next: Packed, short: Shortcuts, next: Packed) -> Bool {
  long.spacing == short.spacing
    and long.previous.keys.limit == long_next.size
    and short.previous.keys.limit == next.size
    and next.size <= long_next.size
    and long.previous.is_same_below(short.previous, next.size)
    and every item in 0..next.size { long_next.at(item) == next.at(item) }
}

proof fn adding_keeps_the_rule(long: Shortcuts, long_next: Packed, short: Shortcuts, next: Packed) {
  spec item = next.size

  require short.is_legal(next), starts_alike(long, long_next, short, next)
  require mapping.has_one_more(long_next, next)
  require long.previous.at(item) == if long.spacing == 1 { item } else { -1 }

  claim long.is_legal(long_next)

  mapping.one_more_keeps_one_to_one(long_next, next)
  keeps_each_cycle(long, long_next, short, next)
  mapping.next_step(long_next, item, 0)
}

proof fn dropping_keeps_the_rule(
  long: Shortcuts,
  long_next: Packed,
  short: Shortcuts,
  next: Packed,
) {
  require long.is_legal(long_next), starts_alike(long, long_next, short, next)
  require mapping.has_one_more(long_next, next)
  claim short.is_legal(next)

  unfold long.is_legal(long_next)
  keeps_each_cycle(long, long_next, short, next)
}

proof fn keeps_each_cycle(long: Shortcuts, long_next: Packed, short: Shortcuts, next: Packed) {
  require is_one_to_one(long_next), is_one_to_one(next), starts_alike(long, long_next, short, next)
  claim every start in 0..next.size {
    long.is_served(long_next, start) == short.is_served(next, start)
  } by {
    keeps_reach(long, long_next, short, next, start)
  }

  claim every start in 0..next.size {
    long.is_broken(long_next, start) == short.is_broken(next, start)
  } by {
    keeps_reach(long, long_next, short, next, start)
  }
}

proof fn keeps_reach(
  long: Shortcuts,
  long_next: Packed,
  short: Shortcuts,
  next: Packed,
  start: Int,
) {
  require is_one_to_one(long_next), is_one_to_one(next), starts_alike(long, long_next, short, next)
  require 0 <= start < next.size
  claim cycle_length(long_next, start) == cycle_length(next, start)
  claim long.reach(long_next, start) == short.reach(next, start)
  claim long.stop(long_next, start) == short.stop(next, start)

  mapping.keeps_walks(long_next, next, start)
}

// A shortcut leads to the owner of the position that comes just before it.
proof fn shortcuts_lead_inside(layout: Shortcuts, next: Packed) {
  require layout.is_legal(next)
  claim layout.fits(next)
  claim every position in 0..next.size { layout.previous.at(position) < next.size } by {
    before = walk(next, position, cycle_length(next, position) - 1)
    mapping.walk_comes_back(next, position)
    is_in_a_gap(layout, next, before)
    reaches_stop(layout, next, before)
    prove walk(next, before, 1) == position
  }
}
