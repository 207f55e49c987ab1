// A walk around each of a mapping's cycles in turn, which remembers where it has been.

import bitset { BitSet }
import ./mapping { cycle_length, cycle_of, distance, is_one_to_one, walk }
import ./packed { Packed }
import ./scout { Scout }
import ./scratch { set_with_room }

pub type Tour { visited: BitSet, scout: Scout }

pub fn Tour.new(next: Packed) -> Tour {
  proved require is_one_to_one(next)
  claim result.is_for(next)
  claim every position in 0..next.size { not result.has_passed(position) }

  Tour { visited: set_with_room(next.size), scout: Scout.new(next) }
}

pub spec fn Tour.is_for(self, next: Packed) -> Bool { @scout.is_for(next) }

pub inline fn Tour.has_passed(self, position: Int) -> Bool { @visited.has(position) }

// Passes the whole cycle of `start`, and returns its length. It calls `visit` with each position,
// after the number of steps that led there.
pub fn Tour.go_around(edit self, next: Packed, start: Size, visit: fn(Int, Int)) -> Size {
  proved require is_one_to_one(next) and @is_for(next) and start < next.size
  claim @is_for(next)
  claim result == cycle_length(next, start)
  claim @has_added_cycle(old self, next, start)

  proof mapping.lap_covers_cycle(next, start)
  var at = start, steps: Size = 0
  loop {
    invariant steps < cycle_length(next, start) and at == walk(next, start, steps)
    invariant @is_for(next) and @has_added_steps(old self, next, start, steps)
    decreases cycle_length(next, start) - steps

    proof mapping.next_step(next, start, steps)
    @pass(next, at)
    visit(steps, at)
    at = next.get(at)
    steps += 1
    if at == start { return steps }
  }
}

inline fn Tour.pass(edit self, next: Packed, position: Size) {
  proved require @is_for(next) and position < next.size
  claim @is_for(next)
  claim every other in 0..next.size {
    @has_passed(other) == (other == position or (old self).has_passed(other))
  }

  @visited.add(position)
  @scout.pass(next, position)
}

spec fn Tour.has_added_steps(self, before: Tour, next: Packed, start: Int, steps: Int) -> Bool {
  every other in 0..next.size {
    @has_passed(other)
      == (before.has_passed(other)
        or (cycle_of(next, other) == cycle_of(next, start)
          and distance(next, start, other) < steps))
  }
}

pub spec fn Tour.has_added_cycle(self, before: Tour, next: Packed, start: Int) -> Bool {
  every other in 0..next.size {
    @has_passed(other)
      == (before.has_passed(other) or cycle_of(next, other) == cycle_of(next, start))
  }
}

// It has been around each cycle that has a position below `start`, and nowhere else.
pub spec fn Tour.has_cycles_below(self, next: Packed, start: Int) -> Bool {
  every position in 0..next.size { @has_passed(position) == (cycle_of(next, position) < start) }
}
