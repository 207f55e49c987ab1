// Why a one-to-one mapping falls into cycles.

part of mapping

pub proof fn walk_stays_in_range(next: Packed, start: Int, steps: Int) {
  require is_one_to_one(next), 0 <= start < next.size

  about walk(next, start, steps)
  claim 0 <= walk(next, start, steps) < next.size

  if steps > 0 { walk_stays_in_range(next, start, steps - 1) }
}

pub proof fn walks_add(next: Packed, start: Int, first: Int, second: Int) {
  require first >= 0, second >= 0
  decreases second
  claim walk(next, walk(next, start, first), second) == walk(next, start, first + second)

  if second > 0 { walks_add(next, start, first, second - 1) }
}

// If two walks end at the same place, the longer one went through the start of the shorter.
pub proof fn walks_meet(next: Packed, a: Int, more: Int, b: Int, fewer: Int) {
  require is_one_to_one(next), 0 <= a < next.size, 0 <= b < next.size
  require 0 <= fewer <= more, walk(next, a, more) == walk(next, b, fewer)
  decreases fewer
  claim walk(next, a, more - fewer) == b

  if fewer > 0 { walks_meet(next, a, more - 1, b, fewer - 1) }
}

// A walk that didn't come back would visit more positions than there are.
pub proof fn walk_comes_back(next: Packed, start: Int) {
  spec length = cycle_length(next, start)

  require is_one_to_one(next), 0 <= start < next.size

  claim 1 <= length <= next.size and walk(next, start, length) == start
  claim every steps in 1..length { walk(next, start, steps) != start }

  if walk(next, start, length) != start {
    prove every more in 0..next.size + 1 {
      every fewer in 0..more { walk(next, start, more) != walk(next, start, fewer) }
    }

    pigeonhole_in_range(
      range_list(0, next.size + 1),
      steps => walk(next, start, steps),
      0,
      next.size,
    )
  }
}

pub proof fn walk_stays_on_cycle(next: Packed, start: Int, steps: Int) {
  require is_one_to_one(next), 0 <= start < next.size, steps >= 0
  claim cycle_of(next, walk(next, start, steps)) == cycle_of(next, start)

  end = walk(next, start, steps)
  arrives_within_a_lap(next, start, steps)
  walk_comes_back(next, start)
  rest = cycle_length(next, start) - distance(next, start, end)
  walks_add(next, start, distance(next, start, end), rest)
  reaches_no_lower(next, end, rest)
}

pub proof fn cycles_start_lowest(next: Packed) {
  require is_one_to_one(next)
  claim every position in 0..next.size {
    0 <= cycle_of(next, position) <= position
      and cycle_of(next, cycle_of(next, position)) == cycle_of(next, position)
  } by {
    walk_stays_on_cycle(next, position, distance(next, position, cycle_of(next, position)))
  }
}

pub proof fn reaches_whole_cycle(next: Packed, start: Int, end: Int) {
  require is_one_to_one(next), 0 <= start < next.size, 0 <= end < next.size
  require cycle_of(next, start) == cycle_of(next, end)
  claim 0 <= distance(next, start, end) < cycle_length(next, start)
  claim walk(next, start, distance(next, start, end)) == end

  lowest = cycle_of(next, start)
  reaches_lowest(next, end)
  walk_comes_back(next, end)
  rest = cycle_length(next, end) - distance(next, end, lowest)
  walks_add(next, end, distance(next, end, lowest), rest)
  walks_add(next, start, distance(next, start, lowest), rest)
  arrives_within_a_lap(next, start, distance(next, start, lowest) + rest)
}

pub proof fn distance_of_walk(next: Packed, start: Int, steps: Int) {
  require is_one_to_one(next), 0 <= start < next.size, 0 <= steps < cycle_length(next, start)
  claim distance(next, start, walk(next, start, steps)) == steps
}

pub proof fn cycle_has_one_length(next: Packed, a: Int, b: Int) {
  require is_one_to_one(next), 0 <= a < next.size, 0 <= b < next.size
  require cycle_of(next, a) == cycle_of(next, b)
  claim cycle_length(next, a) == cycle_length(next, b)

  lap_is_no_longer(next, a, b)
  lap_is_no_longer(next, b, a)
}

// All that a loop needs to know as it takes another step around a cycle.
pub proof fn next_step(next: Packed, start: Int, steps: Int) {
  spec at = walk(next, start, steps)

  require is_one_to_one(next), 0 <= start < next.size, 0 <= steps < cycle_length(next, start)

  claim next.at(at) == walk(next, start, steps + 1) and steps < next.size
  claim (next.at(at) == start) == (steps + 1 == cycle_length(next, start))
  claim cycle_of(next, next.at(at)) == cycle_of(next, start)
  claim cycle_of(next, at) == cycle_of(next, start) and distance(next, start, at) == steps
  claim every other in 0..next.size {
    if cycle_of(next, other) == cycle_of(next, start) and distance(next, start, other) == steps {
      other == at
    }
  }

  walk_comes_back(next, start)
  distance_of_walk(next, start, steps)
  walk_stays_on_cycle(next, start, steps + 1)
}

pub proof fn gets_further(next: Packed, start: Int, at: Int) {
  require is_one_to_one(next), 0 <= start < next.size, 0 <= at < next.size
  require cycle_of(next, at) == cycle_of(next, start)
  claim cycle_of(next, next.at(at)) == cycle_of(next, start)
    and distance(next, start, at) < next.size
  claim next.at(at) == start or distance(next, start, next.at(at)) == distance(next, start, at) + 1

  reaches_whole_cycle(next, start, at)
  next_step(next, start, distance(next, start, at))
}

pub proof fn lap_covers_cycle(next: Packed, start: Int) {
  require is_one_to_one(next), 0 <= start < next.size
  claim 1 <= cycle_length(next, start) <= next.size
  claim every other in 0..next.size {
    if cycle_of(next, other) == cycle_of(next, start) {
      0 <= distance(next, start, other) < cycle_length(next, start)
    }
  } by {
    reaches_whole_cycle(next, start, other)
  }
}

pub proof fn swap_keeps_one_to_one(next: Packed, was: Packed, a: Int, b: Int) {
  require is_one_to_one(was), next.is_swap_of(was, a, b)
  claim is_one_to_one(next)
}

pub proof fn one_more_keeps_one_to_one(longer: Packed, shorter: Packed) {
  require has_one_more(longer, shorter)
  claim is_one_to_one(longer) == is_one_to_one(shorter)
}

pub proof fn keeps_walks(longer: Packed, shorter: Packed, start: Int) {
  require is_one_to_one(longer), is_one_to_one(shorter), 0 <= start < shorter.size <= longer.size
  require every item in 0..shorter.size { longer.at(item) == shorter.at(item) }
  claim every steps in 0..longer.size + 1 {
    walk(longer, start, steps) == walk(shorter, start, steps)
  }

  claim cycle_length(longer, start) == cycle_length(shorter, start)

  walk_comes_back(shorter, start)
}

pub proof fn equal_mappings_count_alike(a: Packed, b: Packed, length: Int) {
  require is_one_to_one(a), is_one_to_one(b), a.size == b.size
  require every item in 0..a.size { a.at(item) == b.at(item) }
  claim on_long_cycles(a, length) == on_long_cycles(b, length)

  prove every position in 0..a.size { cycle_length(a, position) == cycle_length(b, position) }
}

proof fn arrives_within_a_lap(next: Packed, start: Int, steps: Int) {
  spec fewest = distance(next, start, walk(next, start, steps))

  require is_one_to_one(next), 0 <= start < next.size, steps >= 0
  decreases steps

  claim 0 <= fewest <= steps and fewest < cycle_length(next, start)
  claim walk(next, start, fewest) == walk(next, start, steps)

  length = cycle_length(next, start)
  walk_comes_back(next, start)
  if steps >= length {
    walks_add(next, start, length, steps - length)
    arrives_within_a_lap(next, start, steps - length)
  }
}

proof fn reaches_lowest(next: Packed, start: Int) {
  spec lowest = cycle_of(next, start)

  require is_one_to_one(next), 0 <= start < next.size

  claim 0 <= lowest <= start and 0 <= distance(next, start, lowest) < cycle_length(next, start)
  claim walk(next, start, distance(next, start, lowest)) == lowest

  arrives_within_a_lap(next, start, distance(next, start, lowest))
}

proof fn reaches_no_lower(next: Packed, start: Int, steps: Int) {
  require is_one_to_one(next), 0 <= start < next.size, steps >= 0
  claim cycle_of(next, start) <= cycle_of(next, walk(next, start, steps))

  end = walk(next, start, steps)
  further = distance(next, end, cycle_of(next, end))
  reaches_lowest(next, end)
  walks_add(next, start, steps, further)
  arrives_within_a_lap(next, start, steps + further)
}

proof fn lap_is_no_longer(next: Packed, a: Int, b: Int) {
  require is_one_to_one(next), 0 <= a < next.size, 0 <= b < next.size
  require cycle_of(next, a) == cycle_of(next, b)
  claim cycle_length(next, b) <= cycle_length(next, a)

  reaches_whole_cycle(next, a, b)
  walks_add(next, a, distance(next, a, b), cycle_length(next, a))
  walks_add(next, a, cycle_length(next, a), distance(next, a, b))
}
