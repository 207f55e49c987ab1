// The words in which claims describe a mapping's cycles. Nothing here is built.

import ./packed { Packed }

part proofs/mapping

// Every item goes to a position that exists, and no two go to the same one.
pub spec fn is_one_to_one(next: Packed) -> Bool {
  opaque

  every a in 0..next.size {
    next.at(a) < next.size and every b in 0..a { next.at(a) != next.at(b) }
  }
}

// `longer` is `shorter` with one more item, which stays where it is.
pub spec fn has_one_more(longer: Packed, shorter: Packed) -> Bool {
  longer.size == shorter.size + 1
    and longer.at(shorter.size) == shorter.size
    and every item in 0..shorter.size { longer.at(item) == shorter.at(item) }
}

// Where a position leads after some steps.
pub spec fn walk(next: Packed, start: Int, steps: Int) -> Int {
  if steps <= 0 { start } else { next.at(walk(next, start, steps - 1)) }
}

// The fewest steps that bring a position back to itself.
pub spec fn cycle_length(next: Packed, position: Int) -> Int {
  opaque

  first_arrival(next, position, position, 1)
}

// How many positions are on cycles of at least this length.
pub spec fn on_long_cycles(next: Packed, length: Int) -> Int {
  range_list(0, next.size).count(position => cycle_length(next, position) >= length)
}

// The fewest steps from one position to another on its cycle.
pub spec fn distance(next: Packed, start: Int, end: Int) -> Int {
  opaque

  first_arrival(next, start, end, 0)
}

// A cycle is known by its lowest position.
pub spec fn cycle_of(next: Packed, position: Int) -> Int {
  opaque

  lowest_reached(next, position, 0)
}

spec fn leads_to(next: Packed, start: Int, end: Int) -> Bool {
  opaque

  walk(next, start, distance(next, start, end)) == end
}

// The fewest steps from `start` to `end`, if there have to be at least `least`.
spec fn first_arrival(next: Packed, start: Int, end: Int, least: Int) -> Int {
  decreases max(next.size - least, 0)
  claim least <= result <= max(least, next.size)
  claim result >= next.size or walk(next, start, result) == end
  claim every steps in least..result { walk(next, start, steps) != end }

  if least >= next.size or walk(next, start, least) == end { return least }
  first_arrival(next, start, end, least + 1)
}

// The lowest position, from `least` on, that `start` leads to.
spec fn lowest_reached(next: Packed, start: Int, least: Int) -> Int {
  decreases max(start - least, 0)
  claim min(least, start) <= result <= start
  claim result == start or leads_to(next, start, result)
  claim every lower in least..result { not leads_to(next, start, lower) }

  if least >= start { return start }
  if leads_to(next, start, least) { least } else { lowest_reached(next, start, least + 1) }
}
