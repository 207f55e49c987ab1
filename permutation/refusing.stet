// The rule for refusing input, which making and loading share.

part of permutation

// Why some input was refused. Each case holds the position that's at fault.
pub type NotAPermutation = repeated(Size) | missing(Size)

NotAPermutation is Shown {
  fn text(self) -> Text {
    match self {
      :repeated(position) => "position {position} is repeated"
      :missing(position) => "position {position} is missing"
    }
  }
}

// Refuses what from_fn would. Calling that would pack a second table.
fn check_positions(destinations: Packed) fails NotAPermutation {
  spec size = destinations.size

  claim never panics
  claim terminates
  claim succeeds == is_one_to_one(destinations)
  claim if fails :missing(position) {
    position < size and every item in 0..size { destinations.at(item) != position }
  }

  claim if fails :repeated(position) {
    position < size and any second in 0..size {
      destinations.at(second) == position
        and any first in 0..second { destinations.at(first) == position }
    }
  }

  var seen = set_with_room(destinations.size), has_stray = false
  spec var placed = List<Int>()
  for item in 0..destinations.size {
    invariant every position in 0..size { seen.has(position) == placed.has(position) }
    invariant if has_stray {
      placed.size < item and not is_one_to_one(destinations)
    } else {
      placed.size == item
    }

    invariant if not has_stray {
      every a in 0..item {
        destinations.at(a) < size
          and seen.has(destinations.at(a))
          and every b in 0..a { destinations.at(a) != destinations.at(b) }
      }
    }

    invariant every position in 0..size {
      seen.has(position) == any earlier in 0..item { destinations.at(earlier) == position }
    }

    position = destinations.get(item)
    if position >= destinations.size {
      has_stray = true
      continue
    }

    if not seen.add(position) { fail :repeated(position) }
    spec placed = placed + [position]
  }

  if has_stray {
    absent = lowest_absent(seen)
    prove absent < size by {
      if absent >= size {
        pigeonhole(range_list(0, size), position => position, placed)
      }
    }

    fail :missing(absent)
  }
}

fn lowest_absent(set: BitSet) -> Size {
  claim not set.has(result) and every lower in 0..result { set.has(lower) }

  var number: Size = 0
  while set.has(number) { number += 1 }
  number
}
