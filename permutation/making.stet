// Making a new permutation from a list, from a function or from two others.

part of permutation

// Item i goes to destinations[i]. Each position below the list's size has to appear exactly once.
pub fn Permutation.from_list(destinations: [Int], spacing: Spacing = default_spacing) -> Permutation
    fails NotAPermutation {
  claim never panics
  claim terminates
  claim if succeeds {
    result.size() == destinations.size
      and result.spacing() == spacing
      and every item, position in destinations { result.forward(item) == position }
  }

  claim if fails :missing(position) {
    position < destinations.size and not destinations.has(position)
  }

  claim if fails :repeated(position) {
    position < destinations.size and any second in 0..destinations.size {
      destinations[second] == position
        and any first in 0..second { destinations[first] == position }
    }
  }

  Permutation.from_fn(destinations.size, item => destinations[item], spacing)
}

// Like from_list, for a mapping that's too large to hold unpacked. It asks for each item's
// destination once, in order.
pub fn Permutation.from_fn<E>(
  size: Count,
  destination_of: fn(Int) -> Int fails E,
  spacing: Spacing = default_spacing,
) -> Permutation fails NotAPermutation | E {
  claim if succeeds {
    result.size() == size
      and result.spacing() == spacing
      and every item in 0..size { result.forward(item) == destination_of(item) }
  }

  claim if fails NotAPermutation.missing(position) {
    position < size and every item in 0..size { destination_of(item) != position }
  }

  claim if fails NotAPermutation.repeated(position) {
    position < size and any second in 0..size {
      destination_of(second) == position
        and any first in 0..second { destination_of(first) == position }
    }
  }

  var destinations = Packed.zeros(size, packed.width_below(size))
  var checklist = Checklist.new(size)
  for item in 0..size {
    invariant destinations.size == size and size <= 1 << destinations.width
    invariant checklist.size == size and checklist.given.size == item
    invariant every earlier in 0..item { checklist.given[earlier] == destination_of(earlier) }
    invariant if not checklist.has_stray {
      every earlier in 0..item { destinations.at(earlier) == checklist.given[earlier] }
    }

    position = destination_of(item)
    if checklist.tick(position) { destinations.set(item, position) }
  }

  checklist.finish()
  with_shortcuts(destinations, spacing)
}

// The permutation that leaves every item where it is.
pub fn Permutation.identity(size: Count, spacing: Spacing = default_spacing) -> Permutation {
  claim never panics
  claim terminates
  claim result.size() == size and result.spacing() == spacing
  claim every item in 0..size { result.forward(item) == item }

  var destinations = Packed.zeros(size, packed.width_below(size))
  for item in 0..size { destinations.set(item, item) }
  with_shortcuts(destinations, spacing)
}

// Composes two reorderings: this one first, and then `second`. The result has this one's spacing.
pub fn Permutation.then(self, second: Permutation) -> Permutation fails WrongSize {
  claim never panics
  claim terminates
  claim fails == (second.size() != @size())
  claim if succeeds {
    result.size() == @size()
      and result.spacing() == @spacing()
      and every item in 0..@size() { result.forward(item) == second.forward(@forward(item)) }
  }

  @check_size(second.size())
  var destinations = Packed.zeros(@size(), packed.width_below(@size()))
  for item in 0..@size() {
    invariant every earlier in 0..item {
      destinations.at(earlier) == second.destinations.at(@destinations.at(earlier))
    }

    destinations.set(item, second.forward(@forward(item)))
  }

  with_shortcuts(destinations, @spacing())
}

fn with_shortcuts(take destinations: Packed, spacing: Spacing) -> Permutation {
  proved require is_one_to_one(destinations) and destinations.size <= 1 << destinations.width
  proved require destinations.width == packed.width_below(destinations.size)
  claim identical(result.destinations, old destinations) and result.spacing() == spacing

  laid = Shortcuts.new(destinations, spacing)
  Permutation { room: destinations.size, destinations, shortcuts: laid }
}
