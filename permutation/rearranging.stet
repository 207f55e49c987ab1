// Rearranging a user's own list in place, one cycle at a time.

part of permutation

// Rearranges a list in place, so that the item at i ends up at forward(i). No item is copied, and
// it needs about two bits of scratch space for each.
pub fn Permutation.apply<T: Any>(self, edit items: [T]) fails WrongSize {
  claim never panics
  claim terminates
  claim fails == (items.size != @size())
  claim if fails { identical(items, old items) }
  claim if succeeds {
    every item in 0..@size() { identical(items[@forward(item)], (old items)[item]) }
  }

  @check_size(items.size)
  var moved = set_with_room(@size()), scout = Scout.new(@destinations)
  for start in 0..@size() {
    invariant has_whole_cycles(moved, @destinations, start)
    invariant every i in 0..@size() {
      identical(items[if moved.has(i) { @destinations.at(i) } else { i }], (old items)[i])
    }

    if moved.has(start) { continue }

    // Each item in turn waits at `start`, and is swapped from there to its destination.
    var item: Size = start
    loop {
      invariant has_cycle_up_to(moved, @destinations, start, item)
      invariant identical(items[start], (old items)[item])
      invariant every i in 0..@size() {
        i == item
          or identical(items[if moved.has(i) { @destinations.at(i) } else { i }], (old items)[i])
      }

      decreases @size() - distance(@destinations, start, item)

      proof mapping.gets_further(@destinations, start, item)
      moved.add(item)
      scout.pass(@destinations, item)
      item = @forward(item)
      if item == start { break }
      items.swap(start, item)
    }
  }
}

// The opposite of apply: the item at forward(i) ends up at i.
pub fn Permutation.undo<T: Any>(self, edit items: [T]) fails WrongSize {
  claim never panics
  claim terminates
  claim fails == (items.size != @size())
  claim if fails { identical(items, old items) }
  claim if succeeds {
    every item in 0..@size() { identical(items[item], (old items)[@forward(item)]) }
  }

  @check_size(items.size)
  var filled = set_with_room(@size()), scout = Scout.new(@destinations)
  for start in 0..@size() {
    invariant has_whole_cycles(filled, @destinations, start)
    invariant every i in 0..@size() {
      identical(items[i], (old items)[if filled.has(i) { @destinations.at(i) } else { i }])
    }

    if filled.has(start) { continue }

    // The item from `start` is passed along the cycle, and each of the others moves back past it.
    var at: Size = start
    loop {
      invariant has_cycle_up_to(filled, @destinations, start, at)
      invariant identical(items[at], (old items)[start])
      invariant every i in 0..@size() {
        i == at
          or identical(items[i], (old items)[if filled.has(i) { @destinations.at(i) } else { i }])
      }

      decreases @size() - distance(@destinations, start, at)

      proof mapping.gets_further(@destinations, start, at)
      filled.add(at)
      scout.pass(@destinations, at)
      following = @forward(at)
      if following == start { break }
      items.swap(at, following)
      at = following
    }
  }
}

// The set has all of each cycle or none of it, and has every position below `start`.
spec fn has_whole_cycles(set: BitSet, destinations: Packed, start: Int) -> Bool {
  (every i in 0..start { set.has(i) })
    and every i in 0..destinations.size { set.has(i) == set.has(destinations.at(i)) }
}

// The same, except that it has the cycle of `start` only up to just before `at`.
spec fn has_cycle_up_to(set: BitSet, destinations: Packed, start: Int, at: Int) -> Bool {
  at < destinations.size
    and not set.has(at)
    and (at == start or set.has(start))
    and (every i in 0..start { set.has(i) })
    and every i in 0..destinations.size {
      set.has(i)
        == (destinations.at(i) != start
          and (destinations.at(i) == at or set.has(destinations.at(i))))
    }
}
