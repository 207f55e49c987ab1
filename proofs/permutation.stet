// Why one lap lists each position of a cycle once, and why each save loads.

part of permutation

proof fn lap_is_a_cycle(order: Permutation, start: Int, lap: [Int]) {
  spec next = order.destinations

  require 0 <= start < next.size, cycle_of(next, start) == start
  require lap.size == cycle_length(next, start)
  require every i, position in lap { position == walk(next, start, i) }

  claim lap.size > 0 and lap[0] == start and order.is_cycle_from_lowest(lap)
  claim every position in 0..next.size {
    lap.count_of(position) == Int(cycle_of(next, position) == start)
  }

  mapping.walk_comes_back(next, start)
  mapping.cycles_start_lowest(next)
  prove every i, position in lap {
    0 <= position < next.size
      and cycle_of(next, position) == start
      and distance(next, start, position) == i
  }

  prove every position in 0..next.size {
    lap.count_of(position) == Int(cycle_of(next, position) == start)
  } by {
    if cycle_of(next, position) == start { mapping.reaches_whole_cycle(next, start, position) }
  }
}

proof fn saves_are_intact() {
  claim every saved: Permutation { format.is_intact(saved.saved_bytes()) } by {
    format.encoding_is_intact(saved.destinations, saved.shortcuts.previous.keys, saved.spacing())
  }
}

proof fn can_finish_each_save(loader: Loader) {
  claim every saved: Permutation {
    if loader.has_read(saved.saved_bytes()) {
      loader.is_complete() == (loader.position() >= saved.saved_bytes().size)
        and (not loader.is_complete() or loader.has_zero_padding())
    }
  } by {
    marks = saved.shortcuts.previous.keys
    format.encoding_is_intact(saved.destinations, marks, saved.spacing())
    if loader.is_complete() {
      format.save_has_zero_padding(loader, saved.destinations, marks, saved.spacing())
    }
  }
}

proof fn contents_are_as_saved(loaded: Contents) {
  claim every saved: Permutation {
    if format.starts_with_save(
      saved.saved_bytes(),
      loaded.destinations,
      loaded.marks,
      loaded.spacing,
    ) {
      loaded.destinations.is_same_as(saved.destinations)
        and is_one_to_one(loaded.destinations)
        and saved.shortcuts.is_legal(loaded.destinations)
        and saved.shortcuts.matches(loaded.spacing, loaded.marks)
    }
  } by {
    format.save_has_one_meaning(
      loaded,
      saved.destinations,
      saved.shortcuts.previous.keys,
      saved.spacing(),
    )
    shortcuts.is_legal_for_a_copy(saved.shortcuts, saved.destinations, loaded.destinations)
  }
}

proof fn copy_takes_the_same_steps(a: Permutation, b: Permutation, position: Int) {
  require a.is_copy_of(b), 0 <= position < b.size()
  claim a.backward_steps(position) == b.backward_steps(position)

  item = a.shortcuts.look_back(a.destinations, position).item
  shortcuts.copy_has_the_same_gaps(a.shortcuts, a.destinations, b.shortcuts, b.destinations, item)
}
