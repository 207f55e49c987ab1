// Why one lap lists each position of a cycle once.

part of permutation

proof fn lap_is_a_cycle(order: Permutation, start: Int, lap: [Int]) {
  spec next = order.destinations

  require 0 <= start < next.size, cycle_of(next, start) == start
  require lap.size == cycle_length(next, start)
  require every i, position in lap { position == walk(next, start, i) }

  claim lap.size > 0 and lap[0] == start and order.is_cycle_from_lowest(lap)
  claim every position in 0..next.size {
    lap.count_of(position) == Int(cycle_of(next, position) == start)
  }

  mapping.walk_comes_back(next, start)
  mapping.cycles_start_lowest(next)
  prove every i, position in lap {
    0 <= position < next.size
      and cycle_of(next, position) == start
      and distance(next, start, position) == i
  }

  prove every position in 0..next.size {
    lap.count_of(position) == Int(cycle_of(next, position) == start)
  } by {
    if cycle_of(next, position) == start { mapping.reaches_whole_cycle(next, start, position) }
    counts_only_place(lap, position, distance(next, start, position))
  }
}

proof fn counts_only_place(list: [Int], item: Int, place: Int) {
  require every i, other in list { other != item or i == place }
  claim list.count_of(item) == Int(0 <= place < list.size and list[place] == item)

  if list.size > 0 { counts_only_place(list[..list.size - 1], item, place) }
}
