// Plain lists that say what the answers should be. Nothing here uses the package.

import random

pub fn counting(size: Int) -> List<Int> { List.filled_by(size, i => i) }

// One cycle through every position.
pub fn rotation(size: Int) -> List<Int> { List.filled_by(size, i => (i + 1) % size) }

pub fn shuffled(size: Int, edit rng: random.Rng) -> List<Int> {
  var list = counting(size)
  rng.shuffle(edit list)
  list
}

// Every order of the positions 0..size.
pub fn all_orders(size: Int) -> List<List<Int>> {
  var orders: List<List<Int>> = [[]]
  for newest in 0..size {
    orders = orders.flat_map(
      order => List.filled_by(newest + 1, at => order[..at] + [newest] + order[at..])
    )
  }

  orders
}

// Each cycle starts at its lowest position, and they're in order of those.
pub fn cycles_of(list: [Int]) -> List<List<Int>> {
  var cycles = List<List<Int>>(), is_listed = List.filled(list.size, false)
  for start in 0..list.size {
    var cycle = List<Int>(), at = start
    while not is_listed[at] {
      is_listed[at] = true
      cycle.push(at)
      at = list[at]
    }

    if not cycle.is_empty() { cycles.push(cycle) }
  }

  cycles
}

expect all_orders(3).sorted() == [[0, 1, 2], [0, 2, 1], [1, 0, 2], [1, 2, 0], [2, 0, 1], [2, 1, 0]]
expect cycles_of([2, 1, 3, 0]) == [[0, 2, 3], [1]]
