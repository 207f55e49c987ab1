// Runs every call on permutations that are large enough to be scouted, and compares the answers
// with a plain list.

import random
import streams
import ../permutation { Permutation }

const size = 1_200_001

fn verify(is_true: Bool, what: Str) {
  if not is_true { panic("wrong: {what}") }
}

fn saved_and_loaded(order: Permutation) -> Permutation {
  bytes = order.to_bytes()
  verify(bytes.size <= order.memory_bytes() + 100, "the size of a save")
  var at: Size = 0
  loaded = Permutation.load(() => streams.next_from(bytes, edit at))
  verify(loaded == order and loaded.to_bytes() == bytes, "a loaded permutation")
  for position in 0..size by 7 {
    verify(loaded.backward_steps(position) == order.backward_steps(position), "its steps")
  }

  loaded
}

fn exercise(take list: List<Int>, edit rng: random.Rng) {
  var order = Permutation.from_list(list)
  swap_and_compare(edit order, edit list, edit rng)
  var loaded = saved_and_loaded(order)
  swap_and_compare(edit loaded, edit list, edit rng)
}

fn swap_and_compare(edit order: Permutation, edit list: [Int], edit rng: random.Rng) {
  for _ in 0..50_000 {
    (a, b) = (rng.below(size), rng.below(size))
    order.swap(a, b)
    list.swap(a, b)
  }

  for item, position in list {
    verify(order.forward(item) == position and order.backward(position) == item, "a lookup")
  }

  verify(order.shortcut_count() <= size / 8, "the number of shortcuts")
  verify(order.memory_bytes() < size * 21 / 8 * 6 / 5, "the memory")
  verify(order.then(order).to_list() == list.map(middle => list[middle]), "then")

  counting = List.filled_by(size, i => i)
  cycles = order.cycles()
  verify(cycles.flatten().sorted() == counting, "cycles")

  var outlines = List<(Int, Int)>()
  order.each_cycle((start, length) => outlines.push((start, length)))
  verify(outlines == cycles.map(cycle => (cycle[0], cycle.size)), "each_cycle")

  var items = copy list
  order.apply(edit items)
  verify(items == counting, "apply")
  order.undo(edit items)
  verify(items == list, "undo")
}

fn main() {
  var rng = random.new(1), shuffled = List.filled_by(size, i => i)
  rng.shuffle(edit shuffled)
  exercise(shuffled, edit rng)
  exercise(List.filled_by(size, i => (i + 1) % size), edit rng)
  exercise(List.filled_by(size, i => size - 1 - i), edit rng)
}
