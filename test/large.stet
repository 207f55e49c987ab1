// Runs every call on permutations that are large enough to be scouted, and compares the answers
// with a plain list.

import random
import streams
import ../permutation { Permutation }
import ./lists { counting, reversal, rotation, shuffled }
import ./support { verify }

const size = 1_200_001

fn saved_and_loaded(order: Permutation) -> Permutation {
  bytes = order.to_bytes()
  verify(bytes.size <= order.memory_bytes() + 100, "the size of a save")
  var at: Size = 0
  loaded = Permutation.load(() => streams.next_from(bytes, edit at))
  verify(loaded == order and loaded.to_bytes() == bytes, "a loaded permutation")
  for position in 0..size by 7 {
    verify(loaded.backward_steps(position) == order.backward_steps(position), "its steps")
  }

  loaded
}

fn exercise(take list: List<Int>, edit rng: random.Rng) {
  var order = Permutation.from_list(list)
  swap_and_compare(edit order, edit list, edit rng)
  var loaded = saved_and_loaded(order)
  swap_and_compare(edit loaded, edit list, edit rng)
}

fn swap_and_compare(edit order: Permutation, edit list: [Int], edit rng: random.Rng) {
  for _ in 0..50_000 {
    (a, b) = (rng.below(size), rng.below(size))
    order.swap(a, b)
    list.swap(a, b)
  }

  for item, position in list {
    verify(order.forward(item) == position and order.backward(position) == item, "a lookup")
  }

  verify(order.shortcut_count() <= size / 8, "the number of shortcuts")
  verify(order.memory_bytes() < size * 21 / 8 * 6 / 5, "the memory")
  verify(order.then(order).to_list() == list.map(middle => list[middle]), "then")

  cycles = order.cycles()
  verify(cycles.flatten().sorted() == counting(size), "cycles")

  var outlines = List<(Int, Int)>()
  order.each_cycle((start, length) => outlines.push((start, length)))
  verify(outlines == cycles.map(cycle => (cycle[0], cycle.size)), "each_cycle")

  var items = copy list
  order.apply(edit items)
  verify(items == counting(size), "apply")
  order.undo(edit items)
  verify(items == list, "undo")
}

// These take well under a second, and would take many minutes if each call copied the table.
fn verify_is_quick(what: Str, work: fn()) {
  start = Clock.monotonic()
  work()
  verify(Clock.monotonic() - start < 5s, "the time for {what}")
}

fn add_many_and_drop_them(edit rng: random.Rng) {
  original = Permutation.from_list(shuffled(600_000, edit rng))
  var order = copy original
  verify_is_quick("400,000 adds and drops", () => {
    for item in 600_000..1_000_000 { verify(order.add() == item, "an added item") }
    for item in reverse 600_000..1_000_000 { verify(order.drop() == item, "a dropped item") }
  })

  verify(order == original and order.to_bytes() == original.to_bytes(), "what's left")
}

fn hover_around_a_power_of_two(edit rng: random.Rng) {
  original = Permutation.from_list(shuffled(1 << 20, edit rng))
  var order = copy original
  verify_is_quick(
    "hovering",
    () => for _ in 0..100_000 {
      order.add()
      order.drop()
    },
  )

  verify(order == original and order.to_bytes() == original.to_bytes(), "what's left")
}

// `arranged` is a user's rearranged list, which follows each drop by its answer alone.
fn drop_every_item(edit rng: random.Rng) {
  var order = Permutation.from_list(shuffled(size, edit rng))
  var arranged = counting(size)
  order.apply(edit arranged)
  while order.drop() is some(freed) {
    verify(arranged.swap_remove(freed) == order.size(), "the dropped item's position")
    if order.size() % 250_000 != 0 { continue }
    for position, item in arranged {
      verify(order.forward(item) == position and order.backward(position) == item, "a lookup")
    }

    verify(Permutation.from_bytes(order.to_bytes()) == order, "a save after drops")
  }

  verify(arranged.is_empty(), "the number of drops")
}

fn ask_the_cost_after_each_add() {
  var order = Permutation.from_fn(10_000_000, item => (item + 1) % 10_000_000)
  var bytes = order.memory_bytes()
  start = Clock.monotonic()
  for _ in 0..100_000 {
    order.add()
    before = replace(edit bytes, order.memory_bytes())
    verify(bytes >= before and order.shortcut_count() == 625_000, "what's reported after an add")
    verify(Clock.monotonic() - start < 1s, "the time for 100,000 adds and questions")
  }
}

fn main() {
  var rng = random.new(1)
  list = shuffled(size, edit rng)
  exercise(list, edit rng)
  exercise(rotation(size), edit rng)
  exercise(reversal(size), edit rng)
  add_many_and_drop_them(edit rng)
  hover_around_a_power_of_two(edit rng)
  drop_every_item(edit rng)
  ask_the_cost_after_each_add()
}
