// Builds and composes with room for the result, and only README.md's three more bits an item.

import tasks
import ../permutation { Permutation }
import ./support { verify }

fn build_a_rotation() {
  size = 10_000_000
  order = Permutation.from_fn(size, item => (item + size - 1000) % size)
  verify(order.memory_bytes() == 33_398_512, "what a rotation holds")
  verify(order.forward(0) == 9_999_000 and order.backward(0) == 1000, "its lookups")
}

fn main() {
  tasks.isolated(tasks.Limits { memory: 33_398_512 + 3_750_000 }, f: () => build_a_rotation())
}
