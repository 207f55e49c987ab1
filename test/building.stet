// Builds and composes with room for the result, and only README.md's three more bits an item.

import random
import tasks
import ../permutation { Count, Permutation, Spacing }
import ./lists { Shape, draw }
import ./support { verify }

pub const spacings: List<Spacing> = [3, 4, 16]

fn build_a_rotation() {
  size = 10_000_000
  order = Permutation.from_fn(size, item => (item + size - 1000) % size)
  verify(order.memory_bytes() == 33_398_512, "what a rotation holds")
  verify(order.forward(0) == 9_999_000 and order.backward(0) == 1000, "its lookups")
}

fn verify_fits<E: Copy>(expected: Permutation, make: concurrent fn() -> Permutation fails E) {
  limits = tasks.Limits { memory: expected.memory_bytes() + expected.size() * 3 / 8 }
  tasks.isolated(limits, f: () => verify(make() == expected, "what's made in little room"))
}

pub fn make_in_each_way(shape: Shape, size: Count, spacing: Spacing) {
  var rng = random.new(u64(spacing))
  list = draw(shape, size, spacing, edit rng)
  order = Permutation.from_list(list, spacing)
  verify_fits(order, () => Permutation.from_list(list, spacing))
  verify_fits(order.then(order), () => order.then(order))
  bytes = order.to_bytes()
  verify_fits(order, () => Permutation.from_bytes(bytes))
}

fn main() {
  // This is just past a size where a list of bits would double its room.
  size = 2_097_252
  for spacing in spacings {
    for shape in Shape.all { make_in_each_way(shape, size, spacing) }
    verify_fits(Permutation.identity(size, spacing), () => Permutation.identity(size, spacing))
  }

  tasks.isolated(tasks.Limits { memory: 33_398_512 + 3_750_000 }, f: () => build_a_rotation())
}
