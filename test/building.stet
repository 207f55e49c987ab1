// Builds and composes with room for the result, and only README.md's three more bits an item.

import random
import ../permutation { Count, Permutation, Spacing }
import ./lists { Shape, draw, rotation }
import ./support { in_little_room, large_size, verify }

pub const spacings: List<Spacing> = [3, 4, 16]

fn build_a_long_rotation() {
  (size, bytes) = (10_000_000, 33_398_512)
  in_little_room(bytes, size, () => {
    order = Permutation.from_fn(size, item => (item + size - 1000) % size)
    verify(order.memory_bytes() == bytes, "what a rotation holds")
    verify(order.forward(0) == 9_999_000 and order.backward(0) == 1000, "its lookups")
  })
}

fn make_in_each_way(list: [Int], spacing: Spacing) {
  order = Permutation.from_list(list, spacing)
  (kept, size) = (order.memory_bytes(), order.size())
  in_little_room(kept, size, () => {
    verify(Permutation.from_list(list, spacing) == order, "from_list")
  })

  twice = order.then(order)
  in_little_room(twice.memory_bytes(), size, () => verify(order.then(order) == twice, "then"))
  bytes = order.to_bytes()
  in_little_room(kept, size, () => verify(Permutation.from_bytes(bytes) == order, "from_bytes"))
}

pub fn make_a_drawn_shape(shape: Shape, size: Count, spacing: Spacing) {
  var rng = random.new(u64(spacing))
  make_in_each_way(draw(shape, size, spacing, edit rng), spacing)
}

fn make_the_identity(spacing: Spacing) {
  order = Permutation.identity(large_size, spacing)
  in_little_room(order.memory_bytes(), large_size, () => {
    verify(Permutation.identity(large_size, spacing) == order, "the identity")
  })
}

fn main() {
  for spacing in spacings {
    for shape in Shape.all { make_a_drawn_shape(shape, large_size, spacing) }
    make_in_each_way(rotation(large_size), spacing)
    make_the_identity(spacing)
  }

  build_a_long_rotation()
}
