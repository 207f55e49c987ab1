// Drops items where there's no memory for a second table.

import random
import ../permutation { Permutation, Spacing }
import ./lists { Shape, draw }
import ./support { memory_left, verify, with_limit }

const spacings: List<Spacing> = [3, 16]

// A limit that's only there for memory_left's sake.
const roomy = 1 << 28

fn drop_a_whole_cycle() {
  var order = Permutation.from_fn(8_000_000, item => (item + 1) % 8_000_000)
  for drops in 1..=8_000_000 {
    verify(order.drop() == 0, "a drop's answer")
    if drops == 1_000_001 {
      verify(order.size() == 6_999_999 and order.forward(6_999_998) == 0, "what's left")
    }
  }

  verify(order.size() == 0, "the last size")
}

fn widen_and_drop() -> Permutation {
  var order = Permutation.identity(8_388_608)
  for _ in 0..1_000_000 { order.add() }
  for _ in 0..3_000_000 { order.drop() }
  verify(is_identity(order, 6_388_608), "what's left")
  order
}

fn get_the_room_back() {
  before = memory_left()
  var order = widen_and_drop()
  while order.size() > 1_000_000 { order.drop() }

  // The adds left up to a 32nd spare, which isn't reported.
  (held, reported) = (before - memory_left(), order.memory_bytes())
  verify(reported <= held <= reported + reported / 25, "the room that's reported as kept")
  order.trim()
  verify(order.memory_bytes() <= before - memory_left() < 4_000_000, "the memory after a trim")
  verify(is_identity(order, 1_000_000), "what's left")
}

fn is_identity(order: Permutation, size: Int) -> Bool {
  order.size() == size and every item in 0..size { order.forward(item) == item }
}

// Fills all but `bytes` of the memory that's left while `work` runs.
fn with_only(bytes: Int, work: fn()) {
  ballast = List.filled(memory_left() - bytes, u8(0))
  verify(memory_left() <= bytes, "the room that the ballast leaves")
  work()
  verify(ballast[bytes] == 0, "the ballast")
}

// Drops every item, in drawn runs with adds and swaps between them. Each run has only the room that
// its last drop may borrow: three bits an item and a megabyte.
fn drop_through_a_drawn_history(shape: Shape, spacing: Spacing) {
  var rng = random.new(u64(spacing))
  var order = Permutation.from_list(draw(shape, 1 << 20, spacing, edit rng), spacing)
  while order.size() > 0 {
    for _ in 0..rng.below(20_000) {
      item = order.add()
      order.swap(item, rng.below(item))
    }

    left = max(order.size() - rng.below(400_000), 0)
    with_only(left * 3 / 8 + 1_000_000, () => while order.size() > left { order.drop() })
  }
}

fn main() {
  for spacing in spacings {
    for shape in Shape.all {
      with_limit(roomy, () => drop_through_a_drawn_history(shape, spacing))
    }
  }

  with_limit(30_000_000, () => drop_a_whole_cycle())
  with_limit(36_000_000, () => { _ = widen_and_drop() })
  with_limit(roomy, () => get_the_room_back())
}
