// Drops items where there's no memory for a second table.

import tasks
import ../permutation { Permutation }

fn verify(is_true: Bool, what: Str) {
  if not is_true { panic("wrong: {what}") }
}

fn drop_a_whole_cycle() {
  var order = Permutation.from_fn(8_000_000, item => (item + 1) % 8_000_000)
  for drops in 1..=8_000_000 {
    verify(order.drop() == 0, "a drop's answer")
    if drops == 1_000_001 {
      verify(order.size() == 6_999_999 and order.forward(6_999_998) == 0, "what's left")
    }
  }

  verify(order.size() == 0, "the last size")
}

fn widen_and_drop() -> Permutation {
  var order = Permutation.identity(8_388_608)
  for _ in 0..1_000_000 { order.add() }
  for _ in 0..3_000_000 { order.drop() }
  verify(is_identity(order, 6_388_608), "what's left")
  order
}

fn is_identity(order: Permutation, size: Int) -> Bool {
  order.size() == size and every item in 0..size { order.forward(item) == item }
}

fn main() {
  tasks.isolated(tasks.Limits { memory: 30_000_000 }, f: () => drop_a_whole_cycle())
  tasks.isolated(tasks.Limits { memory: 36_000_000 }, f: () => { _ = widen_and_drop() })
}
