// Laws about several calls. This file is only here for its proofs, and users can't import it.

import ./permutation { Permutation }

// `backward` claims the other direction for itself.
pub proof fn backward_undoes_forward(order: Permutation, item: Size) {
  require item < order.size()
  claim order.backward(order.forward(item)) == item
}

// No two items go to the same position, so neither can overwrite the other.
pub proof fn no_position_is_shared(order: Permutation, a: Size, b: Size) {
  require a < b < order.size()
  claim order.forward(a) != order.forward(b)
}

pub fn apply_then_undo(order: Permutation, edit names: [Text]) {
  claim fails == (names.size != order.size())
  claim names == old names

  order.apply(edit names)
  order.undo(edit names)
}

pub fn undo_then_apply(order: Permutation, edit numbers: [Int]) {
  claim fails == (numbers.size != order.size())
  claim if succeeds {
    every item in 0..order.size() {
      numbers[order.forward(item)] == (old numbers)[order.forward(item)]
    }
  }

  order.undo(edit numbers)
  order.apply(edit numbers)
}

pub fn apply_loses_nothing(order: Permutation, edit numbers: [Int]) {
  claim fails == (numbers.size != order.size())
  claim if succeeds {
    every number in old numbers { numbers.has(number) }
  }

  order.apply(edit numbers)
}

// each_cycle's own claims are about its helper's calls. This is what a closure really gets.
pub fn outlines(order: Permutation) -> List<(Int, Int)> {
  claim never panics
  claim terminates
  claim every (start, length) in result {
    start == order.cycle_start(start) and length == order.cycle_length(start)
  }

  claim every start in 0..order.size() {
    start != order.cycle_start(start) or any outline in result { outline.0 == start }
  }

  var found = List<(Int, Int)>()
  order.each_cycle((start, length) => found.push((start, length)))
  found
}
