// Laws about several calls. This file is only here for its proofs, and users can't import it.

import ./permutation { Permutation, Spacing }

// `backward` claims the other direction for itself.
pub proof fn backward_undoes_forward(order: Permutation, item: Size) {
  require item < order.size()
  claim order.backward(order.forward(item)) == item
}

// No two items go to the same position, so neither can overwrite the other.
pub proof fn no_position_is_shared(order: Permutation, a: Size, b: Size) {
  require a < b < order.size()
  claim order.forward(a) != order.forward(b)
}

// A list that has each position once is never refused.
pub proof fn accepts_every_permutation(list: [Int], spacing: Spacing) {
  require every i, position in list {
    0 <= position < list.size and every j in 0..i { list[j] != position }
  }

  claim Permutation.from_list(list, spacing) succeeds

  pigeonhole_in_range(list, position => position, 0, list.size)
}

// The main promise, from the caller's side: whatever was swapped, the item is found in time.
pub fn finds_item_after_swaps(edit order: Permutation, swaps: [(Size, Size)], item: Size) -> Bool {
  require item < order.size(), every (a, b) in swaps { a < order.size() and b < order.size() }
  claim never panics
  claim terminates
  claim result

  spacing = order.spacing()
  for (a, b) in swaps { order.swap(a, b) }
  position = order.forward(item)
  order.backward(position) == item and order.backward_steps(position) <= spacing
}

// Adding an item and dropping it straight away leaves an equal permutation.
pub fn add_then_drop(edit order: Permutation) -> Bool {
  require order.size() < 1 << 48
  claim never panics
  claim terminates
  claim result and order.spacing() == (old order).spacing()

  before = copy order
  item = order.add()
  order.drop() == item and order == before
}

// A user who has rearranged a list can follow a drop by its answer alone. Just the dropped item
// leaves their list, and each of the others is still where `forward` says.
pub fn follows_a_drop(edit order: Permutation, items: [Int], edit arranged: List<Int>) {
  require items.size == arranged.size == order.size()
  require every item in 0..order.size() { arranged[order.forward(item)] == items[item] }
  claim never panics
  claim arranged.size == order.size() == max(items.size - 1, 0)
  claim every item in 0..order.size() { arranged[order.forward(item)] == items[item] }

  if order.drop() is some(freed) { arranged.swap_remove(freed) }
}

pub fn apply_then_undo(order: Permutation, edit names: [Text]) {
  claim fails == (names.size != order.size())
  claim names == old names

  order.apply(edit names)
  order.undo(edit names)
}

pub fn undo_then_apply(order: Permutation, edit numbers: [Int]) {
  claim fails == (numbers.size != order.size())
  claim if succeeds {
    every item in 0..order.size() {
      numbers[order.forward(item)] == (old numbers)[order.forward(item)]
    }
  }

  order.undo(edit numbers)
  order.apply(edit numbers)
}

pub fn apply_loses_nothing(order: Permutation, edit numbers: [Int]) {
  claim fails == (numbers.size != order.size())
  claim if succeeds {
    every number in old numbers { numbers.has(number) }
  }

  order.apply(edit numbers)
}

// each_cycle's own claims are about its helper's calls. This is what a closure really gets.
pub fn outlines(order: Permutation) -> List<(Int, Int)> {
  claim never panics
  claim terminates
  claim every (start, length) in result {
    start == order.cycle_start(start) and length == order.cycle_length(start)
  }

  claim every start in 0..order.size() {
    start != order.cycle_start(start) or any outline in result { outline.0 == start }
  }

  // Lowest first, so none is reported twice.
  claim every i in 1..result.size { result[i - 1].0 < result[i].0 }

  var found = List<(Int, Int)>()
  order.each_cycle((start, length) => found.push((start, length)))
  found
}

// Whatever pieces are loaded, they're refused, or else the main promise holds after more swaps.
pub fn loaded_finds_item(pieces: [List<u8>], swaps: [(Size, Size)], item: Size) -> Bool {
  claim never panics
  claim terminates
  claim result

  var given: Size = 0
  var order = Permutation.load(() => {
    if given >= pieces.size { return none }
    given += 1
    pieces[given - 1]
  }) catch _ {
    return true
  }

  if item >= order.size() or swaps.any(((a, b)) => max(a, b) >= order.size()) { return true }
  finds_item_after_swaps(edit order, swaps, item)
}

// Loading ends when the bytes do, even if empty pieces follow for ever.
pub fn load_without_an_end(pieces: [List<u8>]) -> Permutation {
  claim never panics
  claim terminates
  claim fails

  var given: Size = 0
  Permutation.load(() => {
    if given >= pieces.size { return [] }
    given += 1
    pieces[given - 1]
  })
}

// The round trip, from the caller's side.
pub fn loads_what_was_saved(order: Permutation, position: Size) -> Bool {
  claim never panics
  claim terminates
  claim succeeds and result

  loaded = Permutation.from_bytes(order.to_bytes())
  proof permutation.copies_look_alike(loaded, order)
  loaded == order
    and loaded.spacing() == order.spacing()
    and loaded.shortcut_count() == order.shortcut_count()
    and (position >= order.size()
      or loaded.backward_steps(position) == order.backward_steps(position))
    and loaded.to_bytes() == order.to_bytes()
}
