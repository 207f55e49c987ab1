// Limits the memory that calls borrow while they run. building.stet does so for making a
// permutation, and dropping.stet for drops.

import streams
import ../permutation { Permutation }
import ./lists { rotation }
import ./support { in_little_room, large_size, verify, with_limit }

fn walk_and_rearrange(order: Permutation) {
  in_little_room(0, large_size, () => order.each_cycle((_, _) => {}))
  item_bytes = large_size
  in_little_room(item_bytes, large_size, () => {
    var items = List.filled_by(large_size, item => u8.wrap(item))
    order.apply(edit items)
    order.undo(edit items)
    verify(items[1] == 1, "the item that undo brought back")
  })
}

// These may borrow a megabyte more, but a quarter of that is enough.
fn save_and_load(order: Permutation) {
  (bytes, piece_bytes) = (order.to_bytes(), 250_000)
  with_limit(piece_bytes, () => order.save(_ => {}))
  in_little_room(order.memory_bytes() + piece_bytes, large_size, () => {
    var at: Size = 0
    verify(Permutation.load(() => streams.next_from(bytes, edit at)) == order, "what's loaded")
  })
}

// The table takes one of the three bits for good, and isn't copied.
fn widen() {
  in_little_room(Permutation.identity(1 << 21).memory_bytes(), large_size, () => {
    var order = Permutation.identity(1 << 21)
    while order.size() < large_size { order.add() }
  })
}

fn main() {
  order = Permutation.from_list(rotation(large_size))
  walk_and_rearrange(order)
  save_and_load(order)
  widen()
}
