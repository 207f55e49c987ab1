// Asks the runtime how much memory a permutation really holds, since memory_bytes can't see room
// that a list keeps spare.

import crc
import random
import streams
import tasks
import ../permutation { BadSave, Permutation, Spacing }
import ./support { memory_left }

const width = 18
const size = 1 << width
const table_bytes = size * width / 8

// Each divides the size, so it can be a grid's number of rows.
const spacings: List<Spacing> = [1, 2, 4, 16, 64]

// The runtime counts whole pages of 8 KB, and each size of block has some that are partly used.
const allocator_bytes = 128 << 10

// Counts down each column of a grid in turn, starting from some row.
fn cell(step: Int, rows: Int, first_row: Int) -> Int {
  (first_row + step) % rows * (size / rows) + step / rows
}

// A cycle that runs down the columns of 16 rows has its shortcuts crowded into one of them.
fn crowd_each_row_in_turn() {
  before = memory_left()
  var order = Permutation.identity(size)
  for row in 0..16 {
    for step in 1..size { order.swap(cell(step - 1, 16, row), cell(step, 16, row)) }
    for step in reverse 1..size { order.swap(cell(step - 1, 16, row), cell(step, 16, row)) }
  }

  held = before - memory_left()
  if order.shortcut_count() != 0 or held > table_bytes * 3 / 2 {
    panic(
      "it holds {held} bytes, with {order.shortcut_count()} shortcuts and a table of {table_bytes}"
    )
  }
}

type Change = rebuild | compose | shuffle | crowd | send_some_home | send_all_home

fn send_home(edit order: Permutation, below: Int) {
  for item in 0..below { order.swap(item, order.backward(item)) }
}

fn make(change: Change, edit order: Permutation, edit rng: random.Rng) {
  match change {
    :rebuild => {
      stride = rng.below(size)
      order = Permutation.from_fn(size, item => (item + stride) % size, order.spacing())
    }
    :compose => order = order.then(order)
    :shuffle => for _ in 0..rng.below(size) { order.swap(rng.below(size), rng.below(size)) }
    :crowd => {
      send_home(edit order, size)
      (rows, row) = (order.spacing(), rng.below(order.spacing()))
      for step in 1..size { order.swap(cell(step - 1, rows, row), cell(step, rows, row)) }
    }
    :send_some_home => send_home(edit order, rng.below(size))
    :send_all_home => send_home(edit order, size)
  }
}

// What a permutation holds depends on the shortcuts that it has now, whatever it had before.
fn follow_a_drawn_history(spacing: Spacing) {
  before = memory_left()
  var order = Permutation.identity(size, spacing), rng = random.new(u64(spacing))
  for _ in 0..24 {
    change = Change.all[rng.below(Change.all.size)]
    make(change, edit order, edit rng)

    // These are README.md's figures: the table, the shortcuts, and 1.2 bits for each item.
    needed = table_bytes + order.shortcut_count() * width / 8 + size * 12 / 80
    (held, reported) = (before - memory_left(), order.memory_bytes())
    if not (needed <= held <= needed + allocator_bytes)
        or (reported - needed).abs() > needed / 100 {
      panic("after {change} at spacing {spacing}: needs {needed}, holds {held}, reports {reported}")
    }
  }
}

// Spare room stays small on the way up. On the way down it's reported, until a trim gives it back.
fn grow_and_shrink(spacing: Spacing) {
  before = memory_left()
  var order = Permutation.identity(0, spacing), rng = random.new(u64(spacing)), room = 0
  for step in 0..4 * size {
    if step < 2 * size {
      item = order.add()
      order.swap(item, rng.below(item + 1))
      room = order.size()
    } else {
      order.drop()
    }

    if order.size() % 4096 != 1 { continue }
    if step >= 2 * size and rng.below(16) == 0 {
      order.trim()
      room = order.size()
    }

    bits = u64(room - 1).bit_width()
    needed = (room + order.shortcut_count()) * bits / 8 + room * 12 / 80
    (held, reported) = (before - memory_left(), order.memory_bytes())
    if held > needed + needed / 25 + allocator_bytes
        or (held - reported).abs() > reported / 25 + allocator_bytes {
      panic("at step {step}, spacing {spacing}: needs {needed}, holds {held}, reports {reported}")
    }
  }
}

// This is large enough to be scouted, and just past a size where a set of bits doubles its room.
const large_size = (1 << 21) + 100

// Runs `work` with room for what it keeps, and only three more bits for each item.
fn in_little_room<E: Copy>(kept_bytes: Int, work: concurrent fn() fails E) {
  tasks.isolated(tasks.Limits { memory: kept_bytes + large_size * 3 / 8 }, f: () => work())
}

fn borrow_only_a_few_bits() {
  order = Permutation.from_fn(large_size, item => (item + 1) % large_size)
  bytes = order.memory_bytes()
  in_little_room(bytes, () => {
    _ = Permutation.from_fn(large_size, item => order.forward(item))
  })

  in_little_room(bytes, () => { _ = Permutation.identity(large_size) })
  in_little_room(bytes, () => { _ = order.then(order) })
  in_little_room(0, () => order.each_cycle((_, _) => {}))
  in_little_room(large_size, () => {
    var items = List.filled_by(large_size, item => u8.wrap(item))
    order.apply(edit items)
    order.undo(edit items)
    if items[1] != 1 { panic("undo didn't bring an item back") }
  })
}

// The table takes one of those bits for good, and isn't copied.
fn widen_in_little_room() {
  in_little_room(Permutation.identity(1 << 21).memory_bytes(), () => {
    var order = Permutation.identity(1 << 21)
    while order.size() < large_size { order.add() }
  })
}

// These may borrow a megabyte more, but a quarter of that is enough.
fn save_and_load_in_little_room() {
  order = Permutation.from_fn(large_size, item => (item + 1) % large_size)
  (bytes, piece_room) = (order.to_bytes(), 250_000)
  tasks.isolated(tasks.Limits { memory: piece_room }, f: () => order.save(_ => {}))
  in_little_room(order.memory_bytes() + piece_room, () => {
    var at: Size = 0
    if Permutation.load(() => streams.next_from(bytes, edit at)) != order {
      panic("it didn't load as it was saved")
    }
  })
}

// A shortcut at every position would be a second table.
fn refuse_forged_marks_in_little_room() {
  order = Permutation.identity(large_size)
  var bytes = order.to_bytes()
  (marks_at, checksum_at) = (bytes.size - 8 - large_size.ceil_div(64) * 8, bytes.size - 8)
  bytes[marks_at..marks_at + large_size / 8].fill(0xff)
  bytes.store_le64(checksum_at, crc.crc32(0, bytes[..checksum_at]))
  in_little_room(order.memory_bytes(), () => {
    _ = Permutation.from_bytes(bytes) catch BadSave.damaged { return }
    panic("forged shortcuts loaded")
  })
}

// A stated size gets room only as its bytes arrive.
fn refuse_a_false_size(stated: u64, arrived: Int) {
  var bytes = Permutation.identity(0).to_bytes()
  bytes.store_le64(16, stated)
  bytes.grow_to(arrived, 0)
  tasks.isolated(tasks.Limits { memory: 17 * arrived + allocator_bytes }, f: () => {
    _ = Permutation.from_bytes(bytes) catch BadSave.cut_short { return }
    panic("{arrived} bytes loaded as {stated} items")
  })
}

fn main() {
  limits = tasks.Limits { memory: 1 << 26 }
  for spacing in spacings {
    tasks.isolated(limits, f: () => follow_a_drawn_history(spacing))
    tasks.isolated(limits, f: () => grow_and_shrink(spacing))
  }

  tasks.isolated(limits, f: () => crowd_each_row_in_turn())
  borrow_only_a_few_bits()
  widen_in_little_room()
  save_and_load_in_little_room()
  refuse_forged_marks_in_little_room()
  for bits in 20..=48 {
    for arrived in [199, 1_000_000] { refuse_a_false_size(u64(1) << bits, arrived) }
  }
}
