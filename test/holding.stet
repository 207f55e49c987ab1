// Asks the runtime how much memory a permutation really holds, since memory_bytes can't see room
// that a list keeps spare.

import random
import ../permutation { Permutation, Spacing }
import ./support { allocator_bytes, memory_left, verify, with_limit }

const width = 18
const size = 1 << width
const table_bytes = size * width / 8

// Each divides the size, so it can be a grid's number of rows.
const spacings: List<Spacing> = [1, 2, 4, 16, 64]

// Counts down each column of a grid in turn, starting from some row.
fn cell(step: Int, rows: Int, first_row: Int) -> Int {
  (first_row + step) % rows * (size / rows) + step / rows
}

// A cycle that runs down the columns of 16 rows has its shortcuts crowded into one of them.
fn crowd_each_row_in_turn() {
  before = memory_left()
  var order = Permutation.identity(size)
  for row in 0..16 {
    for step in 1..size { order.swap(cell(step - 1, 16, row), cell(step, 16, row)) }
    for step in reverse 1..size { order.swap(cell(step - 1, 16, row), cell(step, 16, row)) }
  }

  held = before - memory_left()
  verify(order.shortcut_count() == 0, "the identity has {order.shortcut_count()} shortcuts")
  verify(held <= table_bytes * 3 / 2, "it holds {held} bytes, with a table of {table_bytes}")
}

// Each of these moves much of the permutation at once.
type Rework = rebuild | compose | shuffle | crowd | send_some_home | send_all_home

fn send_home(edit order: Permutation, below: Int) {
  for item in 0..below { order.swap(item, order.backward(item)) }
}

fn make(rework: Rework, edit order: Permutation, edit rng: random.Rng) {
  match rework {
    :rebuild => {
      stride = rng.below(size)
      order = Permutation.from_fn(size, item => (item + stride) % size, order.spacing())
    }
    :compose => order = order.then(order)
    :shuffle => for _ in 0..rng.below(size) { order.swap(rng.below(size), rng.below(size)) }
    :crowd => {
      send_home(edit order, size)
      (rows, row) = (order.spacing(), rng.below(order.spacing()))
      for step in 1..size { order.swap(cell(step - 1, rows, row), cell(step, rows, row)) }
    }
    :send_some_home => send_home(edit order, rng.below(size))
    :send_all_home => send_home(edit order, size)
  }
}

// What a permutation holds depends on the shortcuts that it has now, whatever it had before.
fn follow_a_drawn_history(spacing: Spacing) {
  before = memory_left()
  var order = Permutation.identity(size, spacing), rng = random.new(u64(spacing))
  for _ in 0..24 {
    rework = Rework.all[rng.below(Rework.all.size)]
    make(rework, edit order, edit rng)

    // These are README.md's figures: the table, the shortcuts, and 1.2 bits for each item.
    needed = table_bytes + order.shortcut_count() * width / 8 + size * 12 / 80
    (held, reported) = (before - memory_left(), order.memory_bytes())
    when = "after {rework} at spacing {spacing}, it needs {needed}"
    verify(needed <= held <= needed + allocator_bytes, "{when} and holds {held}")
    verify((reported - needed).abs() <= needed / 100, "{when} and reports {reported}")
  }
}

// Spare room stays small on the way up. On the way down it's reported, until a trim gives it back.
fn grow_and_shrink(spacing: Spacing) {
  before = memory_left()
  var order = Permutation.identity(0, spacing), rng = random.new(u64(spacing)), room = 0
  for step in 0..4 * size {
    if step < 2 * size {
      item = order.add()
      order.swap(item, rng.below(item + 1))
      room = order.size()
    } else {
      order.drop()
    }

    if order.size() % 4096 != 1 { continue }
    if step >= 2 * size and rng.below(16) == 0 {
      order.trim()
      room = order.size()
    }

    bits = u64(room - 1).bit_width()
    needed = (room + order.shortcut_count()) * bits / 8 + room * 12 / 80
    (held, reported) = (before - memory_left(), order.memory_bytes())
    when = "at step {step} and spacing {spacing}, it holds {held}"
    verify(held <= needed + needed / 25 + allocator_bytes, "{when} and needs {needed}")
    misreported = (held - reported).abs()
    verify(misreported <= reported / 25 + allocator_bytes, "{when} and reports {reported}")
  }
}

fn main() {
  roomy = 1 << 26
  for spacing in spacings {
    with_limit(roomy, () => follow_a_drawn_history(spacing))
    with_limit(roomy, () => grow_and_shrink(spacing))
  }

  with_limit(roomy, () => crowd_each_row_in_turn())
}
