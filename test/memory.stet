// Asks the runtime how much memory a permutation really holds, since memory_bytes can't see room
// that a list keeps spare.

import runtime
import tasks
import ../permutation { Permutation }

const size = 1 << 18
const table_bytes = size * 18 / 8

fn memory_left() -> Int {
  runtime.read(:memory_left) else panic("main sets a memory limit")
}

// Counts down each column of a grid in turn, starting from some row.
fn cell(step: Int, rows: Int, first_row: Int) -> Int {
  (first_row + step) % rows * (size / rows) + step / rows
}

// A cycle that runs down the columns of 16 rows has its shortcuts crowded into one of them.
fn crowd_each_row_in_turn() {
  before = memory_left()
  var order = Permutation.identity(size)
  for row in 0..16 {
    for step in 1..size { order.swap(cell(step - 1, 16, row), cell(step, 16, row)) }
    for step in reverse 1..size { order.swap(cell(step - 1, 16, row), cell(step, 16, row)) }
  }

  held = before - memory_left()
  if order.shortcut_count() != 0 or held > table_bytes * 3 / 2 {
    panic(
      "it holds {held} bytes, with {order.shortcut_count()} shortcuts and a table of {table_bytes}"
    )
  }
}

fn main() {
  tasks.isolated(limits: tasks.Limits { memory: 1 << 26 }, () => crowd_each_row_in_turn())
}
