// What several modules' tests have in common. test/lists.stet makes their lists, and model.tests
// says what the answers should be.

import ./packed { Packed }

// A closure's own failure, which the package should pass on.
pub data DiskFailed {}

pub fn pack(list: [Int]) -> Packed {
  var next = Packed.zeros(list.size, packed.width_below(list.size))
  for item, position in list { next.set(item, position) }
  next
}
