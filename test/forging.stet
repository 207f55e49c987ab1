// Loads forged saves, which have to be refused before they can take much memory.

import crc
import ../permutation { BadSave, Permutation }
import ./support { allocator_bytes, in_little_room, large_size, verify, with_limit }

fn refusal_of(bytes: [u8]) -> BadSave? {
  _ = Permutation.from_bytes(bytes) catch BadSave(problem) { return problem }
  none
}

// A shortcut at every position would be a second table.
fn refuse_forged_marks() {
  order = Permutation.identity(large_size)
  var bytes = order.to_bytes()
  (marks_at, checksum_at) = (bytes.size - 8 - large_size.ceil_div(64) * 8, bytes.size - 8)
  bytes[marks_at..marks_at + large_size / 8].fill(0xff)
  bytes.store_le64(checksum_at, crc.crc32(0, bytes[..checksum_at]))
  in_little_room(order.memory_bytes(), large_size, () => {
    verify(refusal_of(bytes) == :damaged, "the answer to forged shortcuts")
  })
}

// A stated size gets room only as its bytes arrive.
fn refuse_a_false_size(stated: u64, arrived: Int) {
  var bytes = Permutation.identity(0).to_bytes()
  bytes.store_le64(16, stated)
  bytes.grow_to(arrived, 0)
  with_limit(17 * arrived + allocator_bytes, () => {
    verify(refusal_of(bytes) == :cut_short, "the answer to {stated} items in {arrived} bytes")
  })
}

fn main() {
  refuse_forged_marks()
  for bits in 20..=48 {
    for arrived in [199, 1_000_000] { refuse_a_false_size(u64(1) << bits, arrived) }
  }
}
