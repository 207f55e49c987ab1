// What the scripts have in common.

import runtime
import tasks

// The runtime counts whole pages of 8 KB, and each size of block has some that are partly used.
pub const allocator_bytes = 128 << 10

// This is large enough to be scouted, and just past a size where a set of bits would double.
pub const large_size = (1 << 21) + 100

pub fn verify(is_true: Bool, what: Str) {
  if not is_true { panic("wrong: {what}") }
}

// The runtime only says what memory is left if there's a limit.
pub fn memory_left() -> Int {
  runtime.read(:memory_left) else panic("the script sets a memory limit")
}

// Fails if `work` ever needs more than this much memory.
pub fn with_limit<E: Copy>(bytes: Int, work: concurrent fn() fails E) {
  tasks.isolated(tasks.Limits { memory: bytes }, f: () => work())
}

// Allows `work` what it keeps, and only README.md's three more bits for each of `size` items.
pub fn in_little_room<E: Copy>(kept_bytes: Int, size: Int, work: concurrent fn() fails E) {
  with_limit(kept_bytes + size * 3 / 8, () => work())
}
