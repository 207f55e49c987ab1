// What the scripts have in common.

import runtime

pub fn verify(is_true: Bool, what: Str) {
  if not is_true { panic("wrong: {what}") }
}

pub fn memory_left() -> Int {
  runtime.read(:memory_left) else panic("the script sets a memory limit")
}
