// Where each key's value is, and why it can still be found after another key is added or removed.

part of sparse

spec fn block_end(keys: RankedSet, block: Int) -> Int { min((block + 1) * block_size, keys.limit) }

spec fn keys_in_block(keys: RankedSet, block: Int) -> Int {
  opaque

  keys.held_in(block * block_size, block_end(keys, block))
}

// Where a key's value is in its block, or would be.
spec fn slot(keys: RankedSet, key: Int) -> Int {
  opaque

  keys.held_in(key / block_size * block_size, key)
}

spec fn stored(keys: RankedSet, blocks: [Packed], key: Int) -> Int {
  if 0 <= key / block_size < blocks.size { blocks[key / block_size].at(slot(keys, key)) } else { 0 }
}

spec fn has_a_slot_for_each_key(keys: RankedSet, blocks: [Packed]) -> Bool {
  blocks.size == keys.limit.ceil_div(block_size)
    and every i, block in blocks { block.size == keys_in_block(keys, i) }
}

proof fn slots_are_in_order(keys: RankedSet, key: Int) {
  require 0 <= key < keys.limit
  claim every other in 0..keys.limit {
    if keys.holds(other) and other / block_size == key / block_size {
      0 <= slot(keys, other) < keys_in_block(keys, key / block_size)
        and (other >= key or slot(keys, other) < slot(keys, key))
        and (other <= key or slot(keys, key) + Int(keys.holds(key)) <= slot(keys, other))
    }
  }
}

// Only the later keys of the same block move, by one slot.
proof fn slots_after_toggle(keys: RankedSet, before: RankedSet, key: Int) {
  spec change = Int(keys.holds(key)) - Int(before.holds(key))

  require 0 <= key < keys.limit, keys.limit == before.limit
  require every other in 0..keys.limit { other == key or keys.holds(other) == before.holds(other) }

  claim every other in 0..keys.limit {
    slot(keys, other)
      == slot(before, other)
        + if other > key and other / block_size == key / block_size { change } else { 0 }
  } by {
    ranked.count_after_edit(keys, before, key, other / block_size * block_size, other)
  }

  claim every block in 0..keys.limit.ceil_div(block_size) {
    keys_in_block(keys, block)
      == keys_in_block(before, block) + if block == key / block_size { change } else { 0 }
  }
}

proof fn slots_ignore_an_absent_last_key(longer: RankedSet, shorter: RankedSet) {
  require longer.limit == shorter.limit + 1, not longer.holds(shorter.limit)
  require every key in 0..shorter.limit { longer.holds(key) == shorter.holds(key) }
  claim every key in 0..shorter.limit { slot(longer, key) == slot(shorter, key) }

  claim every block in 0..longer.limit.ceil_div(block_size) {
    keys_in_block(longer, block) == keys_in_block(shorter, block)
  }
}

// Each number in a block is some key's value.
proof fn blocks_fit_their_values(map: SparseMap, width: Width) {
  require every key in 0..map.keys.limit { map.at(key) < 1 << width }
  claim every i, block in map.blocks { block.fits_in(width) } by {
    first_slots_fit(map, width, i, block_end(map.keys, i))
  }
}

proof fn first_slots_fit(map: SparseMap, width: Width, block: Int, end: Int) {
  require every key in 0..map.keys.limit { map.at(key) < 1 << width }
  require 0 <= block < map.blocks.size, 0 <= end <= block_end(map.keys, block)
  decreases end
  claim every index in 0..map.keys.held_in(block * block_size, end) {
    map.blocks[block].at(index) < 1 << width
  }

  if end > block * block_size {
    first_slots_fit(map, width, block, end - 1)
    prove if map.holds(end - 1) {
      map.at(end - 1) == map.blocks[block].at(map.keys.held_in(block * block_size, end - 1))
    }
  }
}

spec fn are_bounded(blocks: [Packed]) -> Bool {
  blocks.size <= packed.max_count / block_size
    and every block in blocks { block.size <= block_size }
}

// So their total can't overflow.
proof fn bytes_are_bounded(blocks: [Packed]) {
  require are_bounded(blocks)
  claim every block in blocks { block_bytes(block) <= block_size * 8 }
  claim blocks.sum(block => block_bytes(block)) <= blocks.size * block_size * 8
}
