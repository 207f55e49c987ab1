// A map from a few positions to other positions. It takes one bit for each position, and a packed
// number for each that has a value.

import bitset { BitSet }
import ./packed { Count, Packed }

// A larger block spreads its overhead further, but has more bits to count in each lookup and more
// values to move in each edit.
const block_size = 2048

// What a block takes besides its words: its three fields, of which one is a List.
const block_header_bytes = 40

// Each block has the values of its own keys, in order, so an edit only moves its neighbors.
pub type SparseMap { keys: BitSet, blocks: List<Packed> }

// Returns an empty map, for keys and values that are below `limit`.
pub fn SparseMap.new(limit: Count) -> SparseMap {
  SparseMap {
    keys: BitSet.of_words(List.filled(limit.ceil_div(64), u64(0))),
    blocks: List.filled(limit.ceil_div(block_size), Packed.zeros(0, packed.width_below(limit))),
  }
}

pub inline fn SparseMap.has(self, key: Size) -> Bool { @keys.has(key) }

pub fn SparseMap.get(self, key: Size) -> Size {
  require @has(key)

  @blocks[key / block_size].get(@index_in_block(key))
}

pub fn SparseMap.put(edit self, key: Size, value: Size) {
  index = @index_in_block(key)
  edit block = @blocks[key / block_size]
  if @keys.add(key) { block.insert(index, value) } else { block.set(index, value) }
}

// Does nothing if the key has no value.
pub fn SparseMap.remove(edit self, key: Size) {
  if not @keys.remove(key) { return }
  index = @index_in_block(key)
  @blocks[key / block_size].remove(index)
}

pub fn SparseMap.count(self) -> Size { @keys.count() }

pub fn SparseMap.memory_bytes(self) -> Int {
  @blocks.sum(block => block_size / 8 + block_header_bytes + block.memory_bytes())
}

fn SparseMap.index_in_block(self, key: Size) -> Int { @keys.count_in(key - key % block_size, key) }
