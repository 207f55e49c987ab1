// A map from a few positions to other positions. It takes one bit for each position, and a packed
// number for each that has a value.

import ./packed { Count, Packed, Width }
import ./ranked { RankedSet }

part proofs/sparse

// A larger block spreads its overhead further, but has more bits to count in each lookup and more
// values to move in each edit.
const block_size = 2048

// What a block takes besides its words: its three fields, of which one is a List.
const block_header_bytes = 40

// Each block has the values of its own keys, in order, so an edit only moves its neighbors.
pub type SparseMap {
  pub readonly keys: RankedSet,
  blocks: List<Packed>,
  width: Width,
  key_count: Size,
  value_bytes: Size,
}
  claim has_a_slot_for_each_key(@keys, @blocks)
  claim @keys.limit <= 1 << @width and every block in @blocks { block.width == @width }
  claim @key_count == @keys.held_in(0, @keys.limit)
  claim @value_bytes == @blocks.sum(block => block_bytes(block))

// Returns an empty map, for keys and values that are below `limit`.
pub fn SparseMap.new(limit: Count) -> SparseMap {
  claim never panics
  claim result.keys.limit == limit and every key in 0..limit { not result.holds(key) }

  SparseMap.zeros(RankedSet.new(limit))
}

// Returns a map in which each of these keys has the value 0. Each block is made at its full size.
pub fn SparseMap.zeros(take keys: RankedSet) -> SparseMap {
  claim never panics
  claim identical(result.keys, old keys)

  width = packed.width_below(keys.limit)
  blocks = List.filled_by(keys.limit.ceil_div(block_size), block => {
    end = min((block + 1) * block_size, keys.limit)
    Packed.zeros(keys.count_in(block * block_size, end), width)
  })

  (key_count, value_bytes) = (keys.count_in(0, keys.limit), bytes_in(blocks))
  SparseMap { keys, blocks, width, key_count, value_bytes }
}

// What claims say in place of `has`.
pub spec fn SparseMap.holds(self, key: Int) -> Bool { @keys.holds(key) }

// What claims say in place of `get`. It's -1 if the key has no value.
pub spec fn SparseMap.at(self, key: Int) -> Int {
  opaque

  claim if @holds(key) { result >= 0 } else { result == -1 }

  if @holds(key) { stored(@keys, @blocks, key) } else { -1 }
}

pub spec fn SparseMap.is_same_except(self, before: SparseMap, key: Int) -> Bool {
  @keys.limit == before.keys.limit
    and (every other in 0..@keys.limit { other == key or @holds(other) == before.holds(other) })
    and every other in 0..@keys.limit { other == key or @at(other) == before.at(other) }
}

pub spec fn SparseMap.is_same_below(self, other: SparseMap, limit: Int) -> Bool {
  (every key in 0..limit { @holds(key) == other.holds(key) })
    and every key in 0..limit { @at(key) == other.at(key) }
}

pub inline fn SparseMap.has(self, key: Size) -> Bool {
  require key < @keys.limit
  claim result == @holds(key)

  @keys.has(key)
}

pub fn SparseMap.get(self, key: Size) -> Size {
  require key < @keys.limit, @has(key)
  claim never panics
  claim result == @at(key)
  claim Packed.get.calls.size == 1

  @blocks[key / block_size].get(@index_in_block(key))
}

pub fn SparseMap.put(edit self, key: Size, value: Size) {
  require key < @keys.limit and value < @keys.limit
  claim never panics
  claim @holds(key) and @at(key) == value
  claim @is_same_except(old self, key)

  proof slots_are_in_order(@keys, key)
  index = @index_in_block(key)
  if @has(key) {
    @blocks[key / block_size].set(index, value)
  } else {
    proof bytes_are_bounded(@blocks)
    edit block = @blocks[key / block_size]
    before = block_bytes(block)
    block.insert(index, value)
    @value_bytes += block_bytes(block) - before
    @keys.toggle(key)
    @key_count += 1
    proof slots_after_toggle(@keys, old @keys, key)
  }
}

// Does nothing if the key has no value.
pub fn SparseMap.remove(edit self, key: Size) {
  require key < @keys.limit
  claim never panics
  claim not @holds(key)
  claim @is_same_except(old self, key)

  if not @has(key) { return }
  proof slots_are_in_order(@keys, key)
  index = @index_in_block(key)
  edit block = @blocks[key / block_size]
  before = block_bytes(block)
  block.remove(index)
  @value_bytes -= before - block_bytes(block)
  @keys.toggle(key)
  @key_count -= 1
  proof slots_after_toggle(@keys, old @keys, key)
}

// Raises the limit by one. The new key has no value.
pub fn SparseMap.add_last(edit self) {
  require @keys.limit < packed.max_count
  claim never panics
  claim @keys.limit == old @keys.limit + 1 and not @holds(old @keys.limit)
  claim @is_same_below(old self, old @keys.limit)

  if @keys.limit == 1 << @width { @widen() }
  proof bytes_are_bounded(@blocks)
  if @keys.limit % block_size == 0 {
    empty = Packed.zeros(0, @width)
    @value_bytes += block_bytes(empty)
    @blocks.push(empty)
  }

  @keys.add_last()
  proof slots_ignore_an_absent_last_key(@keys, old @keys)
}

// Removes the highest key and lowers the limit by one. It keeps the room and the width.
pub fn SparseMap.drop_last(edit self) {
  require @keys.limit > 0
  claim never panics
  claim @keys.limit == old @keys.limit - 1 and @is_same_below(old self, @keys.limit)

  @remove(@keys.limit - 1)
  spec longer = @keys
  @keys.drop_last()
  proof slots_ignore_an_absent_last_key(longer, @keys)
  if @keys.limit % block_size == 0 {
    empty = @blocks.remove(@blocks.size - 1)
    @value_bytes -= block_bytes(empty)
  }
}

// Gives back the kept room, and any bits that the values no longer need.
pub fn SparseMap.trim(edit self) {
  proved require every key in 0..@keys.limit { @at(key) < @keys.limit }
  claim never panics
  claim @keys.limit == old @keys.limit and @is_same_below(old self, @keys.limit)

  width = packed.width_below(@keys.limit)
  proof blocks_fit_their_values(self, width)
  for edit block in @blocks { block.trim(width) }
  (@width, @value_bytes) = (width, bytes_in(@blocks))
  @blocks.shrink_to_fit()
  @keys.trim()
  prove every i, block in @blocks { block.is_same_as((old @blocks)[i]) }
}

pub fn SparseMap.count(self) -> Size {
  claim result == range_list(0, @keys.limit).count(key => @holds(key))

  @key_count
}

// What it takes with its kept room.
pub fn SparseMap.memory_bytes(self, room: Count) -> Int {
  room.ceil_div(block_size) * (block_size / 8 + block_header_bytes) + @value_bytes
}

// Gives each value one more bit.
fn SparseMap.widen(edit self) {
  require @width < 48
  claim never panics
  claim @width == old @width + 1 and identical(@keys, old @keys)
  claim @is_same_below(old self, @keys.limit)

  @width += 1
  for edit block in @blocks { block.widen(@width) }
  @value_bytes = bytes_in(@blocks)
}

fn SparseMap.index_in_block(self, key: Size) -> Int {
  require key < @keys.limit
  claim result == slot(@keys, key)

  @keys.count_in(key / block_size * block_size, key)
}

// A block keeps no room beyond its size.
fn block_bytes(block: Packed) -> Int { block.memory_bytes(block.size) }

fn bytes_in(blocks: [Packed]) -> Size {
  proved require are_bounded(blocks)
  claim never panics
  claim result == blocks.sum(block => block_bytes(block))

  blocks.sum(block => block_bytes(block))
}
