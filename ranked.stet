// A set of positions, at one bit each, that can count its members in a range. So can BitSet, but
// proofs don't know what its counts give.

import ./packed { Count, Offset }

part proofs/ranked

pub type RankedSet { pub readonly words: List<u64>, pub readonly limit: Count }
  claim @words.size == @limit / 64 + 1

// Returns an empty set, for positions that are below `limit`.
pub fn RankedSet.new(limit: Count) -> RankedSet {
  claim result.limit == limit and every position in 0..limit { not result.holds(position) }

  RankedSet { words: List.filled(limit / 64 + 1, u64(0)), limit }
}

// `words` has a bit for each position, lowest first.
pub fn RankedSet.from_words(take words: List<u64>, limit: Count) -> RankedSet {
  require words.size == limit.ceil_div(64)

  words.grow_to(limit / 64 + 1, 0)
  RankedSet { words, limit }
}

// What claims say in place of `has`.
pub spec fn RankedSet.holds(self, position: Int) -> Bool {
  opaque

  0 <= position < @words.size * 64 and has_bit(@words[position / 64], position % 64)
}

pub spec fn RankedSet.is_same_as(self, other: RankedSet) -> Bool {
  @limit == other.limit
    and every position in 0..@limit { @holds(position) == other.holds(position) }
}

// How many members are in `from..to`.
pub spec fn RankedSet.held_in(self, from: Int, to: Int) -> Int {
  decreases max(to - from, 0)
  claim 0 <= result <= max(to - from, 0)

  if to <= from { 0 } else { @held_in(from, to - 1) + Int(@holds(to - 1)) }
}

pub inline fn RankedSet.has(self, position: Size) -> Bool {
  require position < @limit
  claim result == @holds(position)

  (@words[position / 64] >> (position % 64)) & 1 == 1
}

// Adds a position that's absent, or removes one that's present.
pub inline fn RankedSet.toggle(edit self, position: Size) {
  require position < @limit
  claim @limit == old @limit
  claim every other in 0..@limit {
    (@holds(other) == (old self).holds(other)) == (other != position)
  }

  @words[position / 64] ^= u64(1) << (position % 64)
}

// Raises the limit by one. The new position isn't a member.
pub fn RankedSet.add_last(edit self) {
  require @limit < packed.max_count
  claim never panics
  claim @limit == old @limit + 1 and not @holds(old @limit)
  claim every position in 0..old @limit { @holds(position) == (old self).holds(position) }

  @words[@limit / 64] &= ~(u64(1) << (@limit % 64))
  @limit += 1
  packed.grow_words(edit @words, @limit / 64 + 1)
}

// Lowers the limit by one, and keeps the room.
pub fn RankedSet.drop_last(edit self) {
  require @limit > 0
  claim never panics
  claim @limit == old @limit - 1
  claim every position in 0..@limit { @holds(position) == (old self).holds(position) }

  @limit -= 1
  @words.truncate(@limit / 64 + 1)
}

// Gives back the kept room.
pub fn RankedSet.trim(edit self) {
  claim identical(self, old self)

  @words.shrink_to_fit()
}

pub fn RankedSet.count_in(self, from: Size, to: Size) -> Size {
  require from % 64 == 0 and from <= to <= @limit
  claim never panics
  claim result == @held_in(from, to)

  var count = 0
  for i, word in @words[from / 64..to / 64] {
    invariant count == @held_in(from, from + i * 64)

    proof counts_word(self, from, from / 64 + i)
    count += word.count_ones()
  }

  proof counts_low_bits(self, from, to / 64, to % 64)
  count + ones_below(@words[to / 64], to % 64)
}

inline fn ones_below(word: u64, bit: Offset) -> Int { (word & ((u64(1) << bit) - 1)).count_ones() }
