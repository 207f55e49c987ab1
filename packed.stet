// A list of numbers that all take the same number of bits, with no padding between them. This
// file has the calls that every use needs, and its parts have those for one use each.
//
// Packed, RankedSet, SparseMap and Shortcuts have the same words for a change of size:
// - `add_last` and `drop_last` change the size by one, and `drop_last` keeps the room.
// - The room is the largest size since it was made or trimmed, so it counts items, never words.
// - `trim` gives back the kept room, and `memory_bytes(room)` includes it.
// - A List's capacity, which may run a little ahead of the room, isn't reported.

part packed/table, packed/blocks, packed/saving
part proofs/packed, proofs/rows

// No list in memory has more items than this.
pub const max_count = 1 << 48

pub type Count = Int where 0 <= it <= max_count
pub type Width = Int where 0 <= it <= 48
pub type Offset = Int where 0 <= it < 64

// The lowest bits come first. A spare word at the end lets every read and write use two words, so
// none has to ask whether its number crosses from one word into the next.
pub type Packed {
  pub readonly words: List<u64>,
  pub readonly width: Width,
  pub readonly size: Count,
}
  claim @words.size == words_for(@size, @width)

// The fewest bits that can hold each number below `limit`.
pub fn width_below(limit: Count) -> Width {
  claim limit <= 1 << result
  claim result == 0 or limit > 1 << (result - 1)

  if limit == 0 { 0 } else { u64(limit - 1).bit_width() }
}

// How many words hold this many numbers, counting the spare one.
pub fn words_for(size: Count, width: Width) -> Size { size * width / 64 + 2 }

pub fn Packed.zeros(size: Count, width: Width) -> Packed {
  claim result.size == size and result.width == width
  claim every index in 0..size { result.at(index) == 0 }

  Packed { words: List.filled(words_for(size, width), u64(0)), width, size }
}

pub inline fn Packed.get(self, index: Int) -> Size {
  require 0 <= index < @size
  claim result == @at(index)

  Size(read_bits(@words, index * @width, @width))
}

// Starts to bring a number into the cache.
pub inline fn Packed.prefetch(self, index: Count) {
  @words.prefetch(index * @width / 64)
  @words.prefetch(index * @width / 64 + 1)
}

pub inline fn Packed.set(edit self, index: Int, value: Size) {
  require 0 <= index < @size, value < 1 << @width
  claim @size == old @size and @width == old @width
  claim @at(index) == value
  claim every other in 0..@size { other == index or @at(other) == (old self).at(other) }

  write_bits(edit @words, index * @width, @width, u64(value))
  prove every other in 0..@size { other == index or @at(other) == (old self).at(other) } by {
    if other != index {
      // Two numbers' bits never overlap.
      prove other * @width + @width <= index * @width or index * @width + @width <= other * @width
      same_bits_read_alike(@words, other * @width, old @words, other * @width, @width)
    }
  }
}

pub fn Packed.swap(edit self, a: Int, b: Int) {
  claim @is_swap_of(old self, a, b)

  (at_a, at_b) = (@get(a), @get(b))
  @set(a, at_b)
  @set(b, at_a)
}

// Gives each number more bits. It moves the last one first, so it needs no second list.
pub fn Packed.widen(edit self, width: Width) {
  require width >= @width
  claim never panics
  claim @width == width and @is_same_as(old self)

  grow_words(edit @words, words_for(@size, width))
  for index in reverse 0..@size {
    invariant @words.size == words_for(@size, width)
    invariant every i in 0..index { bits_at(@words, i * @width, @width) == (old self).at(i) }
    invariant every i in index..@size { bits_at(@words, i * width, width) == (old self).at(i) }

    spec before = @words
    number = read_bits(@words, index * @width, @width)
    write_bits(edit @words, index * width, width, number)
    proof widening_spares_others(@words, before, @size, index, @width, width)
  }

  @width = width
}

// What it takes with its kept room. Its owner remembers the room, so that each of the many blocks
// of shortcuts doesn't have to.
pub fn Packed.memory_bytes(self, room: Count) -> Int { words_for(room, @width) * 8 }

// What claims call the number at an index.
pub spec fn Packed.at(self, index: Int) -> Int {
  opaque

  claim 0 <= result < max_count

  if 0 <= index < @size { Int(bits_at(@words, index * @width, @width)) } else { 0 }
}

pub spec fn Packed.is_same_as(self, other: Packed) -> Bool {
  @size == other.size and every index in 0..@size { @at(index) == other.at(index) }
}

pub spec fn Packed.fits_in(self, width: Width) -> Bool {
  every index in 0..@size { @at(index) < 1 << width }
}

pub spec fn Packed.is_swap_of(self, before: Packed, a: Int, b: Int) -> Bool {
  @size == before.size
    and @width == before.width
    and 0 <= a < @size
    and 0 <= b < @size
    and @at(a) == before.at(b)
    and @at(b) == before.at(a)
    and every other in 0..@size { other == a or other == b or @at(other) == before.at(other) }
}

inline fn low_mask(bits: Offset) -> u64 { (u64(1) << bits) - 1 }

// Here and below, a shift by 64 - offset is made in two parts, since the offset may be 0.
inline fn join(low: u64, high: u64, offset: Offset, width: Width) -> u64 {
  ((low >> offset) | ((high <<% 1) <<% (63 - offset))) & low_mask(width)
}

inline fn read_bits(words: [u64], start: Size, width: Width) -> u64 {
  join(words[start / 64], words[start / 64 + 1], start % 64, width)
}

inline fn write_bits(edit words: [u64], start: Size, width: Width, value: u64) {
  proved require start / 64 + 1 < words.size and value <= low_mask(width)
  claim bits_at(words, start, width) == value
  claim every bit in 0..words.size * 64 {
    start <= bit < start + width or is_set(words, bit) == is_set(old words, bit)
  }

  (word, offset) = (start / 64, start % 64)
  change = read_bits(words, start, width) ^ value
  proof flips_one_field(words[word], words[word + 1], offset, width, change)
  proof reads_flipped_field(words[word], words[word + 1], offset, width, change)
  words[word] ^= change <<% offset
  words[word + 1] ^= (change >> 1) >> (63 - offset)
  proof flips_back(bits_at(old words, start, width), value)
}
