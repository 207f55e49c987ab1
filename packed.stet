// A list of numbers that all take the same number of bits, with no padding between them.

part proofs/packed

// No list in memory has more items than this.
pub const max_count = 1 << 48

pub type Count = Int where 0 <= it <= max_count
pub type Width = Int where 0 <= it <= 48
type Offset = Int where 0 <= it < 64

// The lowest bits come first. A spare word at the end lets every read and write use two words, so
// none has to ask whether its number crosses from one word into the next.
pub type Packed { words: List<u64>, pub readonly width: Width, pub readonly size: Count }
  claim @words.size == words_for(@size, @width)

// The fewest bits that can hold each number below `limit`.
pub fn width_below(limit: Count) -> Width {
  claim limit <= 1 << result
  claim result == 0 or limit > 1 << (result - 1)

  if limit == 0 { 0 } else { u64(limit - 1).bit_width() }
}

pub fn Packed.zeros(size: Count, width: Width) -> Packed {
  claim result.size == size and result.width == width

  Packed { words: List.filled(words_for(size, width), u64(0)), width, size }
}

// What claims call the number at an index.
pub spec fn Packed.at(self, index: Int) -> Int {
  opaque

  claim result >= 0

  if 0 <= index < @size { Int(bits_at(@words, index * @width, @width)) } else { 0 }
}

pub inline fn Packed.get(self, index: Int) -> Size {
  require 0 <= index < @size
  claim result == @at(index)

  Size(read_bits(@words, index * @width, @width))
}

// Starts to bring a number into the cache.
pub inline fn Packed.prefetch(self, index: Count) {
  @words.prefetch(index * @width / 64)
  @words.prefetch(index * @width / 64 + 1)
}

pub inline fn Packed.set(edit self, index: Int, value: Size) {
  require 0 <= index < @size, value < 1 << @width
  claim @size == old @size and @width == old @width
  claim @at(index) == value
  claim every other in 0..@size { other == index or @at(other) == (old self).at(other) }

  write_bits(edit @words, index * @width, @width, u64(value))
  prove every other in 0..@size { other == index or @at(other) == (old self).at(other) } by {
    if other != index {
      // Two numbers' bits never overlap.
      prove other * @width + @width <= index * @width or index * @width + @width <= other * @width
      same_bits_read_alike(@words, old @words, other * @width, @width)
    }
  }
}

pub fn Packed.swap(edit self, a: Int, b: Int) {
  claim @is_swap_of(old self, a, b)

  (at_a, at_b) = (@get(a), @get(b))
  @set(a, at_b)
  @set(b, at_a)
}

pub spec fn Packed.is_swap_of(self, before: Packed, a: Int, b: Int) -> Bool {
  @size == before.size
    and 0 <= a < @size
    and 0 <= b < @size
    and @at(a) == before.at(b)
    and @at(b) == before.at(a)
    and every other in 0..@size { other == a or other == b or @at(other) == before.at(other) }
}

// Moves the later numbers up a word at a time, which is several times as fast as one by one.
pub fn Packed.insert(edit self, index: Int, value: Size) {
  require 0 <= index <= @size < max_count

  word_count = words_for(@size + 1, @width)
  @words.reserve_exact(word_count - @words.size)
  @words.grow_to(word_count, 0)
  @size += 1
  shift_up(edit @words[index * @width / 64..], index * @width % 64, @width)
  @set(index, value)
}

pub fn Packed.remove(edit self, index: Int) {
  require 0 <= index < @size

  shift_down(edit @words[index * @width / 64..], index * @width % 64, @width)
  @size -= 1
  @words.truncate(words_for(@size, @width))
}

pub fn Packed.memory_bytes(self) -> Int { @words.size * 8 }

fn words_for(size: Count, width: Width) -> Size { size * width / 64 + 2 }

inline fn low_mask(bits: Offset) -> u64 { (u64(1) << bits) - 1 }

// Here and below, a shift by 64 - offset is made in two parts, since the offset may be 0.
inline fn join(low: u64, high: u64, offset: Offset, width: Width) -> u64 {
  ((low >> offset) | ((high <<% 1) <<% (63 - offset))) & low_mask(width)
}

inline fn read_bits(words: [u64], start: Size, width: Width) -> u64 {
  join(words[start / 64], words[start / 64 + 1], start % 64, width)
}

inline fn write_bits(edit words: [u64], start: Size, width: Width, value: u64) {
  proved require start / 64 + 1 < words.size and value <= low_mask(width)
  claim bits_at(words, start, width) == value
  claim every bit in 0..words.size * 64 {
    start <= bit < start + width or is_set(words, bit) == is_set(old words, bit)
  }

  (word, offset) = (start / 64, start % 64)
  change = read_bits(words, start, width) ^ value
  proof flips_one_field(words[word], words[word + 1], offset, width, change)
  proof reads_flipped_field(words[word], words[word + 1], offset, width, change)
  words[word] ^= change <<% offset
  words[word + 1] ^= (change >> 1) >> (63 - offset)
  proof flips_back(bits_at(old words, start, width), value)
}

// Moves all but the lowest `kept` bits up by `width`, over the top ones.
fn shift_up(edit words: [u64], kept: Offset, width: Width) {
  require words.size > 0

  first = words[0]
  for i in reverse 1..words.size {
    words[i] = (words[i] <<% width) | ((words[i - 1] >> 1) >> (63 - width))
  }

  words[0] = (first & low_mask(kept)) | ((first <<% width) & ~low_mask(kept))
}

// Drops the `width` bits that follow the lowest `kept`, and moves the rest down.
fn shift_down(edit words: [u64], kept: Offset, width: Width) {
  require words.size > 0

  first = words[0]
  for i in 1..words.size {
    words[i - 1] = (words[i - 1] >> width) | ((words[i] <<% 1) <<% (63 - width))
  }

  words[words.size - 1] >>= width
  words[0] = (first & low_mask(kept)) | (words[0] & ~low_mask(kept))
}
