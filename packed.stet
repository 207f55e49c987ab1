// A list of numbers that all take the same number of bits, with no padding between them.

part proofs/packed, proofs/rows

// No list in memory has more items than this.
pub const max_count = 1 << 48

pub type Count = Int where 0 <= it <= max_count
pub type Width = Int where 0 <= it <= 48
pub type Offset = Int where 0 <= it < 64

// The lowest bits come first. A spare word at the end lets every read and write use two words, so
// none has to ask whether its number crosses from one word into the next.
pub type Packed {
  pub readonly words: List<u64>,
  pub readonly width: Width,
  pub readonly size: Count,
}
  claim @words.size == words_for(@size, @width)

// The fewest bits that can hold each number below `limit`.
pub fn width_below(limit: Count) -> Width {
  claim limit <= 1 << result
  claim result == 0 or limit > 1 << (result - 1)

  if limit == 0 { 0 } else { u64(limit - 1).bit_width() }
}

pub fn Packed.zeros(size: Count, width: Width) -> Packed {
  claim result.size == size and result.width == width
  claim every index in 0..size { result.at(index) == 0 }

  Packed { words: List.filled(words_for(size, width), u64(0)), width, size }
}

// `words` has the numbers' bits, lowest first, without the spare word.
pub fn Packed.from_words(take words: List<u64>, size: Count, width: Width) -> Packed {
  require words.size == (size * width).ceil_div(64)

  words.grow_to(words_for(size, width), 0)
  Packed { words, width, size }
}

// What claims call the number at an index.
pub spec fn Packed.at(self, index: Int) -> Int {
  opaque

  claim 0 <= result < max_count

  if 0 <= index < @size { Int(bits_at(@words, index * @width, @width)) } else { 0 }
}

pub spec fn Packed.is_same_as(self, other: Packed) -> Bool {
  @size == other.size and every index in 0..@size { @at(index) == other.at(index) }
}

pub spec fn Packed.fits_in(self, width: Width) -> Bool {
  every index in 0..@size { @at(index) < 1 << width }
}

// One bit of the row that has each number in turn, in `width` bits. It's 0 past the row's end.
spec fn Packed.row_bit(self, width: Width, bit: Int) -> Bool {
  opaque

  width > 0 and 0 <= bit < @size * width and has_bit(u64(@at(bit / width)), bit % width)
}

// One word of that row.
pub spec fn Packed.row_word(self, width: Width, index: Int) -> u64 {
  opaque

  claim every k in 0..64 { has_bit(result, k) == @row_bit(width, index * 64 + k) }

  @row_bits(width, index * 64, 64)
}

pub inline fn Packed.get(self, index: Int) -> Size {
  require 0 <= index < @size
  claim result == @at(index)

  Size(read_bits(@words, index * @width, @width))
}

// Starts to bring a number into the cache.
pub inline fn Packed.prefetch(self, index: Count) {
  @words.prefetch(index * @width / 64)
  @words.prefetch(index * @width / 64 + 1)
}

pub inline fn Packed.set(edit self, index: Int, value: Size) {
  require 0 <= index < @size, value < 1 << @width
  claim @size == old @size and @width == old @width
  claim @at(index) == value
  claim every other in 0..@size { other == index or @at(other) == (old self).at(other) }

  write_bits(edit @words, index * @width, @width, u64(value))
  prove every other in 0..@size { other == index or @at(other) == (old self).at(other) } by {
    if other != index {
      // Two numbers' bits never overlap.
      prove other * @width + @width <= index * @width or index * @width + @width <= other * @width
      same_bits_read_alike(@words, other * @width, old @words, other * @width, @width)
    }
  }
}

pub fn Packed.swap(edit self, a: Int, b: Int) {
  claim @is_swap_of(old self, a, b)

  (at_a, at_b) = (@get(a), @get(b))
  @set(a, at_b)
  @set(b, at_a)
}

pub spec fn Packed.is_swap_of(self, before: Packed, a: Int, b: Int) -> Bool {
  @size == before.size
    and @width == before.width
    and 0 <= a < @size
    and 0 <= b < @size
    and @at(a) == before.at(b)
    and @at(b) == before.at(a)
    and every other in 0..@size { other == a or other == b or @at(other) == before.at(other) }
}

// Moves the later numbers up a word at a time, which is several times as fast as one by one.
pub fn Packed.insert(edit self, index: Int, value: Size) {
  require 0 <= index <= @size < max_count, value < 1 << @width
  claim never panics
  claim @size == old @size + 1 and @width == old @width
  claim every i in 0..index { @at(i) == (old self).at(i) }
  claim @at(index) == value
  claim every i in index + 1..@size { @at(i) == (old self).at(i - 1) }

  word_count = words_for(@size + 1, @width)
  @words.reserve_exact(word_count - @words.size)
  @words.grow_to(word_count, 0)
  @size += 1
  open_gap(edit @words, index * @width, @width)
  prove every i in 0..index { @at(i) == (old self).at(i) } by {
    same_bits_read_alike(@words, i * @width, old @words, i * @width, @width)
  }

  prove every i in index + 1..@size { @at(i) == (old self).at(i - 1) } by {
    same_bits_read_alike(@words, i * @width, old @words, i * @width - @width, @width)
  }

  @set(index, value)
}

// It keeps no spare room, since swaps can fill and empty each block of shortcuts in turn.
pub fn Packed.remove(edit self, index: Int) {
  require 0 <= index < @size
  claim never panics
  claim @size == old @size - 1 and @width == old @width
  claim every i in 0..index { @at(i) == (old self).at(i) }
  claim every i in index..@size { @at(i) == (old self).at(i + 1) }

  close_gap(edit @words, index * @width, @width)
  @size -= 1
  @words.truncate(words_for(@size, @width))
  @words.shrink_to_fit()
  prove every i in 0..index { @at(i) == (old self).at(i) } by {
    same_bits_read_alike(@words, i * @width, old @words, i * @width, @width)
  }

  prove every i in index..@size { @at(i) == (old self).at(i + 1) } by {
    same_bits_read_alike(@words, i * @width, old @words, i * @width + @width, @width)
  }
}

// Unlike `insert`, it leaves a little spare room, so it suits a long list.
pub fn Packed.add_last(edit self, value: Size) {
  require @size < max_count, value < 1 << @width
  claim never panics
  claim @size == old @size + 1 and @width == old @width
  claim @at(old @size) == value and every i in 0..old @size { @at(i) == (old self).at(i) }

  grow_words(edit @words, words_for(@size + 1, @width))
  @size += 1
  proof same_words_are_same_numbers(self, old self)
  @set(@size - 1, value)
}

// Unlike `remove`, it keeps the room.
pub fn Packed.drop_last(edit self) {
  require @size > 0
  claim never panics
  claim @size == old @size - 1 and @width == old @width
  claim every i in 0..@size { @at(i) == (old self).at(i) }

  @size -= 1
  @words.truncate(words_for(@size, @width))
}

// Gives each number more bits. It moves the last one first, so it needs no second list.
pub fn Packed.widen(edit self, width: Width) {
  require width >= @width
  claim never panics
  claim @width == width and @is_same_as(old self)

  grow_words(edit @words, words_for(@size, width))
  for index in reverse 0..@size {
    invariant @words.size == words_for(@size, width)
    invariant every i in 0..index { bits_at(@words, i * @width, @width) == (old self).at(i) }
    invariant every i in index..@size { bits_at(@words, i * width, width) == (old self).at(i) }

    spec before = @words
    number = read_bits(@words, index * @width, @width)
    write_bits(edit @words, index * width, width, number)
    proof widening_spares_others(@words, before, @size, index, @width, width)
  }

  @width = width
}

// Gives back the kept room, and packs the numbers at this width. It borrows a copy to do so.
pub fn Packed.trim(edit self, width: Width) {
  proved require @fits_in(width)
  claim never panics
  claim @width == width and @is_same_as(old self)

  var numbers = Packed.zeros(@size, width)
  for index in 0..@size { numbers.set(index, @get(index)) }
  self = numbers
}

// One of the words that it would have if it were packed at another width.
pub fn Packed.word_at_width(self, width: Width, index: Size) -> u64 {
  require index * 64 < @size * width
  proved require @fits_in(width)
  claim never panics
  claim terminates
  claim result == @row_word(width, index)

  start = index * 64
  first = start / width
  var word = u64(@get(first)) >> (start - first * width), next = first + 1
  proof starts_word(self, width, start, first)
  while next < @size and next * width < start + 64 {
    // The word has its bits of each number before `next`.
    invariant @has_row_bits(word, width, start, next * width)
    decreases @size - next

    proof extends_word(self, word, width, start, next)
    word |= u64(@get(next)) <<% (next * width - start)
    next += 1
  }

  proof ends_word(self, word, width, index, next)
  word
}

// What it takes with its kept room. Its owner remembers the room, so that each of the many blocks
// of shortcuts doesn't have to.
pub fn Packed.memory_bytes(self, room: Count) -> Int { words_for(room, @width) * 8 }

// Adds zeros until there are `count` words. A full List would double its room, which would cost as
// much as a second table, so this rounds the room up by at most a 32nd.
pub fn grow_words(edit words: List<u64>, count: Count) {
  require words.size <= count
  claim never panics
  claim words.size == count and every i, word in old words { words[i] == word }

  step = 1 << max(width_below(count) - 6, 0)
  words.reserve_exact(count.round_up(step) - words.size)
  words.grow_to(count, 0)
}

// How many words hold this many numbers, counting the spare one.
pub fn words_for(size: Count, width: Width) -> Size { size * width / 64 + 2 }

inline fn low_mask(bits: Offset) -> u64 { (u64(1) << bits) - 1 }

// Here and below, a shift by 64 - offset is made in two parts, since the offset may be 0.
inline fn join(low: u64, high: u64, offset: Offset, width: Width) -> u64 {
  ((low >> offset) | ((high <<% 1) <<% (63 - offset))) & low_mask(width)
}

inline fn read_bits(words: [u64], start: Size, width: Width) -> u64 {
  join(words[start / 64], words[start / 64 + 1], start % 64, width)
}

inline fn write_bits(edit words: [u64], start: Size, width: Width, value: u64) {
  proved require start / 64 + 1 < words.size and value <= low_mask(width)
  claim bits_at(words, start, width) == value
  claim every bit in 0..words.size * 64 {
    start <= bit < start + width or is_set(words, bit) == is_set(old words, bit)
  }

  (word, offset) = (start / 64, start % 64)
  change = read_bits(words, start, width) ^ value
  proof flips_one_field(words[word], words[word + 1], offset, width, change)
  proof reads_flipped_field(words[word], words[word + 1], offset, width, change)
  words[word] ^= change <<% offset
  words[word + 1] ^= (change >> 1) >> (63 - offset)
  proof flips_back(bits_at(old words, start, width), value)
}

// Makes room for `width` bits at `start`.
inline fn open_gap(edit words: [u64], start: Size, width: Width) {
  proved require start / 64 < words.size
  claim every bit in 0..start { is_set(words, bit) == is_set(old words, bit) }
  claim every bit in start + width..words.size * 64 {
    is_set(words, bit) == is_set(old words, bit - width)
  }

  shift_up(edit words[start / 64..], start % 64, width)
  proof bits_of_tail(old words, start / 64)
}

// Drops the `width` bits at `start`.
inline fn close_gap(edit words: [u64], start: Size, width: Width) {
  proved require start / 64 < words.size
  claim every bit in 0..start { is_set(words, bit) == is_set(old words, bit) }
  claim every bit in start..words.size * 64 - 64 {
    is_set(words, bit) == is_set(old words, bit + width)
  }

  shift_down(edit words[start / 64..], start % 64, width)
  proof bits_of_tail(old words, start / 64)
}

// Moves all but the lowest `kept` bits up by `width`, over the top ones.
fn shift_up(edit words: [u64], kept: Offset, width: Width) {
  require words.size > 0
  claim every bit in 0..kept { is_set(words, bit) == is_set(old words, bit) }
  claim every bit in kept + width..words.size * 64 {
    is_set(words, bit) == is_set(old words, bit - width)
  }

  first = words[0]
  for i in reverse 1..words.size { words[i] = raised(words[i - 1], words[i], width) }

  words[0] = spliced(first, first <<% width, kept)
  prove every bit in kept + width..words.size * 64 {
    is_set(words, bit) == is_set(old words, bit - width)
  } by {
    if bit >= 64 {
      bit_of_raised((old words)[bit / 64 - 1], (old words)[bit / 64], width, bit % 64)
    }
  }
}

// Drops the `width` bits that follow the lowest `kept`, and moves the rest down.
fn shift_down(edit words: [u64], kept: Offset, width: Width) {
  require words.size > 0
  claim every bit in 0..kept { is_set(words, bit) == is_set(old words, bit) }
  claim every bit in kept..words.size * 64 - 64 {
    is_set(words, bit) == is_set(old words, bit + width)
  }

  first = words[0]
  for i in 1..words.size {
    invariant every j in 0..i - 1 {
      words[j] == lowered((old words)[j], (old words)[j + 1], width)
    }

    words[i - 1] = lowered(words[i - 1], words[i], width)
  }

  words[words.size - 1] >>= width
  words[0] = spliced(first, words[0], kept)
  prove every bit in kept..words.size * 64 - 64 {
    is_set(words, bit) == is_set(old words, bit + width)
  } by {
    bit_of_lowered((old words)[bit / 64], (old words)[bit / 64 + 1], width, bit % 64)
  }
}

// The higher of two words, once both have moved up by `width` bits.
inline fn raised(low: u64, high: u64, width: Width) -> u64 {
  (high <<% width) | ((low >> 1) >> (63 - width))
}

// The lower of two words, once both have moved down.
inline fn lowered(low: u64, high: u64, width: Width) -> u64 {
  (low >> width) | ((high <<% 1) <<% (63 - width))
}

// The lowest `kept` bits of one word, and the rest of another.
inline fn spliced(low: u64, rest: u64, kept: Offset) -> u64 {
  claim every k in 0..64 {
    has_bit(result, k) == has_bit(if k < kept { low } else { rest }, k)
  }

  (low & low_mask(kept)) | (rest & ~low_mask(kept))
}
