// The calls for a small block of shortcuts, which can change anywhere and keeps no room.

part of packed

// Moves the later numbers up a word at a time, which is several times as fast as one by one.
pub fn Packed.insert(edit self, index: Int, value: Size) {
  require 0 <= index <= @size < max_count, value < 1 << @width
  claim never panics
  claim @size == old @size + 1 and @width == old @width
  claim every i in 0..index { @at(i) == (old self).at(i) }
  claim @at(index) == value
  claim every i in index + 1..@size { @at(i) == (old self).at(i - 1) }

  word_count = words_for(@size + 1, @width)
  @words.reserve_exact(word_count - @words.size)
  @words.grow_to(word_count, 0)
  @size += 1
  open_gap(edit @words, index * @width, @width)
  prove every i in 0..index { @at(i) == (old self).at(i) } by {
    same_bits_read_alike(@words, i * @width, old @words, i * @width, @width)
  }

  prove every i in index + 1..@size { @at(i) == (old self).at(i - 1) } by {
    same_bits_read_alike(@words, i * @width, old @words, i * @width - @width, @width)
  }

  @set(index, value)
}

// It keeps no spare room, since swaps can fill and empty each block of shortcuts in turn.
pub fn Packed.remove(edit self, index: Int) {
  require 0 <= index < @size
  claim never panics
  claim @size == old @size - 1 and @width == old @width
  claim every i in 0..index { @at(i) == (old self).at(i) }
  claim every i in index..@size { @at(i) == (old self).at(i + 1) }

  close_gap(edit @words, index * @width, @width)
  @size -= 1
  @words.truncate(words_for(@size, @width))
  @words.shrink_to_fit()
  prove every i in 0..index { @at(i) == (old self).at(i) } by {
    same_bits_read_alike(@words, i * @width, old @words, i * @width, @width)
  }

  prove every i in index..@size { @at(i) == (old self).at(i + 1) } by {
    same_bits_read_alike(@words, i * @width, old @words, i * @width + @width, @width)
  }
}

// Makes room for `width` bits at `start`.
inline fn open_gap(edit words: [u64], start: Size, width: Width) {
  proved require start / 64 < words.size
  claim every bit in 0..start { is_set(words, bit) == is_set(old words, bit) }
  claim every bit in start + width..words.size * 64 {
    is_set(words, bit) == is_set(old words, bit - width)
  }

  shift_up(edit words[start / 64..], start % 64, width)
}

// Drops the `width` bits at `start`.
inline fn close_gap(edit words: [u64], start: Size, width: Width) {
  proved require start / 64 < words.size
  claim every bit in 0..start { is_set(words, bit) == is_set(old words, bit) }
  claim every bit in start..words.size * 64 - 64 {
    is_set(words, bit) == is_set(old words, bit + width)
  }

  shift_down(edit words[start / 64..], start % 64, width)
}

// Moves all but the lowest `kept` bits up by `width`, over the top ones.
fn shift_up(edit words: [u64], kept: Offset, width: Width) {
  require words.size > 0
  claim every bit in 0..kept { is_set(words, bit) == is_set(old words, bit) }
  claim every bit in kept + width..words.size * 64 {
    is_set(words, bit) == is_set(old words, bit - width)
  }

  first = words[0]
  for i in reverse 1..words.size { words[i] = raised(words[i - 1], words[i], width) }

  words[0] = spliced(first, first <<% width, kept)
  prove every bit in kept + width..words.size * 64 {
    is_set(words, bit) == is_set(old words, bit - width)
  } by {
    if bit >= 64 {
      bit_of_raised((old words)[bit / 64 - 1], (old words)[bit / 64], width, bit % 64)
    }
  }
}

// Drops the `width` bits that follow the lowest `kept`, and moves the rest down.
fn shift_down(edit words: [u64], kept: Offset, width: Width) {
  require words.size > 0
  claim every bit in 0..kept { is_set(words, bit) == is_set(old words, bit) }
  claim every bit in kept..words.size * 64 - 64 {
    is_set(words, bit) == is_set(old words, bit + width)
  }

  first = words[0]
  for i in 1..words.size { words[i - 1] = lowered(words[i - 1], words[i], width) }

  words[words.size - 1] >>= width
  words[0] = spliced(first, words[0], kept)
}

// The higher of two words, once both have moved up by `width` bits.
inline fn raised(low: u64, high: u64, width: Width) -> u64 {
  (high <<% width) | ((low >> 1) >> (63 - width))
}

// The lower of two words, once both have moved down.
inline fn lowered(low: u64, high: u64, width: Width) -> u64 {
  (low >> width) | ((high <<% 1) <<% (63 - width))
}

// The lowest `kept` bits of one word, and the rest of another.
inline fn spliced(low: u64, rest: u64, kept: Offset) -> u64 {
  claim every k in 0..64 {
    has_bit(result, k) == has_bit(if k < kept { low } else { rest }, k)
  }

  (low & low_mask(kept)) | (rest & ~low_mask(kept))
}
