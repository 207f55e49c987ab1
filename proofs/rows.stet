// Why a row of bits depends on just its numbers, and not on the width that they're held at.

part of packed

// The `count` bits of the row from `start` on.
spec fn Packed.row_bits(self, width: Width, start: Int, count: Int) -> u64 {
  opaque

  decreases max(count, 0)
  claim if count <= 64 {
    every k in 0..64 {
      has_bit(result, k) == (k < count and @row_bit(width, start + k))
    }
  }

  if not (0 < count <= 64) { return 0 }
  lower = @row_bits(width, start, count - 1)
  if @row_bit(width, start + count - 1) { with_bit(lower, count - 1) } else { lower }
}

spec fn with_bit(word: u64, bit: Offset) -> u64 {
  opaque

  claim every k in 0..64 { has_bit(result, k) == (k == bit or has_bit(word, k)) }

  word | (u64(1) << bit)
}

// The word has the row's bits from `start` up to `end`, and no others.
spec fn Packed.has_row_bits(self, word: u64, width: Width, start: Int, end: Int) -> Bool {
  opaque

  every k in 0..64 {
    has_bit(word, k) == (start + k < end and @row_bit(width, start + k))
  }
}

proof fn bit_of_row(numbers: Packed, width: Width, index: Int, k: Int) {
  require 0 <= index < numbers.size, numbers.at(index) < 1 << width
  claim has_bit(u64(numbers.at(index)), k)
    == (0 <= k < width and numbers.row_bit(width, index * width + k))
}

proof fn starts_word(numbers: Packed, width: Width, start: Int, first: Int) {
  require numbers.fits_in(width), 0 <= first < numbers.size, 0 <= start - first * width < width
  claim numbers.has_row_bits(
    u64(numbers.at(first)) >> (start - first * width),
    width,
    start,
    (first + 1) * width,
  )

  (number, skipped) = (u64(numbers.at(first)), start - first * width)
  prove every k in 0..64 {
    has_bit(number >> skipped, k) == (skipped + k < width and numbers.row_bit(width, start + k))
  } by {
    bit_of_row(numbers, width, first, skipped + k)
  }
}

proof fn extends_word(numbers: Packed, word: u64, width: Width, start: Int, next: Int) {
  require numbers.fits_in(width), 0 <= next < numbers.size, 0 <= next * width - start < 64
  require numbers.has_row_bits(word, width, start, next * width)
  claim numbers.has_row_bits(
    word | (u64(numbers.at(next)) <<% (next * width - start)),
    width,
    start,
    (next + 1) * width,
  )

  (number, filled) = (u64(numbers.at(next)), next * width - start)
  prove every k in 0..64 {
    has_bit(word | (number <<% filled), k)
      == (k < filled + width and numbers.row_bit(width, start + k))
  } by {
    bit_of_row(numbers, width, next, k - filled)
  }
}

proof fn ends_word(numbers: Packed, word: u64, width: Width, index: Int, next: Int) {
  require numbers.has_row_bits(word, width, index * 64, next * width)
  require next == numbers.size or next * width >= index * 64 + 64
  claim word == numbers.row_word(width, index)

  prove every k in 0..64 {
    has_bit(word, k) == has_bit(numbers.row_word(width, index), k)
  }
}

proof fn bit_of_number(words: [u64], start: Int, width: Width, k: Offset) {
  require start >= 0, start / 64 + 1 < words.size, k < width
  claim has_bit(bits_at(words, start, width), k) == is_set(words, start + k)
}

// At the width that they're held at, the row is the words themselves.
pub proof fn own_row_is_words(numbers: Packed, index: Int, k: Offset) {
  spec (width, bit) = (numbers.width, index * 64 + k)

  require index >= 0, bit < numbers.size * width

  claim has_bit(numbers.row_word(width, index), k) == is_set(numbers.words, bit)

  prove 0 <= bit / width < numbers.size and bit / width * width + bit % width == bit
  bit_of_number(numbers.words, bit / width * width, width, bit % width)
}

pub proof fn row_ends_in_zeros(numbers: Packed, width: Width, index: Int) {
  claim every k in 0..64 {
    index * 64 + k < numbers.size * width or not has_bit(numbers.row_word(width, index), k)
  }
}

pub proof fn same_rows_are_same_numbers(a: Packed, b: Packed, width: Width) {
  require a.size == b.size, a.fits_in(width), b.fits_in(width)
  require every i in 0..(a.size * width).ceil_div(64) {
    a.row_word(width, i) == b.row_word(width, i)
  }

  claim every index in 0..a.size { a.at(index) == b.at(index) } by {
    prove every k in 0..64 { has_bit(u64(a.at(index)), k) == has_bit(u64(b.at(index)), k) } by {
      bit = index * width + k
      bit_of_row(a, width, index, k)
      bit_of_row(b, width, index, k)
      prove has_bit(a.row_word(width, bit / 64), bit % 64) == a.row_bit(width, bit)
    }
  }
}
