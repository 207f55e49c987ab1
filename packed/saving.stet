// The calls for saving and loading, which see the numbers as one row of bits.

part of packed

// `words` has the numbers' bits, lowest first, without the spare word.
pub fn Packed.from_words(take words: List<u64>, size: Count, width: Width) -> Packed {
  require words.size == (size * width).ceil_div(64)

  words.grow_to(words_for(size, width), 0)
  Packed { words, width, size }
}

// One of the words that it would have if it were packed at another width.
pub fn Packed.word_at_width(self, width: Width, index: Size) -> u64 {
  require index * 64 < @size * width
  proved require @fits_in(width)
  claim never panics
  claim terminates
  claim result == @row_word(width, index)

  start = index * 64
  first = start / width
  var word = u64(@get(first)) >> (start - first * width), next = first + 1
  proof starts_word(self, width, start, first)
  while next < @size and next * width < start + 64 {
    // The word has its bits of each number before `next`.
    invariant @has_row_bits(word, width, start, next * width)
    decreases @size - next

    proof extends_word(self, word, width, start, next)
    word |= u64(@get(next)) <<% (next * width - start)
    next += 1
  }

  proof ends_word(self, word, width, index, next)
  word
}

// One bit of the row that has each number in turn, in `width` bits. It's 0 past the row's end.
spec fn Packed.row_bit(self, width: Width, bit: Int) -> Bool {
  opaque

  width > 0 and 0 <= bit < @size * width and has_bit(u64(@at(bit / width)), bit % width)
}

// One word of that row.
pub spec fn Packed.row_word(self, width: Width, index: Int) -> u64 {
  opaque

  claim every k in 0..64 { has_bit(result, k) == @row_bit(width, index * 64 + k) }

  @row_bits(width, index * 64, 64)
}
