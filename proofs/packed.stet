// Why writing, inserting or removing one packed number leaves the others alone, a bit at a time.

part of packed

pub spec fn is_set(words: [u64], bit: Int) -> Bool {
  0 <= bit < words.size * 64 and has_bit(words[bit / 64], bit % 64)
}

spec fn bits_at(words: [u64], start: Int, width: Width) -> u64 {
  if start < 0 or start / 64 + 1 >= words.size { return 0 }
  join(words[start / 64], words[start / 64 + 1], start % 64, width)
}

proof fn flips_one_field(low: u64, high: u64, offset: Offset, width: Width, change: u64) {
  require change <= low_mask(width)
  claim every k in 0..64 {
    offset <= k < offset + width or has_bit(low ^ (change <<% offset), k) == has_bit(low, k)
  }

  claim every k in 0..64 {
    k + 64 < offset + width
      or has_bit(high ^ ((change >> 1) >> (63 - offset)), k) == has_bit(high, k)
  }
}

proof fn reads_flipped_field(low: u64, high: u64, offset: Offset, width: Width, change: u64) {
  require change <= low_mask(width)
  claim join(low ^ (change <<% offset), high ^ ((change >> 1) >> (63 - offset)), offset, width)
    == (join(low, high, offset, width) ^ change)
}

proof fn same_bits_read_alike(a: [u64], a_start: Int, b: [u64], b_start: Int, width: Width) {
  require a_start >= 0, a_start / 64 + 1 < a.size, b_start >= 0, b_start / 64 + 1 < b.size
  require every bit in a_start..a_start + width {
    is_set(a, bit) == is_set(b, bit - a_start + b_start)
  }

  claim bits_at(a, a_start, width) == bits_at(b, b_start, width)

  prove every k in 0..64 {
    has_bit(bits_at(a, a_start, width), k) == has_bit(bits_at(b, b_start, width), k)
  }
}

proof fn same_words_are_same_numbers(longer: Packed, shorter: Packed) {
  require longer.size >= shorter.size, longer.width == shorter.width
  require longer.words.size >= shorter.words.size
  require every i, word in shorter.words { longer.words[i] == word }
  claim every index in 0..shorter.size { longer.at(index) == shorter.at(index) }
}

// A wide number lands above the narrow ones that haven't moved, and below the wide ones that have.
proof fn widening_spares_others(
  words: [u64],
  before: [u64],
  size: Count,
  index: Int,
  narrow: Width,
  wide: Width,
) {
  require 0 <= index < size, narrow <= wide, words.size == before.size == words_for(size, wide)
  require every bit in 0..words.size * 64 {
    index * wide <= bit < index * wide + wide or is_set(words, bit) == is_set(before, bit)
  }

  claim every i in 0..index {
    bits_at(words, i * narrow, narrow) == bits_at(before, i * narrow, narrow)
  } by {
    same_bits_read_alike(words, i * narrow, before, i * narrow, narrow)
  }

  claim every i in index + 1..size {
    bits_at(words, i * wide, wide) == bits_at(before, i * wide, wide)
  } by {
    same_bits_read_alike(words, i * wide, before, i * wide, wide)
  }
}

proof fn bit_of_raised(low: u64, high: u64, width: Width, k: Offset) {
  claim has_bit(raised(low, high, width), k)
    == if k < width { has_bit(low, k + 64 - width) } else { has_bit(high, k - width) }
}

proof fn flips_back(a: u64, b: u64) { claim (a ^ (a ^ b)) == b }
