// Why writing one packed number leaves the others alone, a bit at a time.

part of packed

spec fn is_set(words: [u64], bit: Int) -> Bool {
  0 <= bit < words.size * 64 and has_bit(words[bit / 64], bit % 64)
}

spec fn bits_at(words: [u64], start: Int, width: Width) -> u64 {
  if start < 0 or start / 64 + 1 >= words.size { return 0 }
  join(words[start / 64], words[start / 64 + 1], start % 64, width)
}

proof fn flips_one_field(low: u64, high: u64, offset: Offset, width: Width, change: u64) {
  require change <= low_mask(width)
  claim every k in 0..64 {
    offset <= k < offset + width or has_bit(low ^ (change <<% offset), k) == has_bit(low, k)
  }

  claim every k in 0..64 {
    k + 64 < offset + width
      or has_bit(high ^ ((change >> 1) >> (63 - offset)), k) == has_bit(high, k)
  }
}

proof fn reads_flipped_field(low: u64, high: u64, offset: Offset, width: Width, change: u64) {
  require change <= low_mask(width)
  claim join(low ^ (change <<% offset), high ^ ((change >> 1) >> (63 - offset)), offset, width)
      == (join(low, high, offset, width) ^ change) by {
    cases offset
  }
}

proof fn joined_bits(low: u64, high: u64, offset: Offset, width: Width) {
  claim every k in 0..64 {
    has_bit(join(low, high, offset, width), k)
      == (k < width and (has_bit(low, offset + k) or has_bit(high, offset + k - 64)))
  }
}

proof fn same_bits_read_alike(a: [u64], b: [u64], start: Int, width: Width) {
  require a.size == b.size
  require every bit in start..start + width { is_set(a, bit) == is_set(b, bit) }
  claim bits_at(a, start, width) == bits_at(b, start, width)

  if start >= 0 and start / 64 + 1 < a.size {
    joined_bits(a[start / 64], a[start / 64 + 1], start % 64, width)
    joined_bits(b[start / 64], b[start / 64 + 1], start % 64, width)
    prove every k in 0..64 {
      has_bit(bits_at(a, start, width), k) == has_bit(bits_at(b, start, width), k)
    } by {
      if k < width { prove is_set(a, start + k) == is_set(b, start + k) }
    }

    equal_by_bits(bits_at(a, start, width), bits_at(b, start, width))
  }
}

proof fn equal_by_bits(a: u64, b: u64) {
  require every k in 0..64 { has_bit(a, k) == has_bit(b, k) }
  claim a == b by bits
}

proof fn flips_back(a: u64, b: u64) { claim (a ^ (a ^ b)) == b }
