// Why writing one packed number leaves the others alone, a bit at a time.

part of packed

spec fn is_set(words: [u64], bit: Int) -> Bool {
  0 <= bit < words.size * 64 and has_bit(words[bit / 64], bit % 64)
}

spec fn bits_at(words: [u64], start: Int, width: Width) -> u64 {
  if start < 0 or start / 64 + 1 >= words.size { return 0 }
  join(words[start / 64], words[start / 64 + 1], start % 64, width)
}

proof fn flips_one_field(low: u64, high: u64, offset: Offset, width: Width, change: u64) {
  require change <= low_mask(width)
  claim every k in 0..64 {
    offset <= k < offset + width or has_bit(low ^ (change <<% offset), k) == has_bit(low, k)
  }

  claim every k in 0..64 {
    k + 64 < offset + width
      or has_bit(high ^ ((change >> 1) >> (63 - offset)), k) == has_bit(high, k)
  }
}

proof fn reads_flipped_field(low: u64, high: u64, offset: Offset, width: Width, change: u64) {
  require change <= low_mask(width)
  claim join(low ^ (change <<% offset), high ^ ((change >> 1) >> (63 - offset)), offset, width)
    == (join(low, high, offset, width) ^ change)
}

proof fn same_bits_read_alike(a: [u64], b: [u64], start: Int, width: Width) {
  require a.size == b.size
  require every bit in start..start + width { is_set(a, bit) == is_set(b, bit) }
  claim bits_at(a, start, width) == bits_at(b, start, width)

  if start >= 0 and start / 64 + 1 < a.size {
    prove every k in 0..64 {
      has_bit(bits_at(a, start, width), k) == has_bit(bits_at(b, start, width), k)
    }
  }
}

proof fn flips_back(a: u64, b: u64) { claim (a ^ (a ^ b)) == b }
