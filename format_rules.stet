// FORMAT.md, as claims state it. Nothing here is built.

part of format

pub spec fn are_saveable(destinations: Packed, marks: RankedSet) -> Bool {
  destinations.fits_in(packed.width_below(destinations.size)) and marks.limit == destinations.size
}

// The bytes begin with the save of these.
pub spec fn starts_with_save(
  bytes: [u8],
  destinations: Packed,
  marks: RankedSet,
  spacing: Spacing,
) -> Bool {
  opaque

  are_saveable(destinations, marks)
    and bytes.size >= byte_count(destinations.size)
    and has_words(bytes, destinations, marks, spacing, marks_end(destinations.size))
    and has_checksum_at(bytes, marks_end(destinations.size))
}

spec fn has_words(
  bytes: [u8],
  destinations: Packed,
  marks: RankedSet,
  spacing: Spacing,
  count: Int,
) -> Bool {
  every index in 0..count {
    word_at(bytes, index) == saved_word(destinations, marks, spacing, index)
  }
}

spec fn saved_word(destinations: Packed, marks: RankedSet, spacing: Spacing, index: Int) -> u64 {
  opaque

  size = destinations.size
  match index {
    0 => magic.load_le64(0)
    1 => version
    2 => u64(size)
    3 => u64(spacing)
    _ if index < destinations_end(size) =>
      destinations.row_word(packed.width_below(size), index - header_end)
    else => row_word(marks.words, size, index - destinations_end(size))
  }
}

spec fn row_word(row: [u64], bits: Size, index: Int) -> u64 {
  word = row.get(index) else return 0
  if index < bits / 64 { word } else { word & ((u64(1) << (bits % 64)) - 1) }
}

spec fn has_checksum_at(bytes: [u8], index: Int) -> Bool {
  word_at(bytes, index) == checksum_before(bytes, index)
}

spec fn word_at(bytes: [u8], index: Int) -> u64 {
  opaque

  if 0 <= index and index * 8 + 8 <= bytes.size { bytes.load_le64(index * 8) } else { 0 }
}

spec fn checksum_before(bytes: [u8], index: Int) -> u32 {
  opaque

  if 0 < index * 8 <= bytes.size { crc.crc32_of(0, bytes[..index * 8]) } else { 0 }
}

// A whole save.
pub spec fn encoding(destinations: Packed, marks: RankedSet, spacing: Spacing) -> [u8] {
  opaque

  body = first_words(destinations, marks, spacing, marks_end(destinations.size))
  body + bytes_of(crc.crc32_of(0, body))
}

spec fn first_words(destinations: Packed, marks: RankedSet, spacing: Spacing, count: Int) -> [u8] {
  claim result.size == max(count, 0) * 8

  if count <= 0 { return [] }
  first_words(destinations, marks, spacing, count - 1)
    + bytes_of(saved_word(destinations, marks, spacing, count - 1))
}

spec fn bytes_of(word: u64) -> [u8] {
  opaque

  claim result.size == 8 and result.load_le64(0) == word

  [byte_of(word, 0), byte_of(word, 1), byte_of(word, 2), byte_of(word, 3)]
    + [byte_of(word, 4), byte_of(word, 5), byte_of(word, 6), byte_of(word, 7)]
}
