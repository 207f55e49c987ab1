// Why the pieces that are written add up to a save.

part of format

proof fn first_words_read_back(
  destinations: Packed,
  marks: RankedSet,
  spacing: Spacing,
  count: Int,
) {
  claim has_words(
    first_words(destinations, marks, spacing, count),
    destinations,
    marks,
    spacing,
    count,
  )

  if count > 0 {
    first_words_read_back(destinations, marks, spacing, count - 1)
  }
}

pub proof fn encoding_is_a_save(destinations: Packed, marks: RankedSet, spacing: Spacing) {
  spec bytes = encoding(destinations, marks, spacing)

  require are_saveable(destinations, marks)

  claim bytes.size == byte_count(destinations.size)
  claim starts_with_save(bytes, destinations, marks, spacing)

  end = marks_end(destinations.size)
  first_words_read_back(destinations, marks, spacing, end)
}

proof fn word_has_its_bytes(bytes: [u8], index: Int) {
  require 0 <= index, index * 8 + 8 <= bytes.size
  claim bytes[index * 8..index * 8 + 8] == bytes_of(word_at(bytes, index))
}

proof fn checksum_goes_on(bytes: [u8], from: Int, to: Int) {
  require 0 <= from < to, to * 8 <= bytes.size
  claim crc.crc32_of(checksum_before(bytes, from), bytes[from * 8..to * 8])
    == checksum_before(bytes, to)
}

// A table that has the format's width is saved, and loaded, a word at a time.
proof fn words_are_the_row(table: Packed) {
  spec bits = table.size * table.width

  claim every i in 0..bits.ceil_div(64) {
    table.row_word(table.width, i) == row_word(table.words, bits, i)
  } by {
    packed.row_ends_in_zeros(table, table.width, i)
    prove every k in 0..64 {
      has_bit(table.row_word(table.width, i), k) == has_bit(row_word(table.words, bits, i), k)
    } by {
      if i * 64 + k < bits { packed.own_row_is_words(table, i, k) }
    }
  }
}
