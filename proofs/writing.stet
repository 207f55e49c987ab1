// Why the pieces that are written add up to a save.

part of format

proof fn words_after_append(bytes: [u8], word: u64, count: Int) {
  require bytes.size == count * 8
  claim word_at(bytes + bytes_of(word), count) == word by {
    loads_same(bytes + bytes_of(word), count * 8, bytes_of(word), 0)
  }

  claim every index in 0..count {
    word_at(bytes + bytes_of(word), index) == word_at(bytes, index)
  } by {
    loads_same(bytes + bytes_of(word), index * 8, bytes, index * 8)
  }
}

proof fn first_words_read_back(
  destinations: Packed,
  marks: RankedSet,
  spacing: Spacing,
  count: Int,
) {
  claim has_words(
    first_words(destinations, marks, spacing, count),
    destinations,
    marks,
    spacing,
    count,
  )

  if count > 0 {
    first_words_read_back(destinations, marks, spacing, count - 1)
    earlier = first_words(destinations, marks, spacing, count - 1)
    words_after_append(earlier, saved_word(destinations, marks, spacing, count - 1), count - 1)
  }
}

pub proof fn encoding_is_a_save(destinations: Packed, marks: RankedSet, spacing: Spacing) {
  spec bytes = encoding(destinations, marks, spacing)

  require are_saveable(destinations, marks)

  claim bytes.size == byte_count(destinations.size)
  claim starts_with_save(bytes, destinations, marks, spacing)

  end = marks_end(destinations.size)
  body = first_words(destinations, marks, spacing, end)
  first_words_read_back(destinations, marks, spacing, end)
  prove bytes == body + bytes_of(crc.crc32_of(0, body))
  words_after_append(body, crc.crc32_of(0, body), end)
  prove bytes[..end * 8] == body
}

proof fn word_has_its_bytes(bytes: [u8], index: Int) {
  require 0 <= index, index * 8 + 8 <= bytes.size
  claim bytes[index * 8..index * 8 + 8] == bytes_of(word_at(bytes, index))

  loads_same(bytes, index * 8, bytes_of(word_at(bytes, index)), 0)
}

proof fn checksum_goes_on(bytes: [u8], from: Int, to: Int) {
  require 0 <= from < to, to * 8 <= bytes.size
  claim crc.crc32_of(checksum_before(bytes, from), bytes[from * 8..to * 8])
    == checksum_before(bytes, to)

  crc.crc32_of_concatenation(0, bytes[..from * 8], bytes[from * 8..to * 8])
  prove bytes[..from * 8] + bytes[from * 8..to * 8] == bytes[..to * 8]
}
