// Why the loader accepts just the saves, and gives back what they were made from.

part of format

// What the loader holds is what these bytes begin with.
pub spec fn Loader.has_read(self, bytes: [u8]) -> Bool {
  opaque

  @position() <= bytes.size
    and @has_read_words(bytes)
    and (every k in 0..@filled { @word[k] == bytes[@words_read * 8 + k] })
    and every k in 0..min(@position(), 8) { bytes[k] == magic[k] }
}

spec fn Loader.has_read_words(self, bytes: [u8]) -> Bool {
  (@words_read <= 1 or word_at(bytes, 1) == version)
    and (@words_read <= 2 or word_at(bytes, 2) == @size)
    and (@words_read <= 3 or word_at(bytes, 3) == @spacing)
    and has_row_at(bytes, @destinations, header_end)
    and has_row_at(bytes, @marks, destinations_end(@size))
    and (@words_read <= marks_end(@size) or has_checksum_at(bytes, marks_end(@size)))
    and @checksum == checksum_before(bytes, @words_read)
}

spec fn has_row_at(bytes: [u8], row: [u64], start: Int) -> Bool {
  every i, word in row { word == word_at(bytes, start + i) }
}

// The word that it has gathered is the one that comes next in these bytes.
spec fn Loader.has_next_word(self, bytes: [u8]) -> Bool {
  @has_read_words(bytes)
    and @words_read * 8 + 8 <= bytes.size
    and @word == bytes[@words_read * 8..@words_read * 8 + 8]
}

// The header, the length and the checksum are right.
pub spec fn is_intact(bytes: [u8]) -> Bool {
  opaque

  size = Count.of(word_at(bytes, 2)) else return false
  bytes.size == byte_count(size)
    and (every k in 0..8 { bytes[k] == magic[k] })
    and word_at(bytes, 1) == version
    and Spacing.of(word_at(bytes, 3)) is not none
    and has_checksum_at(bytes, marks_end(size))
}

// The piece is what the bytes have from `at`, for as far as they go.
pub spec fn agrees_at(bytes: [u8], piece: [u8], at: Int) -> Bool {
  at >= 0 and every k in 0..min(piece.size, bytes.size - at) { piece[k] == bytes[at + k] }
}

proof fn reads_next_word(loader: Loader) {
  claim every bytes: List<u8> {
    if loader.has_next_word(bytes) {
      word_at(bytes, loader.words_read) == loader.word.load_le64(0)
        and checksum_before(bytes, loader.words_read + 1)
          == crc.crc32_of(loader.checksum, loader.word)
    }
  }
}

proof fn reads_header(bytes: [u8], destinations: Packed, marks: RankedSet, spacing: Spacing) {
  require starts_with_save(bytes, destinations, marks, spacing)
  claim are_saveable(destinations, marks) and bytes.size >= byte_count(destinations.size)
  claim word_at(bytes, 0) == magic.load_le64(0) and word_at(bytes, 1) == version
  claim word_at(bytes, 2) == destinations.size and word_at(bytes, 3) == spacing
}

pub proof fn encoding_is_intact(destinations: Packed, marks: RankedSet, spacing: Spacing) {
  spec bytes = encoding(destinations, marks, spacing)

  require are_saveable(destinations, marks)

  claim is_intact(bytes)

  encoding_is_a_save(destinations, marks, spacing)
  reads_header(bytes, destinations, marks, spacing)
}

// A save says all there is to say about its contents.
pub proof fn save_has_one_meaning(
  loaded: Contents,
  destinations: Packed,
  marks: RankedSet,
  spacing: Spacing,
) {
  spec bytes = encoding(destinations, marks, spacing)

  require are_saveable(destinations, marks)
  require starts_with_save(bytes, loaded.destinations, loaded.marks, loaded.spacing)

  claim loaded.destinations.is_same_as(destinations)
  claim loaded.marks.is_same_as(marks) and loaded.spacing == spacing

  encoding_is_a_save(destinations, marks, spacing)
  reads_header(bytes, destinations, marks, spacing)
  reads_header(bytes, loaded.destinations, loaded.marks, loaded.spacing)
  (size, bits) = (destinations.size, destination_bits(destinations.size))
  width = packed.width_below(size)
  prove every i in 0..bits.ceil_div(64) {
    loaded.destinations.row_word(width, i) == destinations.row_word(width, i)
  } by {
    prove word_at(bytes, header_end + i) == saved_word(destinations, marks, spacing, header_end + i)
    prove word_at(bytes, header_end + i)
      == saved_word(loaded.destinations, loaded.marks, spacing, header_end + i)
  }

  prove every i in 0..size.ceil_div(64) {
    row_word(loaded.marks.words, size, i) == row_word(marks.words, size, i)
  } by {
    index = destinations_end(size) + i
    prove word_at(bytes, index) == saved_word(destinations, marks, spacing, index)
    prove word_at(bytes, index) == saved_word(loaded.destinations, loaded.marks, spacing, index)
  }

  rows_have_same_bits(loaded.marks.words, marks.words, size)
  packed.same_rows_are_same_numbers(loaded.destinations, destinations, width)
}

proof fn rows_have_same_bits(a: [u64], b: [u64], bits: Size) {
  require bits <= a.size * 64, bits <= b.size * 64
  require every i in 0..bits.ceil_div(64) { row_word(a, bits, i) == row_word(b, bits, i) }
  claim every bit in 0..bits { packed.is_set(a, bit) == packed.is_set(b, bit) }
}

// And some contents have just one save.
pub proof fn save_is_the_encoding(
  bytes: [u8],
  destinations: Packed,
  marks: RankedSet,
  spacing: Spacing,
) {
  require starts_with_save(bytes, destinations, marks, spacing)
  require bytes.size == byte_count(destinations.size)
  claim bytes == encoding(destinations, marks, spacing)

  end = marks_end(destinations.size)
  has_first_words(bytes, destinations, marks, spacing, end)
  word_has_its_bytes(bytes, end)
}

proof fn has_first_words(
  bytes: [u8],
  destinations: Packed,
  marks: RankedSet,
  spacing: Spacing,
  count: Int,
) {
  require 0 <= count * 8 <= bytes.size, has_words(bytes, destinations, marks, spacing, count)
  claim bytes[..count * 8] == first_words(destinations, marks, spacing, count)

  if count > 0 {
    has_first_words(bytes, destinations, marks, spacing, count - 1)
  }
}

pub proof fn changed_byte_shows(bytes: [u8], at: Int, byte: u8) {
  require is_intact(bytes), 0 <= at < bytes.size, byte != bytes[at]
  claim not is_intact(bytes.with_item_at(at, byte))

  (changed, end) = (bytes.with_item_at(at, byte), bytes.size / 8 - 1)
  if at < end * 8 { crc.crc32_shows_change(0, bytes[..end * 8], at, byte) }
}

pub proof fn ends_with_the_bytes(loader: Loader, bytes: [u8]) {
  require loader.has_read(bytes), is_intact(bytes)

  about loader.has_read(bytes), is_intact(bytes)
  claim loader.position() <= bytes.size
    and loader.is_complete() == (loader.position() == bytes.size)
}

pub proof fn save_has_zero_padding(
  loader: Loader,
  destinations: Packed,
  marks: RankedSet,
  spacing: Spacing,
) {
  spec bytes = encoding(destinations, marks, spacing)

  require are_saveable(destinations, marks), loader.has_read(bytes), loader.is_complete()

  claim loader.has_zero_padding()

  encoding_is_a_save(destinations, marks, spacing)
  reads_header(bytes, destinations, marks, spacing)
  size = destinations.size
  prove word_at(bytes, destinations_end(size) - 1)
    == saved_word(destinations, marks, spacing, destinations_end(size) - 1)
  saved_table_ends_in_zeros(loader.destinations, destinations, packed.width_below(size))
  saved_row_ends_in_zeros(loader.marks, marks.words, size)
}

proof fn saved_row_ends_in_zeros(loaded: [u64], saved: [u64], bits: Size) {
  require loaded.size <= 1 << 48
  require loaded.size == 0 or loaded[loaded.size - 1] == row_word(saved, bits, loaded.size - 1)
  claim ends_in_zeros(loaded, bits)

  masks_twice(saved.get(loaded.size - 1) else 0, (u64(1) << (bits % 64)) - 1)
}

proof fn saved_table_ends_in_zeros(loaded: [u64], saved: Packed, width: Width) {
  spec bits = saved.size * width

  require loaded.size == bits.ceil_div(64)
  require loaded.size == 0 or loaded[loaded.size - 1] == saved.row_word(width, loaded.size - 1)

  claim ends_in_zeros(loaded, bits)

  if bits % 64 > 0 { needs_no_mask(loaded[bits / 64], bits % 64) }
}

proof fn needs_no_mask(word: u64, bits: Offset) {
  require every k in 0..64 { k < bits or not has_bit(word, k) }
  claim (word & ((u64(1) << bits) - 1)) == word
}

proof fn masks_twice(word: u64, mask: u64) { claim ((word & mask) & mask) == (word & mask) }

// The marks that are saved again are a new set, with the same members.
pub proof fn saves_again_alike(
  destinations: Packed,
  marks: RankedSet,
  rebuilt: RankedSet,
  spacing: Spacing,
) {
  require rebuilt.is_same_as(marks), are_saveable(destinations, marks)
  claim every bytes: List<u8> {
    if starts_with_save(bytes, destinations, marks, spacing)
        and bytes.size == byte_count(destinations.size) {
      bytes == encoding(destinations, rebuilt, spacing)
    }
  } by {
    save_is_the_encoding(bytes, destinations, rebuilt, spacing)
  }

  prove every index in 0..marks_end(destinations.size) {
    saved_word(destinations, marks, spacing, index)
      == saved_word(destinations, rebuilt, spacing, index)
  } by {
    if index >= destinations_end(destinations.size) {
      same_members_are_same_words(marks, rebuilt, index - destinations_end(destinations.size))
    }
  }
}

proof fn same_members_are_same_words(a: RankedSet, b: RankedSet, index: Int) {
  require a.is_same_as(b), 0 <= index < a.limit.ceil_div(64)
  claim row_word(a.words, a.limit, index) == row_word(b.words, a.limit, index)

  prove every k in 0..64 {
    has_bit(row_word(a.words, a.limit, index), k) == has_bit(row_word(b.words, a.limit, index), k)
  }
}
