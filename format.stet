// The bytes of a save, as FORMAT.md gives them. Users keep their saves, so a change to the bytes
// needs a new version, and the old one still has to load.

import crc
import ./packed { Count, Offset, Packed, Width }
import ./ranked { RankedSet }
import ./shortcuts { Spacing }

part format_rules, loader, proofs/loading, proofs/writing

const magic: [u8] = "STETPERM"
const version: u64 = 1

// The header has the magic, the version, the size and the spacing. Places are counted in words.
const header_end = 4

fn destinations_end(size: Count) -> Size { header_end + destination_bits(size).ceil_div(64) }

// The checksum is the one word that follows.
fn marks_end(size: Count) -> Size { destinations_end(size) + size.ceil_div(64) }

fn destination_bits(size: Count) -> Size { size * packed.width_below(size) }

pub fn byte_count(size: Count) -> Size { (marks_end(size) + 1) * 8 }

// A piece is at most 64 KB.
const piece_words = 8192

// `marks` has the positions of the shortcuts.
pub fn write<E>(destinations: Packed, marks: RankedSet, spacing: Spacing, add: fn([u8]) fails E)
    fails E {
  proved require are_saveable(destinations, marks)

  spec whole = encoding(destinations, marks, spacing)

  // Each piece is the next part of `whole`.
  proof encoding_is_a_save(destinations, marks, spacing)
  end = marks_end(destinations.size)
  var checksum: u32 = 0, written: Size = 0
  while written < end {
    invariant written <= end and checksum == checksum_before(whole, written)

    next = min(written + piece_words, end)
    piece = make_piece(destinations, marks, spacing, written, next)

    // A checksum of pieces is that of their bytes together.
    proof checksum_goes_on(whole, written, next)
    checksum = crc.crc32(checksum, piece)
    add(piece)
    written = next
  }

  // Only the checksum is left.
  proof word_has_its_bytes(whole, end)
  add(u64(checksum).le_bytes())
}

fn make_piece(
  destinations: Packed,
  marks: RankedSet,
  spacing: Spacing,
  from: Size,
  to: Size,
) -> List<u8> {
  spec whole = encoding(destinations, marks, spacing)

  proved require are_saveable(destinations, marks) and from <= to <= marks_end(destinations.size)
  claim never panics
  claim to * 8 <= whole.size and result == whole[from * 8..to * 8]

  proof encoding_is_a_save(destinations, marks, spacing)
  var piece = List<u8>()
  for index in from..to {
    invariant piece == whole[from * 8..index * 8]

    proof word_has_its_bytes(whole, index)
    piece.put_le64(word_to_write(destinations, marks, spacing, index))
  }

  piece
}

fn word_to_write(destinations: Packed, marks: RankedSet, spacing: Spacing, index: Size) -> u64 {
  proved require are_saveable(destinations, marks) and index < marks_end(destinations.size)
  claim never panics
  claim result == saved_word(destinations, marks, spacing, index)

  size = destinations.size
  if index < header_end {
    [magic.load_le64(0), version, u64(size), u64(spacing)][index]
  } else if index < destinations_end(size) {
    destinations_word(destinations, index - header_end)
  } else {
    without_padding(marks.words, size, index - destinations_end(size))
  }
}

// A save always has the fewest bits for each destination, even if the table has more.
fn destinations_word(destinations: Packed, index: Size) -> u64 {
  proved require destinations.fits_in(packed.width_below(destinations.size))
  proved require index * 64 < destination_bits(destinations.size)
  claim never panics
  claim result == destinations.row_word(packed.width_below(destinations.size), index)

  width = packed.width_below(destinations.size)
  if destinations.width == width {
    proof words_are_the_row(destinations)
    without_padding(destinations.words, destination_bits(destinations.size), index)
  } else {
    destinations.word_at_width(width, index)
  }
}

// One word of a row of bits, with 0 for each bit that's past the row's end.
fn without_padding(row: [u64], bits: Size, index: Size) -> u64 {
  if index < bits / 64 { row[index] } else { row[index] & ((u64(1) << (bits % 64)) - 1) }
}
