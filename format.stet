// The bytes of a save, as FORMAT.md gives them. Users keep their saves, so a change to the bytes
// needs a new version, and the old one still has to load.

import crc
import ./packed { Count, Packed }
import ./ranked { RankedSet }
import ./shortcuts { Spacing }

part loader

const magic: [u8] = "STETPERM"
const version: u64 = 1

// The header has the magic, the version, the size and the spacing. Places are counted in words.
const header_end = 4

fn destinations_end(size: Count) -> Size { header_end + destination_bits(size).ceil_div(64) }

// The checksum is the one word that follows.
fn marks_end(size: Count) -> Size { destinations_end(size) + size.ceil_div(64) }

fn destination_bits(size: Count) -> Size { size * packed.width_below(size) }

pub fn byte_count(size: Count) -> Size { (marks_end(size) + 1) * 8 }

pub spec fn are_saveable(destinations: Packed, marks: RankedSet) -> Bool {
  destinations.width == packed.width_below(destinations.size) and marks.limit == destinations.size
}

// A piece is at most 64 KB.
const piece_words = 8192

// `marks` has the positions of the shortcuts.
pub fn write<E>(destinations: Packed, marks: RankedSet, spacing: Spacing, add: fn([u8]) fails E)
    fails E {
  end = marks_end(destinations.size)
  var checksum: u32 = 0
  for first in 0..end by piece_words {
    var piece = List<u8>()
    for index in first..min(first + piece_words, end) {
      piece.put_le64(word_to_write(destinations, marks, spacing, index))
    }

    checksum = crc.crc32(checksum, piece)
    add(piece)
  }

  add(u64(checksum).le_bytes())
}

fn word_to_write(destinations: Packed, marks: RankedSet, spacing: Spacing, index: Size) -> u64 {
  size = destinations.size
  if index < header_end {
    [magic.load_le64(0), version, u64(size), u64(spacing)][index]
  } else if index < destinations_end(size) {
    without_padding(destinations.words, destination_bits(size), index - header_end)
  } else {
    without_padding(marks.words, size, index - destinations_end(size))
  }
}

// One word of a row of bits, with 0 for each bit that's past the row's end.
fn without_padding(row: [u64], bits: Size, index: Size) -> u64 {
  if index < bits / 64 { row[index] } else { row[index] & ((u64(1) << (bits % 64)) - 1) }
}
