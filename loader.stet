// Reads a save a byte at a time, so it can't matter where the pieces are cut.

part of format

// Why some bytes, or their source, were refused.
pub type BadSave =
  | not_a_save
  | unknown_version(u64)
  | cut_short
  | trailing_bytes
  | damaged
  | stalled

BadSave is Shown {
  fn text(self) -> Text {
    match self {
      :not_a_save => "these bytes aren't a saved permutation"
      :unknown_version(number) => "the save is in version {number} of the format, which is unknown"
      :cut_short => "the save is cut short"
      :trailing_bytes => "more bytes follow the end of the save"
      :damaged => "the save is damaged"
      :stalled => "the source stalled, giving only empty pieces"
    }
  }
}

// What a save says. Its checksum is right, but a forger can choose the rest.
pub data Contents {
  destinations: Packed,
  marks: RankedSet,
  spacing: Spacing,
  has_trailing_bytes: Bool,
}

pub type Loader {
  words_read: Size = 0,
  word: [u8; 8] = [0; 8],
  filled: Size = 0,  // How many bytes of the next word have arrived.
  checksum: u32 = 0,
  size: Count = 0,
  spacing: Spacing = 1,
  destinations: List<u64> = [],
  marks: List<u64> = [],
  pub readonly has_trailing_bytes: Bool = false,
}
  claim @filled < 8 and @words_read * 8 + @filled <= byte_count(@size)
  claim @destinations.size == max(min(@words_read, destinations_end(@size)) - header_end, 0)
  claim @marks.size == max(min(@words_read, marks_end(@size)) - destinations_end(@size), 0)

pub fn Loader.new() -> Loader {
  claim result.position() == 0 and not result.has_trailing_bytes
  claim every bytes: List<u8> { result.has_read(bytes) }

  Loader {}
}

// How many bytes it has read, apart from any that follow the save.
pub spec fn Loader.position(self) -> Int { @words_read * 8 + @filled }

pub fn Loader.add(edit self, piece: [u8]) fails BadSave {
  spec start = (old self).position()

  proved require not @has_trailing_bytes
  claim never panics
  claim terminates
  claim if succeeds {
    if @has_trailing_bytes {
      @is_complete() and @position() < start + piece.size
    } else {
      @position() == start + piece.size
    }
  }

  claim every bytes: List<u8> {
    if succeeds and (old self).has_read(bytes) and appears_at(bytes, piece, start) {
      @has_read(bytes)
    }
  }

  claim every bytes: List<u8> {
    if is_intact(bytes) and (old self).has_read(bytes) and agrees_at(bytes, piece, start) {
      succeeds and @has_read(bytes)
    }
  }

  for i in 0..piece.size {
    invariant not @has_trailing_bytes and @position() == start + i

    if @is_complete() {
      @has_trailing_bytes = true
      return
    }

    @add_byte(piece[i])
  }
}

pub fn Loader.finish(take self) -> Contents fails BadSave {
  claim never panics
  claim if not (old self).is_complete() { fails :cut_short }
  claim if succeeds {
    are_saveable(result.destinations, result.marks)
      and (old self).position() == byte_count(result.destinations.size)
      and result.has_trailing_bytes == old @has_trailing_bytes
  }

  claim every bytes: List<u8> {
    if succeeds and (old self).has_read(bytes) {
      starts_with_save(bytes, result.destinations, result.marks, result.spacing)
    }
  }

  claim if (old self).is_complete() and (old self).has_zero_padding() { succeeds }

  if not @is_complete() { fail :cut_short }
  if not @has_zero_padding() { fail :damaged }
  destinations = Packed.from_words(take @destinations, @size, packed.width_below(@size))
  proof words_are_the_row(destinations)
  Contents {
    destinations,
    marks: RankedSet.from_words(take @marks, @size),
    spacing: @spacing,
    has_trailing_bytes: @has_trailing_bytes,
  }
}

pub fn Loader.is_complete(self) -> Bool { @filled == 0 and @words_read > marks_end(@size) }

// The bits that fill out each row's last word are all 0.
pub fn Loader.has_zero_padding(self) -> Bool {
  ends_in_zeros(@destinations, destination_bits(@size)) and ends_in_zeros(@marks, @size)
}

inline fn Loader.add_byte(edit self, byte: u8) fails BadSave {
  proved require not @is_complete()
  claim never panics
  claim @has_trailing_bytes == old @has_trailing_bytes
  claim if succeeds { @position() == (old self).position() + 1 }
  claim every bytes: List<u8> {
    if (old self).has_read(bytes) and bytes.get((old self).position()) == byte {
      if succeeds { @has_read(bytes) } else { not is_intact(bytes) }
    }
  }

  if @words_read == 0 and byte != magic[@filled] { fail :not_a_save }
  @word[@filled] = byte
  @filled = (@filled + 1) % 8
  if @filled == 0 { @read_word() }
}

fn Loader.read_word(edit self) fails BadSave {
  proved require @filled == 0 and not @is_complete()
  claim never panics
  claim @filled == 0 and @has_trailing_bytes == old @has_trailing_bytes
  claim if succeeds { @words_read == old @words_read + 1 }
  claim every bytes: List<u8> {
    if (old self).has_next_word(bytes) {
      if succeeds { @has_read_words(bytes) } else { not is_intact(bytes) }
    }
  }

  proof reads_next_word(self)
  (index, word) = (@words_read, @word.load_le64(0))
  match index {
    0 => {}
    1 => if word != version { fail :unknown_version(word) }
    2 => @size = Count.of(word) else fail :damaged
    3 => @spacing = Spacing.of(word) else fail :damaged
    _ if index < destinations_end(@size) =>
      push_word(edit @destinations, word, @size, packed.width_below(@size))
    _ if index < marks_end(@size) => push_word(edit @marks, word, @size, 1)
    else => if word != @checksum { fail :damaged }
  }

  @checksum = crc.crc32(@checksum, @word)
  @words_read += 1
}

// The stated size may be a lie, so a row's capacity is at most this many times what has arrived.
// The last move then copies a 16th of the row, which is at most 3 of an item's 48 bits.
const growth = 16

// The whole row will have `size` numbers of this width.
fn push_word(edit row: List<u64>, word: u64, size: Count, width: Width) {
  proved require row.size < (size * width).ceil_div(64)
  claim never panics
  claim terminates
  claim row == old row + [word]

  // This counts the spare words that from_words adds, so that it won't move the row again.
  var capacity = packed.words_for(size, width)
  while capacity / growth > row.size { capacity /= growth }
  row.reserve_exact(capacity - row.size)
  row.push(word)
}

fn ends_in_zeros(row: [u64], bits: Size) -> Bool {
  row.is_empty() or row.last() == without_padding(row, bits, row.size - 1)
}
