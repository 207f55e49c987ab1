import codec
import random
import ./helpers { DiskFailed, pack }
import ./model { all_orders, save_by_hand, with_checksum }
import ./permutation { NotAPermutation, Permutation }
import ./test/lists { counting, rotation, shuffled }

// FORMAT.md's example. Every later release has to load these very bytes.
const example = "535445545045524d"
  + "0100000000000000"
  + "0400000000000000"
  + "0200000000000000"
  + "d200000000000000"
  + "0300000000000000"
  + "75c0d21f00000000"

// Where a cycle of 100 has its shortcuts, at spacing 16.
const seven_marks: List<Int> = [0, 16, 32, 48, 64, 80, 88]

fn pieces_of(order: Permutation) -> List<List<u8>> {
  var pieces = List<List<u8>>()
  order.save(piece => pieces.push(piece))
  pieces
}

test "a save has the documented bytes" {
  expect codec.hex(Permutation.from_list([2, 0, 1, 3], 2).to_bytes()) == example
  expect codec.hex(save_by_hand([2, 0, 1, 3], 2, [0, 1])) == example
  expect Permutation.from_list(rotation(100)).to_bytes()
    == save_by_hand(rotation(100), 16, seven_marks)
}

test "a save agrees with one that's written by hand, and is about the size of its memory" {
  size = each(0, 1, 2, 3, 16, 17, 63, 64, 65, 128, 256, 257, 2049)
  var rng = random.new(1)
  list = shuffled(size, edit rng)
  (spacing, marked) = each((1, counting(size)), (size + 1, List<Int>()))
  order = Permutation.from_list(list, spacing)
  expect order.to_bytes() == save_by_hand(list, spacing, marked)
  expect order.to_bytes().size <= order.memory_bytes() + 100
}

test "a table that's wider than it needs to be saves as a narrow one does" {
  size = each(0, 1, 2, 3, 16, 17, 63, 64, 65, 128, 256, 257, 2048)
  var rng = random.new(1)
  list = shuffled(size, edit rng)
  var wide = pack(list)
  wide.widen(each(wide.width + 1, 48))

  var bytes = List<u8>()
  write(wide, RankedSet.new(size), 5000, piece => bytes.extend(piece))
  expect bytes == save_by_hand(list, 5000, [])
}

test "a large save comes in small pieces" {
  pieces = pieces_of(Permutation.identity(70_000))
  expect pieces.size > 2 and pieces.all(piece => 0 < piece.size <= 65_536)
  expect pieces.flatten() == save_by_hand(counting(70_000), 16, [])
}

test "saving stops at its closure's failure, and passes it on" {
  set_time_limit(120s)
  (size, failing_call) = each((1_000_000, 1), (3, 1), (3, 2))
  var calls = 0
  expect Permutation.identity(size).save(_ => {
    calls += 1
    if calls == failing_call { fail DiskFailed {} }
  }) fails DiskFailed {}

  expect calls == failing_call
}

// The pieces have these sizes, in rotation.
fn load_in_pieces(bytes: [u8], sizes: [Int]) -> Permutation {
  var at = 0, calls = 0, has_ended = false
  Permutation.load(() => {
    if has_ended { panic("it asked again after the end") }
    has_ended = at == bytes.size and calls % sizes.size == 0
    if has_ended { return none }
    piece = bytes[at..].first_items(sizes[calls % sizes.size])
    (at, calls) = (at + piece.size, calls + 1)
    copy piece
  })
}

fn expect_same(loaded: Permutation, saved: Permutation) {
  expect loaded == saved and loaded.spacing() == saved.spacing()
  expect loaded.shortcut_count() == saved.shortcut_count()
  expect loaded.memory_bytes() == saved.memory_bytes()
  for position in 0..saved.size() {
    expect loaded.backward(position) == saved.backward(position)
    expect loaded.backward_steps(position) == saved.backward_steps(position)
  }

  expect loaded.to_bytes() == saved.to_bytes() and pieces_of(loaded).flatten() == saved.to_bytes()
}

test "a small save loads, whole or a byte at a time with empty pieces" {
  bytes = codec.from_hex(example) else panic("the example is hex")
  loaded = each(Permutation.from_bytes(bytes), load_in_pieces(bytes, [1, 0]))
  expect (loaded.size(), loaded.spacing(), loaded.shortcut_count()) == (4, 2, 2)
  expect loaded.forward(0) == 2 and loaded.backward(0) == 1
  expect loaded.cycles() == [[0, 2, 1], [3]]
}

test "every permutation of up to five items comes back as it was" {
  set_time_limit(120s)
  spacing = each(1, 2, 3, 4, 5, 16, Size.largest())
  for list in all_orders(each(0..=5)) {
    order = Permutation.from_list(list, spacing)
    expect_same(Permutation.from_bytes(order.to_bytes()), order)
    expect_same(load_in_pieces(order.to_bytes(), [1, 0]), order)
  }
}

test "a save with the largest spacing loads, and keeps that spacing" {
  bytes = Permutation.from_list([2, 0, 1, 3], 1 << 56).to_bytes()
  loaded = each(Permutation.from_bytes(bytes), load_in_pieces(bytes, [5]))
  expect (loaded.to_list(), loaded.spacing(), loaded.shortcut_count()) == ([2, 0, 1, 3], 1 << 56, 0)
}

test "a loaded permutation can be swapped, apart from the saved one" {
  original = Permutation.from_list(rotation(100))
  var loaded = Permutation.from_bytes(original.to_bytes())
  expect loaded.shortcut_count() == 7
  loaded.swap(0, 5)
  expect loaded.backward(1) == 5 and loaded.backward(6) == 0
  expect loaded.cycle_from(1) == [1, 2, 3, 4, 5]
  expect counting(100).all(position => loaded.backward_steps(position) <= 16)
  expect original.forward(0) == 1
}

test "shortcuts come back where 5,000 swaps left them" {
  var rng = random.new(3), order = Permutation.identity(1000, 7)
  for _ in 0..5000 { order.swap(rng.below(1000), rng.below(1000)) }
  expect_same(Permutation.from_bytes(order.to_bytes()), order)
  expect_same(load_in_pieces(order.to_bytes(), [13]), order)
}

test "any history loads from any pieces" (last: u8, swaps: List<(u8, u8)>, cuts: List<u8>) {
  set_time_limit(120s)
  size = Int(last) + 1
  var order = Permutation.from_list(rotation(size), each(1, 2, 7, 16))
  if each(false, true) { order = order.then(order) }
  for (a, b) in swaps { order.swap(Int(a) % size, Int(b) % size) }
  expect_same(load_in_pieces(order.to_bytes(), cuts.map(cut => Int(cut)) + [1]), order)
}

// What loading says of some bytes, which has to be the same in both forms.
fn verdict(bytes: [u8]) -> Text {
  whole = ("{Permutation.from_bytes(bytes).to_list()}") catch problem { "{problem}" }
  expect whole == (("{load_in_pieces(bytes, [3, 0]).to_list()}") catch problem { "{problem}" })
  whole
}

const cut_short = "the save is cut short"
const damaged = "the save is damaged"

fn good_save() -> List<u8> { save_by_hand(rotation(100), 16, seven_marks) }

// Replaces the word at a byte, and makes the checksum agree.
fn forged(take bytes: List<u8>, at: Int, word: u64) -> List<u8> {
  bytes.store_le64(at, word)
  with_checksum(bytes[..bytes.size - 8])
}

test "every incomplete start of a save is cut short, and one more byte is too many" {
  bytes = each(good_save(), save_by_hand([], 16, []), save_by_hand([0], 1, [0]))
  for size in 0..bytes.size { expect verdict(bytes[..size]) == cut_short }
  expect verdict(bytes + [0]) == "more bytes follow the end of the save"
  expect Permutation.from_bytes(bytes + bytes) fails BadSave.trailing_bytes
}

test "a save with any one byte changed to any other value is refused" {
  set_time_limit(120s)
  var bytes = good_save()
  for at in 0..bytes.size {
    for change in 1..=255 {
      bytes[at] ^= u8(change)
      expect Permutation.from_bytes(bytes) fails BadSave(_)
      bytes[at] ^= u8(change)
    }
  }
}

test "other bytes aren't a save, however few they are" {
  text: Text = each("hello, world".repeat(10), "h", "STEP", "STETPERN")
  expect verdict(text) == "these bytes aren't a saved permutation"
}

test "an unknown version is named, whatever follows it" {
  number: u64 = each(99, 0, 2, (1 << 32) + 1, u64.max_value())
  bytes = forged(good_save(), 8, number)
  expect Permutation.from_bytes(bytes) fails BadSave.unknown_version(number)
  expect verdict(each(copy bytes[..16], bytes[..16] + good_save()[16..]))
    == "the save is in version {number} of the format, which is unknown"
}

test "a short input that states a huge size is cut short, and an impossible size is damage" {
  expect good_save().size < 200
  expect verdict(forged(good_save(), 16, 1 << 48)) == cut_short
  expect verdict(forged(good_save(), 16, each((1 << 48) + 1, u64.max_value()))) == damaged
}

test "a save that's written by hand loads, or has its faulty position named" {
  expect verdict(save_by_hand([1, 0, 2], 16, [])) == "[1, 0, 2]"
  expect verdict(save_by_hand([0, 2, 2], 16, [])) == "position 2 is repeated"
  expect verdict(save_by_hand([1, 2, 3], 16, [])) == "position 0 is missing"
  expect Permutation.from_bytes(save_by_hand([0, 2, 2], 2, [1])) fails NotAPermutation.repeated(2)
}

test "every short save is refused just as its list is" {
  set_time_limit(120s)
  (size, base) = each((2, 2), (3, 4), (4, 4), (5, 7))
  for code in 0..base.pow(size) {
    list = List.filled_by(size, place => code / base.pow(place) % base)
    expect verdict(save_by_hand(list, 16, []))
      == (("{Permutation.from_list(list).to_list()}") catch problem { "{problem}" })
  }
}

test "forged shortcuts are damage, even if bytes follow" {
  marked: List<Int> = each([], [0], copy seven_marks[1..], seven_marks + [1], counting(100))
  bytes = save_by_hand(rotation(100), 16, marked)
  expect verdict(bytes) == damaged and verdict(bytes + [0]) == damaged
  expect verdict(save_by_hand([1, 0, 2], 3, [0])) == damaged
}

test "a forged spacing is damage" {
  spacing: u64 = each(4, 101, 0, 15, 17, 1 << 56, (1 << 56) + 1, u64.max_value())
  expect verdict(forged(good_save(), 24, spacing)) == damaged
}

test "a bit of padding is damage, and so is a repeat that the checksum doesn't cover" {
  var bytes = save_by_hand([1, 0, 2], 16, [])
  (at, bit) = each((32, 6), (32, 63), (40, 3), (40, 63))
  expect verdict(forged(bytes, at, bytes.load_le64(at) | (u64(1) << bit))) == damaged
  bytes[32] = 0
  expect verdict(bytes) == damaged
}

test "shortcuts load from where FORMAT.md tells a writer to put them" {
  spacing = each(1, 2, 5, 16)
  for length in spacing..=4 * spacing {
    count = length.ceil_div(spacing)
    bytes = save_by_hand(rotation(length), spacing, List.filled_by(count, j => j * length / count))
    expect Permutation.from_bytes(bytes).to_bytes() == bytes
  }
}

test "loading stops at its closure's failure, and passes it on" {
  good = each(10, good_save().size)
  var calls = 0
  expect Permutation.load(() => {
    calls += 1
    if calls > 1 { fail DiskFailed {} }
    copy good_save()[..good]
  }) fails DiskFailed {}

  expect calls == 2
}

test "loading doesn't wait for the end of endless bytes" {
  expect Permutation.load(() => good_save()) fails BadSave.trailing_bytes
  expect Permutation.load(() => List.filled(1, u8(0))) fails BadSave.not_a_save
}

// A source gives this many empty pieces, and then these bytes, or else the end.
data Pause { empty_pieces: Int, piece: List<u8>? }

const for_ever = Pause { empty_pieces: Int.max_value(), piece: none }
const stalled = "the source stalled, giving only empty pieces"

// What loading says of such a source, and how many times it asked.
fn verdict_after(pauses: [Pause]) -> (Text, Int) {
  var requests = 0, done = 0, waited = 0
  order = Permutation.load(() => {
    requests += 1
    if waited > 1_100_000 { panic("it keeps asking") }
    if waited < pauses[done].empty_pieces {
      waited += 1
      return []
    }

    (done, waited) = (done + 1, 0)
    pauses[done - 1].piece
  }) catch problem {
    return ("{problem}", requests)
  }

  ("{order.to_list()}", requests)
}

test "a source that only gives empty pieces has stalled, whether or not the save is complete" {
  set_time_limit(120s)
  whole = Pause { empty_pieces: 0, piece: save_by_hand([2, 0, 1, 3], 16, []) }
  expect verdict_after([whole, for_ever]) == (stalled, 1_000_002)
  start = Pause { empty_pieces: 5, piece: copy good_save()[..10] }
  expect verdict_after([start, for_ever]) == (stalled, 1_000_007)
  expect verdict_after([for_ever]) == (stalled, 1_000_001)
}

test "a million empty pieces in a row are allowed, and any bytes restart the count" {
  set_time_limit(120s)
  bytes = save_by_hand([2, 0, 1, 3], 16, [])
  pieces: List<List<u8>?> = [copy bytes[..10], copy bytes[10..], none]
  pauses = pieces.map(piece => Pause { empty_pieces: 1_000_000, piece })
  expect verdict_after(pauses) == ("[2, 0, 1, 3]", 3_000_003)
  expect verdict_after(pauses[2..]) == (cut_short, 1_000_001)
}

test "a stall hides a repeated position, but not a wrong checksum or a byte after the save" {
  set_time_limit(120s)
  bytes = save_by_hand([0, 2, 2], 16, [])
  var wrong_checksum = copy bytes
  wrong_checksum[bytes.size - 8] ^= 1
  expect verdict_after([Pause { empty_pieces: 0, piece: bytes }, for_ever]) == (stalled, 1_000_002)
  expect verdict_after([Pause { empty_pieces: 0, piece: wrong_checksum }, for_ever]) == (damaged, 1)
  expect verdict_after([Pause { empty_pieces: 0, piece: bytes + [0] }, for_ever])
    == ("position 2 is repeated", 1)
}

test "loading passes on a failure that follows a whole save and a million empty pieces" {
  set_time_limit(120s)
  var requests = 0
  expect Permutation.load(() => {
    requests += 1
    if requests > 1_000_001 { fail DiskFailed {} }
    if requests == 1 { Permutation.from_list([2, 0, 1, 3]).to_bytes() } else { [] }
  }) fails DiskFailed {}

  expect requests == 1_000_002
}
