// Saving a permutation and loading it again. format.stet writes and reads the bytes.

part of permutation

// Why some bytes couldn't be loaded: :not_a_save, :unknown_version(version), :cut_short,
// :trailing_bytes, :damaged or :stalled.
pub type BadSave = format.BadSave

// The most empty pieces in a row that `load` accepts.
pub const max_empty_pieces = 1_000_000

// The bytes that from_bytes takes. FORMAT.md describes them.
pub fn Permutation.to_bytes(self) -> List<u8> {
  claim never panics
  claim terminates
  claim result == @saved_bytes()

  spec whole = @saved_bytes()
  var bytes = List<u8>()
  bytes.reserve_exact(format.byte_count(@size()))
  @save(piece => {
    // The pieces come in order.
    invariant bytes.is_prefix_of(whole)

    bytes.extend(piece)
  })

  bytes
}

// Hands the bytes of to_bytes to `add` in pieces of at most 64 KB, until it fails.
pub fn Permutation.save<E>(self, add: fn([u8]) fails E) fails E {
  format.write(@destinations, @shortcuts.previous.keys, @spacing(), add)
}

// Loads what to_bytes or `save` made, with its shortcuts where they were. It checks everything, so
// the bytes needn't be trusted. But a save chooses its spacing, and so how slow a lookup can be, so
// check spacing() if it came from a stranger.
pub fn Permutation.from_bytes(bytes: [u8]) -> Permutation fails BadSave | NotAPermutation {
  claim never panics
  claim terminates
  claim if succeeds { result.saved_bytes() == bytes }
  claim every saved: Permutation {
    if bytes == saved.to_bytes() { succeeds and result.is_copy_of(saved) }
  }

  claim every saved: Permutation {
    if is_shorter_start(bytes, saved.to_bytes()) { fails BadSave.cut_short }
  }

  claim every saved: Permutation {
    if is_shorter_start(saved.to_bytes(), bytes) { fails BadSave.trailing_bytes }
  }

  proof saves_are_intact()
  var loader = Loader.new()
  loader.add(bytes)
  finish_loading(loader)
}

// Like from_bytes, for a save that comes in pieces, which may be cut anywhere or be empty.
// `next_piece` returns none when there are no more. If it gives more than max_empty_pieces empty
// ones in a row, it has stalled.
pub fn Permutation.load<E>(next_piece: fn() -> List<u8>? fails E) -> Permutation
    fails BadSave | NotAPermutation | E {
  claim if succeeds { ask_for_piece returned none }
  claim every bytes: List<u8> {
    if succeeds and received() == bytes { result.saved_bytes() == bytes }
  }

  // However a save is cut into pieces, it loads, unless the pieces stall or end too soon.
  claim every saved: Permutation {
    if ask_for_piece never failed and received().is_prefix_of(saved.to_bytes()) {
      if empty_run() > max_empty_pieces {
        fails BadSave.stalled
      } else if received().size < saved.to_bytes().size {
        fails BadSave.cut_short and ask_for_piece returned none
      } else {
        succeeds and result.is_copy_of(saved)
      }
    }
  }

  claim before ask_for_piece(_) {
    ask_for_piece never failed and not ask_for_piece returned none
  }

  claim before ask_for_piece(_) { empty_run() <= max_empty_pieces }
  claim if ask_for_piece never failed {
    (fails BadSave.stalled) == (empty_run() > max_empty_pieces)
  }

  proof saves_are_intact()
  var loader = Loader.new(), empty_pieces = 0
  while not loader.has_trailing_bytes {
    invariant if loader.has_trailing_bytes {
      loader.is_complete() and loader.position() < received().size
    } else {
      loader.position() == received().size
    }

    invariant every bytes: List<u8> {
      if received().is_prefix_of(bytes) { loader.has_read(bytes) }
    }

    invariant empty_pieces == empty_run() and 0 <= empty_pieces <= max_empty_pieces
    decreases (
      Int(not loader.has_trailing_bytes),
      Size.largest() - loader.position(),
      max_empty_pieces - empty_pieces,
    )

    piece = ask_for_piece(next_piece) else break
    empty_pieces = if piece.is_empty() { empty_pieces + 1 } else { 0 }
    if empty_pieces > max_empty_pieces { fail BadSave.stalled }
    loader.add(piece)
  }

  finish_loading(loader)
}

fn finish_loading(take loader: Loader) -> Permutation fails BadSave | NotAPermutation {
  claim never panics
  claim terminates
  claim if succeeds { not (old loader).has_trailing_bytes }
  claim every bytes: List<u8> {
    if succeeds and (old loader).has_read(bytes) and (old loader).position() == bytes.size {
      result.saved_bytes() == bytes
    }
  }

  claim every saved: Permutation {
    if (old loader).has_read(saved.to_bytes()) {
      if (old loader).position() < saved.to_bytes().size {
        fails BadSave.cut_short
      } else if (old loader).has_trailing_bytes {
        fails BadSave.trailing_bytes
      } else {
        succeeds and result.is_copy_of(saved)
      }
    }
  }

  proof can_finish_each_save(loader)
  contents = loader.finish()
  proof contents_are_as_saved(contents)
  Contents { destinations, marks, spacing, has_trailing_bytes } = take contents
  check_positions(destinations)
  spec saved_marks = marks
  restored = Shortcuts.restore(destinations, spacing, marks) else fail BadSave.damaged
  if has_trailing_bytes { fail BadSave.trailing_bytes }
  proof format.saves_again_alike(destinations, saved_marks, restored.previous.keys, spacing)
  Permutation { room: destinations.size, destinations, shortcuts: restored }
}

// A loaded table is checked where it is, since from_fn would pack a second one.
fn check_positions(destinations: Packed) fails NotAPermutation {
  spec size = destinations.size

  claim never panics
  claim terminates
  claim succeeds == is_one_to_one(destinations)
  claim if fails :missing(position) {
    position < size and every item in 0..size { destinations.at(item) != position }
  }

  claim if fails :repeated(position) {
    position < size and any second in 0..size {
      destinations.at(second) == position
        and any first in 0..second { destinations.at(first) == position }
    }
  }

  var checklist = Checklist.new(destinations.size)
  for item in 0..destinations.size {
    invariant checklist.size == size and checklist.given.size == item
    invariant every earlier in 0..item { checklist.given[earlier] == destinations.at(earlier) }

    checklist.tick(destinations.get(item))
  }

  checklist.finish()
}

// `load` calls its closure through this, so that its claims can name those calls.
inline fn ask_for_piece<E>(next_piece: fn() -> List<u8>? fails E) -> List<u8>? fails E {
  next_piece()
}

// What claims call a permutation's save.
pub spec fn Permutation.saved_bytes(self) -> [u8] {
  format.encoding(@destinations, @shortcuts.previous.keys, @spacing())
}

spec fn is_shorter_start(start: [u8], whole: [u8]) -> Bool {
  start.size < whole.size and start.is_prefix_of(whole)
}

// The pieces that `load` has been given so far, joined together.
spec fn received() -> [u8] {
  ask_for_piece.calls.flat_map(call => if call.result is some(some(piece)) { piece } else { [] })
}

// How many of the latest answers to `load` have all been empty pieces.
spec fn empty_run() -> Int {
  last_run(ask_for_piece.calls.map(call => call.result is some(some(piece)) and piece.size == 0))
}

spec fn last_run(are_empty: [Bool]) -> Int {
  if are_empty.last() == true { last_run(are_empty[..are_empty.size - 1]) + 1 } else { 0 }
}
