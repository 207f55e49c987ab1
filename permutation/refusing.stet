// The rule for refusing input, which making and loading share.

part of permutation

// Why some input was refused. Each case holds the position that's at fault.
pub type NotAPermutation = repeated(Size) | missing(Size)

NotAPermutation is Shown {
  fn text(self) -> Text {
    match self {
      :repeated(position) => "position {position} is repeated"
      :missing(position) => "position {position} is missing"
    }
  }
}

// A checklist takes each item's destination in turn, and refuses them unless they have each
// position below `size` exactly once. A stray is a destination that's out of that range.
type Checklist {
  size: Count,
  seen: BitSet,
  has_stray: Bool = false,
  given: ProofOnly<List<Int>> = proof_only([]),
}
  claim every position in 0..@size { @seen.has(position) == @given.has(position) }
  claim @has_stray == any position in @given { not (0 <= position < @size) }
  claim @has_stray or every a, position in @given {
    every b in 0..a { @given[b] != position }
  }

inline fn Checklist.new(size: Count) -> Checklist {
  claim result.size == size and result.given.size == 0

  Checklist { size, seen: set_with_room(size) }
}

// Returns false for a stray, which `finish` reports by the position that it leaves missing.
inline fn Checklist.tick(edit self, position: Int) -> ignorable Bool fails NotAPermutation {
  claim @size == old @size
  claim if succeeds {
    @given == old @given + [position] and result == (0 <= position < @size)
  }

  claim fails == (0 <= position < @size and (old @given).has(position))
  claim if fails { fails :repeated(named) and named == position }

  is_in_range = 0 <= position < @size
  if not is_in_range {
    @has_stray = true
  } else if not @seen.add(position) {
    fail :repeated(position)
  }

  @given = proof_only(@given + [position])
  is_in_range
}

inline fn Checklist.finish(self) fails NotAPermutation {
  proved require @given.size == @size
  claim fails == @has_stray
  claim if fails {
    fails :missing(position) and position < @size and not @given.has(position)
  }

  if not @has_stray { return }
  for position in 0..@size {
    if not @seen.has(position) { fail :missing(position) }
  }

  // This is never reached, since a stray leaves too few others to fill every position.
  proof pigeonhole(range_list(0, @size), position => position, @given)
}
