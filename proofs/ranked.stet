// Why counting a word's bits counts members, and how an edit changes the counts.

part of ranked

pub proof fn count_after_edit(set: RankedSet, before: RankedSet, edited: Int, from: Int, to: Int) {
  require every other in from..to { other == edited or set.holds(other) == before.holds(other) }
  decreases max(to - from, 0)
  claim set.held_in(from, to)
    == before.held_in(from, to)
      + if from <= edited < to { Int(set.holds(edited)) - Int(before.holds(edited)) } else { 0 }

  if from < to { count_after_edit(set, before, edited, from, to - 1) }
}

proof fn counts_next_bit(word: u64, bit: Offset) {
  claim ones_below(word, 0) == 0
  claim if bit < 63 {
    ones_below(word, bit + 1) == ones_below(word, bit) + Int(has_bit(word, bit))
  }

  claim word.count_ones() == ones_below(word, 63) + Int(has_bit(word, 63))
}

proof fn counts_low_bits(set: RankedSet, from: Int, word: Int, bits: Offset) {
  require 0 <= word < set.words.size, from <= word * 64
  claim set.held_in(from, word * 64 + bits)
    == set.held_in(from, word * 64) + ones_below(set.words[word], bits)

  if bits > 0 {
    counts_low_bits(set, from, word, bits - 1)
    counts_next_bit(set.words[word], bits - 1)
  }
}

proof fn counts_word(set: RankedSet, from: Int, word: Int) {
  require 0 <= word < set.words.size, from <= word * 64
  claim set.held_in(from, word * 64 + 64)
    == set.held_in(from, word * 64) + set.words[word].count_ones()

  counts_low_bits(set, from, word, 63)
  counts_next_bit(set.words[word], 63)
}
