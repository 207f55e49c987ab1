// The calls for a long table, whose size changes only at its end.

part of packed

// Unlike `insert`, it reserves a little ahead, so that it seldom has to move the words.
pub fn Packed.add_last(edit self, value: Size) {
  require @size < max_count, value < 1 << @width
  claim never panics
  claim @size == old @size + 1 and @width == old @width
  claim @at(old @size) == value and every i in 0..old @size { @at(i) == (old self).at(i) }

  grow_words(edit @words, words_for(@size + 1, @width))
  @size += 1
  proof same_words_are_same_numbers(self, old self)
  @set(@size - 1, value)
}

// Unlike `remove`, it keeps the room.
pub fn Packed.drop_last(edit self) {
  require @size > 0
  claim never panics
  claim @size == old @size - 1 and @width == old @width
  claim every i in 0..@size { @at(i) == (old self).at(i) }

  @size -= 1
  @words.truncate(words_for(@size, @width))
}

// Gives back the kept room, and packs the numbers at this width. It borrows a copy to do so.
pub fn Packed.trim(edit self, width: Width) {
  proved require @fits_in(width)
  claim never panics
  claim @width == width and @is_same_as(old self)

  var numbers = Packed.zeros(@size, width)
  for index in 0..@size { numbers.set(index, @get(index)) }
  self = numbers
}

// Adds zeros until there are `count` words. A full List would double its capacity, which would cost
// as much as a second table, so this rounds the capacity up by at most a 32nd.
pub fn grow_words(edit words: List<u64>, count: Count) {
  require words.size <= count
  claim never panics
  claim words.size == count and every i, word in old words { words[i] == word }

  step = 1 << max(width_below(count) - 6, 0)
  words.reserve_exact(count.round_up(step) - words.size)
  words.grow_to(count, 0)
}
