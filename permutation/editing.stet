// Changing a permutation in place.

part of permutation

// Sends each of two items where the other one went.
pub fn Permutation.swap(edit self, a: Int, b: Int) {
  require 0 <= a < @size(), 0 <= b < @size()
  claim never panics
  claim terminates
  claim @size() == (old self).size() and @spacing() == (old self).spacing()
  claim @forward(a) == (old self).forward(b) and @forward(b) == (old self).forward(a)
  claim every item in 0..@size() {
    item == a or item == b or @forward(item) == (old self).forward(item)
  }

  if a != b { @shortcuts.swap_entries(edit @destinations, a, b) }
}

// Adds a last item, which goes to the new last position, and returns its number. If that number
// needs one more bit than the others have, it takes time in proportion to the size.
pub fn Permutation.add(edit self) -> ignorable Size {
  require @size() < packed.max_count
  claim never panics
  claim terminates
  claim result == (old self).size() and @size() == result + 1 and @forward(result) == result
  claim @spacing() == (old self).spacing()
  claim every item in 0..result { @forward(item) == (old self).forward(item) }

  @shortcuts.add_last(edit @destinations)
  @room = max(@room, @destinations.size)
  @size() - 1
}

// Drops the last item and the last position, and returns the position that the item had, or none
// if there are no items. Any other item that went to the last position now goes there. The item's
// room is kept until `trim` is called.
pub fn Permutation.drop(edit self) -> ignorable Size? {
  spec last = (old self).size() - 1

  claim never panics
  claim terminates
  claim (result is none) == ((old self).size() == 0)
  claim if result is none { identical(self, old self) }
  claim @spacing() == (old self).spacing()
  claim if result is some(freed) {
    @size() == last and freed == (old self).forward(last) and every item in 0..last {
      @forward(item)
        == if (old self).forward(item) == last { freed } else { (old self).forward(item) }
    }
  }

  size = try Count.of(@size() - 1)
  position = @forward(size)
  @swap(size, @backward(size))
  @shortcuts.drop_last(edit @destinations)
  position
}

// Gives back the room of dropped items, and any bits that positions no longer need. If there's any,
// it takes time in proportion to the size, and holds the old table and the new one until it
// returns.
pub fn Permutation.trim(edit self) {
  claim never panics
  claim terminates
  claim @is_copy_of(old self)

  if @room == @size() { return }
  @shortcuts.trim(edit @destinations)
  @room = @destinations.size
}
