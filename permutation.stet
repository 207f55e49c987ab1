// A reordering of the positions 0..size that can be looked up in both directions, in little more
// memory than one packed table.

pub module

import bitset { BitSet }
import ./format { Contents, Loader }
import ./mapping { cycle_length, cycle_of, distance, is_one_to_one, walk }
import ./packed { Packed }
import ./ranked { RankedSet }
import ./scout { Scout }
import ./shortcuts { Shortcuts }
import ./sparse { SparseMap }
import ./tour { Tour, set_with_room }

part permutation/rearranging
part permutation/cycles
part permutation/saving
part permutation/laws
part proofs/permutation

// A number of items, which can be as many as a list can hold.
pub type Count = packed.Count

// The most steps that a backward lookup may take. A smaller spacing needs more shortcuts.
pub type Spacing = shortcuts.Spacing

pub const default_spacing: Spacing = 16

// Why some input was refused. Each case holds the position that's at fault.
pub type NotAPermutation = repeated(Size) | missing(Size)

NotAPermutation is Shown {
  fn text(self) -> Text {
    match self {
      :repeated(position) => "position {position} is repeated"
      :missing(position) => "position {position} is missing"
    }
  }
}

// A list or a second permutation didn't have the permutation's size.
pub data WrongSize { expected: Size, actual: Size }

WrongSize is Shown {
  fn text(self) -> Text {
    "expected {@expected.with_noun("item", "items")}, but got {@actual}"
  }
}

// An item is known by the position that it starts at, and goes to its destination.
pub type Permutation {
  destinations: Packed,
  shortcuts: Shortcuts,
  room: Count,  // The largest size that it has had since it was made or last trimmed.
}
  claim is_one_to_one(@destinations)
  claim @destinations.size <= 1 << @destinations.width
  claim @destinations.width == packed.width_below(@room)
  claim @destinations.size <= @room
  claim @shortcuts.previous.keys.limit == @destinations.size
  claim @shortcuts.is_legal(@destinations)

// Two are equal if they reorder alike, whatever their spacing and wherever their shortcuts are.
Permutation is Equal {
  fn equals(self, other: Permutation) -> Bool {
    claim never panics
    claim result == (@to_list() == other.to_list())

    @size() == other.size() and every item in 0..@size() { @forward(item) == other.forward(item) }
  }
}

// Item i goes to destinations[i]. Each position below the list's size has to appear exactly once.
pub fn Permutation.from_list(destinations: [Int], spacing: Spacing = default_spacing) -> Permutation
    fails NotAPermutation {
  claim never panics
  claim terminates
  claim if succeeds {
    result.size() == destinations.size
      and result.spacing() == spacing
      and every item, position in destinations { result.forward(item) == position }
  }

  claim if fails :missing(position) {
    position < destinations.size and not destinations.has(position)
  }

  claim if fails :repeated(position) {
    position < destinations.size and any second in 0..destinations.size {
      destinations[second] == position
        and any first in 0..second { destinations[first] == position }
    }
  }

  Permutation.from_fn(destinations.size, item => destinations[item], spacing)
}

// Like from_list, for a mapping that's too large to hold unpacked. It asks for each item's
// destination once, in order.
pub fn Permutation.from_fn<E>(
  size: Count,
  destination_of: fn(Int) -> Int fails E,
  spacing: Spacing = default_spacing,
) -> Permutation fails NotAPermutation | E {
  claim if succeeds {
    result.size() == size
      and result.spacing() == spacing
      and every item in 0..size { result.forward(item) == destination_of(item) }
  }

  claim if fails NotAPermutation.missing(position) {
    position < size and every item in 0..size { destination_of(item) != position }
  }

  claim if fails NotAPermutation.repeated(position) {
    position < size and any second in 0..size {
      destination_of(second) == position
        and any first in 0..second { destination_of(first) == position }
    }
  }

  var destinations = Packed.zeros(size, packed.width_below(size))
  var seen = set_with_room(size), has_stray = false
  spec var placed = List<Int>()
  for item in 0..size {
    invariant destinations.size == size and size <= 1 << destinations.width
    invariant every position in 0..size { seen.has(position) == placed.has(position) }
    invariant not seen.has(size)
    invariant if has_stray { placed.size < item } else { placed.size == item }
    invariant if not has_stray {
      every a in 0..item {
        destinations.at(a) < size
          and seen.has(destinations.at(a))
          and every b in 0..a { destinations.at(a) != destinations.at(b) }
      }
    }

    invariant if not has_stray {
      every earlier in 0..item { destinations.at(earlier) == destination_of(earlier) }
    }

    invariant every position in 0..size {
      seen.has(position) == any earlier in 0..item { destination_of(earlier) == position }
    }

    position = destination_of(item)
    if not (0 <= position < size) {
      has_stray = true
      continue
    }

    if not seen.add(position) { fail NotAPermutation.repeated(position) }
    destinations.set(item, position)
    spec placed = placed + [position]
  }

  // An entry that's out of range leaves too few to fill every position.
  if has_stray {
    absent = lowest_absent(seen)
    prove absent < size by {
      if absent >= size {
        pigeonhole(range_list(0, size), position => position, placed)
      }
    }

    fail NotAPermutation.missing(absent)
  }

  with_shortcuts(destinations, spacing)
}

// The permutation that leaves every item where it is.
pub fn Permutation.identity(size: Count, spacing: Spacing = default_spacing) -> Permutation {
  claim never panics
  claim terminates
  claim result.size() == size and result.spacing() == spacing
  claim every item in 0..size { result.forward(item) == item }

  var destinations = Packed.zeros(size, packed.width_below(size))
  for item in 0..size { destinations.set(item, item) }
  with_shortcuts(destinations, spacing)
}

pub fn Permutation.size(self) -> Count { @destinations.size }

pub fn Permutation.spacing(self) -> Spacing { @shortcuts.spacing }

// Where an item went.
pub fn Permutation.forward(self, item: Int) -> Size {
  require 0 <= item < @size()
  claim never panics

  @destinations.get(item)
}

// Which item came to a position.
pub fn Permutation.backward(self, position: Int) -> Size {
  require 0 <= position < @size()
  claim never panics
  claim terminates
  claim result < @size() and @forward(result) == position

  // It reads one packed number for each step, and one for the shortcut.
  claim if succeeds {
    SparseMap.get.calls.size <= 1 and Packed.get.calls.size <= @spacing() + SparseMap.get.calls.size
  }

  @shortcuts.look_back(@destinations, position).item
}

// How many times `backward` follows the mapping for this position. It also takes at most one
// shortcut.
pub fn Permutation.backward_steps(self, position: Int) -> Size {
  require 0 <= position < @size()
  claim never panics
  claim terminates
  claim 1 <= result <= @spacing()
  claim result == Packed.get.calls.size - SparseMap.get.calls.size

  @shortcuts.look_back(@destinations, position).steps
}

// Sends each of two items where the other one went.
pub fn Permutation.swap(edit self, a: Int, b: Int) {
  require 0 <= a < @size(), 0 <= b < @size()
  claim never panics
  claim terminates
  claim @size() == (old self).size() and @spacing() == (old self).spacing()
  claim @forward(a) == (old self).forward(b) and @forward(b) == (old self).forward(a)
  claim every item in 0..@size() {
    item == a or item == b or @forward(item) == (old self).forward(item)
  }

  if a != b { @shortcuts.swap_entries(edit @destinations, a, b) }
}

// Adds a last item, which goes to the new last position, and returns its number. If that number
// needs one more bit than the others have, it takes time in proportion to the size.
pub fn Permutation.add(edit self) -> ignorable Size {
  require @size() < packed.max_count
  claim never panics
  claim terminates
  claim result == (old self).size() and @size() == result + 1 and @forward(result) == result
  claim @spacing() == (old self).spacing()
  claim every item in 0..result { @forward(item) == (old self).forward(item) }

  @shortcuts.add_entry(edit @destinations)
  @room = max(@room, @destinations.size)
  @size() - 1
}

// Drops the last item and the last position, and returns the position that the item had, or none
// if there are no items. Any other item that went to the last position now goes there. The item's
// room is kept until `trim` is called.
pub fn Permutation.drop(edit self) -> ignorable Size? {
  spec last = (old self).size() - 1

  claim never panics
  claim terminates
  claim (result is none) == ((old self).size() == 0)
  claim if result is none { identical(self, old self) }
  claim @spacing() == (old self).spacing()
  claim if result is some(freed) {
    @size() == last and freed == (old self).forward(last) and every item in 0..last {
      @forward(item)
        == if (old self).forward(item) == last { freed } else { (old self).forward(item) }
    }
  }

  size = try Count.of(@size() - 1)
  position = @forward(size)
  @swap(size, @backward(size))
  @shortcuts.drop_entry(edit @destinations)
  position
}

// Gives back the room of dropped items, and any bits that positions no longer need. If there's any,
// it takes time in proportion to the size, and holds the old table and the new one until it
// returns.
pub fn Permutation.trim(edit self) {
  claim never panics
  claim terminates
  claim @is_copy_of(old self)

  if @room == @size() { return }
  @shortcuts.trim(edit @destinations)
  @room = @destinations.size
}

// Composes two reorderings: this one first, and then `second`. The result has this one's spacing.
pub fn Permutation.then(self, second: Permutation) -> Permutation fails WrongSize {
  claim never panics
  claim terminates
  claim fails == (second.size() != @size())
  claim if succeeds {
    result.size() == @size()
      and result.spacing() == @spacing()
      and every item in 0..@size() { result.forward(item) == second.forward(@forward(item)) }
  }

  @check_size(second.size())
  var destinations = Packed.zeros(@size(), packed.width_below(@size()))
  for item in 0..@size() {
    invariant every earlier in 0..item {
      destinations.at(earlier) == second.destinations.at(@destinations.at(earlier))
    }

    destinations.set(item, second.forward(@forward(item)))
  }

  with_shortcuts(destinations, @spacing())
}

pub fn Permutation.shortcut_count(self) -> Size {
  spec on_long_cycles =
    range_list(0, @size()).count(position => @cycle_length(position) >= @spacing())

  claim never panics
  claim result == range_list(0, @size()).count(position => @has_shortcut(position))
  claim on_long_cycles <= result * @spacing() <= 2 * on_long_cycles
  claim RankedSet.count_in never called  // It doesn't count them again.

  proof shortcuts.bounds_count(@shortcuts, @destinations)
  @shortcuts.count()
}

pub spec fn Permutation.has_shortcut(self, position: Int) -> Bool { @shortcuts.holds(position) }

// About how much the mapping and its shortcuts take, with the room that dropped items have left. It
// leaves out the allocator's spare room.
pub fn Permutation.memory_bytes(self) -> Int {
  claim Packed.memory_bytes never called  // It visits no block of shortcuts.

  packed.bytes_for(@room, @destinations.width) + @shortcuts.memory_bytes(@room)
}

// The list that from_list would take. It has 64 bits for each item.
pub fn Permutation.to_list(self) -> List<Int> {
  claim never panics
  claim result.size == @size() and every item, position in result { position == @forward(item) }

  List<Int>.filled_by(@size(), item => @forward(item))
}

// They have the same reordering and spacing, and shortcuts at the same positions.
pub spec fn Permutation.is_copy_of(self, other: Permutation) -> Bool {
  @destinations.is_same_as(other.destinations)
    and @shortcuts.matches(other.spacing(), other.shortcuts.previous.keys)
}

fn Permutation.check_size(self, size: Size) {
  if size != @size() { fail WrongSize { expected: @size(), actual: size } }
}

fn with_shortcuts(take destinations: Packed, spacing: Spacing) -> Permutation {
  proved require is_one_to_one(destinations) and destinations.size <= 1 << destinations.width
  proved require destinations.width == packed.width_below(destinations.size)
  claim identical(result.destinations, old destinations) and result.spacing() == spacing

  laid = Shortcuts.new(destinations, spacing)
  Permutation { room: destinations.size, destinations, shortcuts: laid }
}

// Refuses what from_fn would. Calling that would pack a second table.
fn check_positions(destinations: Packed) fails NotAPermutation {
  spec size = destinations.size

  claim never panics
  claim terminates
  claim succeeds == is_one_to_one(destinations)
  claim if fails :missing(position) {
    position < size and every item in 0..size { destinations.at(item) != position }
  }

  claim if fails :repeated(position) {
    position < size and any second in 0..size {
      destinations.at(second) == position
        and any first in 0..second { destinations.at(first) == position }
    }
  }

  var seen = set_with_room(destinations.size), has_stray = false
  spec var placed = List<Int>()
  for item in 0..destinations.size {
    invariant every position in 0..size { seen.has(position) == placed.has(position) }
    invariant if has_stray {
      placed.size < item and not is_one_to_one(destinations)
    } else {
      placed.size == item
    }

    invariant if not has_stray {
      every a in 0..item {
        destinations.at(a) < size
          and seen.has(destinations.at(a))
          and every b in 0..a { destinations.at(a) != destinations.at(b) }
      }
    }

    invariant every position in 0..size {
      seen.has(position) == any earlier in 0..item { destinations.at(earlier) == position }
    }

    position = destinations.get(item)
    if position >= destinations.size {
      has_stray = true
      continue
    }

    if not seen.add(position) { fail :repeated(position) }
    spec placed = placed + [position]
  }

  if has_stray {
    absent = lowest_absent(seen)
    prove absent < size by {
      if absent >= size {
        pigeonhole(range_list(0, size), position => position, placed)
      }
    }

    fail :missing(absent)
  }
}

fn lowest_absent(set: BitSet) -> Size {
  claim not set.has(result) and every lower in 0..result { set.has(lower) }

  var number: Size = 0
  while set.has(number) { number += 1 }
  number
}
