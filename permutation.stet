// A reordering of the positions 0..size that can be looked up in both directions, in little more
// memory than one packed table.
//
// This file has the type, its lookups and what they cost. Each other subject is in a part.

pub module

import bitset { BitSet }
import ./format { Contents, Loader }
import ./mapping { cycle_length, cycle_of, distance, is_one_to_one, walk }
import ./packed { Packed }
import ./ranked { RankedSet }
import ./scout { Scout }
import ./scratch { set_with_room }
import ./shortcuts { Shortcuts }
import ./sparse { SparseMap }
import ./tour { Tour }

part permutation/making
part permutation/refusing
part permutation/editing
part permutation/rearranging
part permutation/cycles
part permutation/saving
part permutation/laws
part proofs/permutation

// A number of items, which can be as many as a list can hold.
pub type Count = packed.Count

// The most steps that a backward lookup may take. A smaller spacing needs more shortcuts.
pub type Spacing = shortcuts.Spacing

pub const default_spacing: Spacing = 16

// A list or a second permutation didn't have the permutation's size.
pub data WrongSize { expected: Size, actual: Size }

WrongSize is Shown {
  fn text(self) -> Text {
    "expected {@expected.with_noun("item", "items")}, but got {@actual}"
  }
}

// An item is known by the position that it starts at, and goes to its destination.
pub type Permutation {
  destinations: Packed,
  shortcuts: Shortcuts,
  room: Count,  // The largest size that it has had since it was made or last trimmed.
}
  claim is_one_to_one(@destinations)
  claim @destinations.size <= 1 << @destinations.width
  claim @destinations.width == packed.width_below(@room)
  claim @destinations.size <= @room
  claim @shortcuts.previous.keys.limit == @destinations.size
  claim @shortcuts.is_legal(@destinations)

pub fn Permutation.size(self) -> Count { @destinations.size }

pub fn Permutation.spacing(self) -> Spacing { @shortcuts.spacing }

// Where an item went.
pub fn Permutation.forward(self, item: Int) -> Size {
  require 0 <= item < @size()
  claim never panics

  @destinations.get(item)
}

// Which item came to a position.
pub fn Permutation.backward(self, position: Int) -> Size {
  require 0 <= position < @size()
  claim never panics
  claim terminates
  claim result < @size() and @forward(result) == position

  // It reads one packed number for each step, and one for the shortcut.
  claim if succeeds {
    SparseMap.get.calls.size <= 1 and Packed.get.calls.size <= @spacing() + SparseMap.get.calls.size
  }

  @shortcuts.look_back(@destinations, position).item
}

// The list that from_list would take. It has 64 bits for each item.
pub fn Permutation.to_list(self) -> List<Int> {
  claim never panics
  claim result.size == @size() and every item, position in result { position == @forward(item) }

  List<Int>.filled_by(@size(), item => @forward(item))
}

// Two are equal if they reorder alike, whatever their spacing and wherever their shortcuts are.
Permutation is Equal {
  fn equals(self, other: Permutation) -> Bool {
    claim never panics
    claim result == (@to_list() == other.to_list())

    @size() == other.size() and every item in 0..@size() { @forward(item) == other.forward(item) }
  }
}

// How many times `backward` follows the mapping for this position. It also takes at most one
// shortcut.
pub fn Permutation.backward_steps(self, position: Int) -> Size {
  require 0 <= position < @size()
  claim never panics
  claim terminates
  claim 1 <= result <= @spacing()
  claim result == Packed.get.calls.size - SparseMap.get.calls.size

  @shortcuts.look_back(@destinations, position).steps
}

pub fn Permutation.shortcut_count(self) -> Size {
  spec on_long_cycles =
    range_list(0, @size()).count(position => @cycle_length(position) >= @spacing())

  claim never panics
  claim result == range_list(0, @size()).count(position => @has_shortcut(position))
  claim on_long_cycles <= result * @spacing() <= 2 * on_long_cycles
  claim RankedSet.count_in never called  // It doesn't count them again.

  proof shortcuts.bounds_count(@shortcuts, @destinations)
  @shortcuts.count()
}

// About how much the mapping and its shortcuts take, with the room that dropped items have left. It
// leaves out the allocator's spare room.
pub fn Permutation.memory_bytes(self) -> Int {
  claim Packed.memory_bytes.calls.size == 1  // That's the table, so it visits no block.

  @destinations.memory_bytes(@room) + @shortcuts.previous.memory_bytes(@room)
}

fn Permutation.check_size(self, size: Size) {
  if size != @size() { fail WrongSize { expected: @size(), actual: size } }
}

pub spec fn Permutation.has_shortcut(self, position: Int) -> Bool { @shortcuts.holds(position) }

// They have the same reordering and spacing, and shortcuts at the same positions.
pub spec fn Permutation.is_copy_of(self, other: Permutation) -> Bool {
  @destinations.is_same_as(other.destinations)
    and @shortcuts.matches(other.spacing(), other.shortcuts.previous.keys)
}
