// A reordering of the positions 0..size that can be looked up in both directions, in little more
// memory than one packed table.

pub module

import bitset { BitSet }
import ./format { Contents, Loader }
import ./mapping { cycle_length, cycle_of, distance, is_one_to_one, walk }
import ./packed { Packed }
import ./ranked { RankedSet }
import ./scout { Scout }
import ./shortcuts { Shortcuts }
import ./sparse { SparseMap }
import ./tour { Tour, set_with_room }

part permutation/saving
part permutation/laws
part proofs/permutation

// A number of items, which can be as many as a list can hold.
pub type Count = packed.Count

// The most steps that a backward lookup may take. A smaller spacing needs more shortcuts.
pub type Spacing = shortcuts.Spacing

pub const default_spacing: Spacing = 16

// Why some input was refused. Each case holds the position that's at fault.
pub type NotAPermutation = repeated(Size) | missing(Size)

NotAPermutation is Shown {
  fn text(self) -> Text {
    match self {
      :repeated(position) => "position {position} is repeated"
      :missing(position) => "position {position} is missing"
    }
  }
}

// A list or a second permutation didn't have the permutation's size.
pub data WrongSize { expected: Size, actual: Size }

WrongSize is Shown {
  fn text(self) -> Text {
    "expected {@expected.with_noun("item", "items")}, but got {@actual}"
  }
}

// An item is known by the position that it starts at, and goes to its destination.
pub type Permutation {
  destinations: Packed,
  shortcuts: Shortcuts,
  room: Count,  // The largest size that it has had since it was made or last trimmed.
}
  claim is_one_to_one(@destinations)
  claim @destinations.size <= 1 << @destinations.width
  claim @destinations.width == packed.width_below(@room)
  claim @destinations.size <= @room
  claim @shortcuts.previous.keys.limit == @destinations.size
  claim @shortcuts.is_legal(@destinations)

// Two are equal if they reorder alike, whatever their spacing and wherever their shortcuts are.
Permutation is Equal {
  fn equals(self, other: Permutation) -> Bool {
    claim never panics
    claim result == (@to_list() == other.to_list())

    @size() == other.size() and every item in 0..@size() { @forward(item) == other.forward(item) }
  }
}

// Item i goes to destinations[i]. Each position below the list's size has to appear exactly once.
pub fn Permutation.from_list(destinations: [Int], spacing: Spacing = default_spacing) -> Permutation
    fails NotAPermutation {
  claim never panics
  claim terminates
  claim if succeeds {
    result.size() == destinations.size
      and result.spacing() == spacing
      and every item, position in destinations { result.forward(item) == position }
  }

  claim if fails :missing(position) {
    position < destinations.size and not destinations.has(position)
  }

  claim if fails :repeated(position) {
    position < destinations.size and any second in 0..destinations.size {
      destinations[second] == position
        and any first in 0..second { destinations[first] == position }
    }
  }

  Permutation.from_fn(destinations.size, item => destinations[item], spacing)
}

// Like from_list, for a mapping that's too large to hold unpacked. It asks for each item's
// destination once, in order.
pub fn Permutation.from_fn<E>(
  size: Count,
  destination_of: fn(Int) -> Int fails E,
  spacing: Spacing = default_spacing,
) -> Permutation fails NotAPermutation | E {
  claim if succeeds {
    result.size() == size
      and result.spacing() == spacing
      and every item in 0..size { result.forward(item) == destination_of(item) }
  }

  claim if fails NotAPermutation.missing(position) {
    position < size and every item in 0..size { destination_of(item) != position }
  }

  claim if fails NotAPermutation.repeated(position) {
    position < size and any second in 0..size {
      destination_of(second) == position
        and any first in 0..second { destination_of(first) == position }
    }
  }

  var destinations = Packed.zeros(size, packed.width_below(size))
  var seen = set_with_room(size), has_stray = false
  spec var placed = List<Int>()
  for item in 0..size {
    invariant destinations.size == size and size <= 1 << destinations.width
    invariant every position in 0..size { seen.has(position) == placed.has(position) }
    invariant not seen.has(size)
    invariant if has_stray { placed.size < item } else { placed.size == item }
    invariant if not has_stray {
      every a in 0..item {
        destinations.at(a) < size
          and seen.has(destinations.at(a))
          and every b in 0..a { destinations.at(a) != destinations.at(b) }
      }
    }

    invariant if not has_stray {
      every earlier in 0..item { destinations.at(earlier) == destination_of(earlier) }
    }

    invariant every position in 0..size {
      seen.has(position) == any earlier in 0..item { destination_of(earlier) == position }
    }

    position = destination_of(item)
    if not (0 <= position < size) {
      has_stray = true
      continue
    }

    if not seen.add(position) { fail NotAPermutation.repeated(position) }
    destinations.set(item, position)
    spec placed = placed + [position]
  }

  // An entry that's out of range leaves too few to fill every position.
  if has_stray {
    absent = lowest_absent(seen)
    prove absent < size by {
      if absent >= size {
        pigeonhole(range_list(0, size), position => position, placed)
      }
    }

    fail NotAPermutation.missing(absent)
  }

  with_shortcuts(destinations, spacing)
}

// The permutation that leaves every item where it is.
pub fn Permutation.identity(size: Count, spacing: Spacing = default_spacing) -> Permutation {
  claim never panics
  claim terminates
  claim result.size() == size and result.spacing() == spacing
  claim every item in 0..size { result.forward(item) == item }

  var destinations = Packed.zeros(size, packed.width_below(size))
  for item in 0..size { destinations.set(item, item) }
  with_shortcuts(destinations, spacing)
}

pub fn Permutation.size(self) -> Count { @destinations.size }

pub fn Permutation.spacing(self) -> Spacing { @shortcuts.spacing }

// Where an item went.
pub fn Permutation.forward(self, item: Int) -> Size {
  require 0 <= item < @size()
  claim never panics

  @destinations.get(item)
}

// Which item came to a position.
pub fn Permutation.backward(self, position: Int) -> Size {
  require 0 <= position < @size()
  claim never panics
  claim terminates
  claim result < @size() and @forward(result) == position

  // It reads one packed number for each step, and one for the shortcut.
  claim if succeeds {
    SparseMap.get.calls.size <= 1 and Packed.get.calls.size <= @spacing() + SparseMap.get.calls.size
  }

  @shortcuts.look_back(@destinations, position).item
}

// How many times `backward` follows the mapping for this position. It also takes at most one
// shortcut.
pub fn Permutation.backward_steps(self, position: Int) -> Size {
  require 0 <= position < @size()
  claim never panics
  claim terminates
  claim 1 <= result <= @spacing()
  claim result == Packed.get.calls.size - SparseMap.get.calls.size

  @shortcuts.look_back(@destinations, position).steps
}

// Sends each of two items where the other one went.
pub fn Permutation.swap(edit self, a: Int, b: Int) {
  require 0 <= a < @size(), 0 <= b < @size()
  claim never panics
  claim terminates
  claim @size() == (old self).size() and @spacing() == (old self).spacing()
  claim @forward(a) == (old self).forward(b) and @forward(b) == (old self).forward(a)
  claim every item in 0..@size() {
    item == a or item == b or @forward(item) == (old self).forward(item)
  }

  if a != b { @shortcuts.swap_entries(edit @destinations, a, b) }
}

// Adds a last item, which goes to the new last position, and returns its number. If that number
// needs one more bit than the others have, it takes time in proportion to the size.
pub fn Permutation.add(edit self) -> ignorable Size {
  require @size() < packed.max_count
  claim never panics
  claim terminates
  claim result == (old self).size() and @size() == result + 1 and @forward(result) == result
  claim @spacing() == (old self).spacing()
  claim every item in 0..result { @forward(item) == (old self).forward(item) }

  @shortcuts.add_entry(edit @destinations)
  @room = max(@room, @destinations.size)
  @size() - 1
}

// Drops the last item and the last position, and returns the position that the item had, or none
// if there are no items. Any other item that went to the last position now goes there. The item's
// room is kept until `trim` is called.
pub fn Permutation.drop(edit self) -> ignorable Size? {
  spec last = (old self).size() - 1

  claim never panics
  claim terminates
  claim (result is none) == ((old self).size() == 0)
  claim if result is none { identical(self, old self) }
  claim @spacing() == (old self).spacing()
  claim if result is some(freed) {
    @size() == last and freed == (old self).forward(last) and every item in 0..last {
      @forward(item)
        == if (old self).forward(item) == last { freed } else { (old self).forward(item) }
    }
  }

  size = try Count.of(@size() - 1)
  position = @forward(size)
  @swap(size, @backward(size))
  @shortcuts.drop_entry(edit @destinations)
  position
}

// Gives back the room of dropped items, and any bits that positions no longer need. If there's any,
// it takes time in proportion to the size, and holds the old table and the new one until it
// returns.
pub fn Permutation.trim(edit self) {
  claim never panics
  claim terminates
  claim @is_copy_of(old self)

  if @room == @size() { return }
  @shortcuts.trim(edit @destinations)
  @room = @destinations.size
}

// Composes two reorderings: this one first, and then `second`. The result has this one's spacing.
pub fn Permutation.then(self, second: Permutation) -> Permutation fails WrongSize {
  claim never panics
  claim terminates
  claim fails == (second.size() != @size())
  claim if succeeds {
    result.size() == @size()
      and result.spacing() == @spacing()
      and every item in 0..@size() { result.forward(item) == second.forward(@forward(item)) }
  }

  @check_size(second.size())
  var destinations = Packed.zeros(@size(), packed.width_below(@size()))
  for item in 0..@size() {
    invariant every earlier in 0..item {
      destinations.at(earlier) == second.destinations.at(@destinations.at(earlier))
    }

    destinations.set(item, second.forward(@forward(item)))
  }

  with_shortcuts(destinations, @spacing())
}

// Rearranges a list in place, so that the item at i ends up at forward(i). No item is copied, and
// it needs about two bits of scratch space for each.
pub fn Permutation.apply<T: Any>(self, edit items: [T]) fails WrongSize {
  claim never panics
  claim terminates
  claim fails == (items.size != @size())
  claim if fails { identical(items, old items) }
  claim if succeeds {
    every item in 0..@size() { identical(items[@forward(item)], (old items)[item]) }
  }

  @check_size(items.size)
  var moved = set_with_room(@size()), scout = Scout.new(@destinations)
  for start in 0..@size() {
    invariant has_whole_cycles(moved, @destinations, start)
    invariant every i in 0..@size() {
      identical(items[if moved.has(i) { @destinations.at(i) } else { i }], (old items)[i])
    }

    if moved.has(start) { continue }

    // Each item in turn waits at `start`, and is swapped from there to its destination.
    var item: Size = start
    loop {
      invariant has_cycle_up_to(moved, @destinations, start, item)
      invariant identical(items[start], (old items)[item])
      invariant every i in 0..@size() {
        i == item
          or identical(items[if moved.has(i) { @destinations.at(i) } else { i }], (old items)[i])
      }

      decreases @size() - distance(@destinations, start, item)

      proof mapping.gets_further(@destinations, start, item)
      moved.add(item)
      scout.pass(@destinations, item)
      item = @forward(item)
      if item == start { break }
      items.swap(start, item)
    }
  }
}

// The opposite of apply: the item at forward(i) ends up at i.
pub fn Permutation.undo<T: Any>(self, edit items: [T]) fails WrongSize {
  claim never panics
  claim terminates
  claim fails == (items.size != @size())
  claim if fails { identical(items, old items) }
  claim if succeeds {
    every item in 0..@size() { identical(items[item], (old items)[@forward(item)]) }
  }

  @check_size(items.size)
  var filled = set_with_room(@size()), scout = Scout.new(@destinations)
  for start in 0..@size() {
    invariant has_whole_cycles(filled, @destinations, start)
    invariant every i in 0..@size() {
      identical(items[i], (old items)[if filled.has(i) { @destinations.at(i) } else { i }])
    }

    if filled.has(start) { continue }

    // The item from `start` is passed along the cycle, and each of the others moves back past it.
    var at: Size = start
    loop {
      invariant has_cycle_up_to(filled, @destinations, start, at)
      invariant identical(items[at], (old items)[start])
      invariant every i in 0..@size() {
        i == at
          or identical(items[i], (old items)[if filled.has(i) { @destinations.at(i) } else { i }])
      }

      decreases @size() - distance(@destinations, start, at)

      proof mapping.gets_further(@destinations, start, at)
      filled.add(at)
      scout.pass(@destinations, at)
      following = @forward(at)
      if following == start { break }
      items.swap(at, following)
      at = following
    }
  }
}

// The positions that the mapping leads through from `start`, until it comes back there.
pub fn Permutation.cycle_from(self, start: Int) -> List<Int> {
  require 0 <= start < @size()
  claim never panics
  claim terminates
  claim result.size > 0 and result[0] == start
  claim every i, position in result { 0 <= position < @size() and (i == 0 or position != start) }
  claim every i in 1..result.size { @forward(result[i - 1]) == result[i] }
  claim @forward(result[result.size - 1]) == start

  var cycle: List<Int> = [start], at = @forward(start)
  proof mapping.walk_comes_back(@destinations, start)
  while at != start {
    invariant 1 <= cycle.size <= cycle_length(@destinations, start)
    invariant at == walk(@destinations, start, cycle.size)
    decreases cycle_length(@destinations, start) - cycle.size

    cycle.push(at)
    at = @forward(at)
  }

  cycle
}

// Every cycle, including those of one item. Each starts at its lowest position, and they're in
// order of those. That takes at least 64 bits for each item, which each_cycle avoids.
pub fn Permutation.cycles(self) -> List<List<Int>> {
  claim never panics
  claim terminates
  claim every position in 0..@size() { result.sum(cycle => cycle.count_of(position)) == 1 }
  claim every cycle in result { @is_cycle_from_lowest(cycle) }
  claim every i in 1..result.size {
    result[i - 1].first() is some(a) and result[i].first() is some(b) and a < b
  }

  var cycles = List<List<Int>>(), tour = Tour.new(@destinations)
  proof mapping.cycles_start_lowest(@destinations)
  for start in 0..@size() {
    invariant tour.has_cycles_below(@destinations, start)
    invariant every position in 0..@size() {
      cycles.sum(cycle => cycle.count_of(position))
        == Int(cycle_of(@destinations, position) < start)
    }

    invariant every cycle in cycles {
      @is_cycle_from_lowest(cycle) and cycle.size > 0 and cycle[0] < start
    }

    if tour.has_passed(start) { continue }
    var cycle = List<Int>()
    _ = tour.go_around(@destinations, start, (steps, position) => {
      // The list is the walk so far.
      invariant cycle.size == steps
        and every i, earlier in cycle { earlier == walk(@destinations, start, i) }

      cycle.push(position)
    })

    proof lap_is_a_cycle(self, start, cycle)
    cycles.push(cycle)
  }

  cycles
}

// Each position leads to the next, and the last leads back to the first, which is the lowest.
pub spec fn Permutation.is_cycle_from_lowest(self, cycle: [Int]) -> Bool {
  opaque

  cycle.size > 0
    and (every position in cycle { 0 <= position < @size() })
    and (every i in 1..cycle.size { @forward(cycle[i - 1]) == cycle[i] and cycle[0] < cycle[i] })
    and @forward(cycle[cycle.size - 1]) == cycle[0]
}

// The lowest position that the mapping leads to from this one, in any number of steps.
pub spec fn Permutation.cycle_start(self, position: Int) -> Int {
  cycle_of(@destinations, position)
}

// The fewest steps that bring a position back to itself.
pub spec fn Permutation.cycle_length(self, position: Int) -> Int {
  cycle_length(@destinations, position)
}

// Calls `visit` with each cycle's lowest position and its length, lowest first, until it fails. It
// needs about two bits of scratch space for each item.
pub fn Permutation.each_cycle<E>(self, visit: fn(Size, Size) fails E) fails E {
  claim before report_cycle(start, length, _) {
    start < @size() and start == @cycle_start(start) and length == @cycle_length(start)
  }

  claim before report_cycle(start, _, _) {
    every report_cycle(earlier, _, _) returned _ { earlier < start }
  }

  claim if succeeds {
    every start in 0..@size() {
      start != @cycle_start(start) or report_cycle(start, _, _) returned _
    }
  }

  var tour = Tour.new(@destinations)
  proof mapping.cycles_start_lowest(@destinations)
  for start in 0..@size() {
    invariant tour.has_cycles_below(@destinations, start)

    if tour.has_passed(start) { continue }
    report_cycle(start, tour.go_around(@destinations, start, (_, _) => {}), visit)
  }
}

pub fn Permutation.shortcut_count(self) -> Size {
  spec on_long_cycles =
    range_list(0, @size()).count(position => @cycle_length(position) >= @spacing())

  claim never panics
  claim result == range_list(0, @size()).count(position => @has_shortcut(position))
  claim on_long_cycles <= result * @spacing() <= 2 * on_long_cycles
  claim RankedSet.count_in never called  // It doesn't count them again.

  proof shortcuts.bounds_count(@shortcuts, @destinations)
  @shortcuts.count()
}

pub spec fn Permutation.has_shortcut(self, position: Int) -> Bool { @shortcuts.holds(position) }

// About how much the mapping and its shortcuts take, with the room that dropped items have left. It
// leaves out the allocator's spare room.
pub fn Permutation.memory_bytes(self) -> Int {
  claim Packed.memory_bytes never called  // It visits no block of shortcuts.

  packed.bytes_for(@room, @destinations.width) + @shortcuts.memory_bytes(@room)
}

// The list that from_list would take. It has 64 bits for each item.
pub fn Permutation.to_list(self) -> List<Int> {
  claim never panics
  claim result.size == @size() and every item, position in result { position == @forward(item) }

  List<Int>.filled_by(@size(), item => @forward(item))
}

// They have the same reordering and spacing, and shortcuts at the same positions.
pub spec fn Permutation.is_copy_of(self, other: Permutation) -> Bool {
  @destinations.is_same_as(other.destinations)
    and @shortcuts.matches(other.spacing(), other.shortcuts.previous.keys)
}

// each_cycle calls its closure through this, so that its claims can name those calls.
inline fn report_cycle<E>(start: Size, length: Size, visit: fn(Size, Size) fails E) fails E {
  visit(start, length)
}

fn Permutation.check_size(self, size: Size) {
  if size != @size() { fail WrongSize { expected: @size(), actual: size } }
}

fn with_shortcuts(take destinations: Packed, spacing: Spacing) -> Permutation {
  proved require is_one_to_one(destinations) and destinations.size <= 1 << destinations.width
  proved require destinations.width == packed.width_below(destinations.size)
  claim identical(result.destinations, old destinations) and result.spacing() == spacing

  laid = Shortcuts.new(destinations, spacing)
  Permutation { room: destinations.size, destinations, shortcuts: laid }
}

// Refuses what from_fn would. Calling that would pack a second table.
fn check_positions(destinations: Packed) fails NotAPermutation {
  spec size = destinations.size

  claim never panics
  claim terminates
  claim succeeds == is_one_to_one(destinations)
  claim if fails :missing(position) {
    position < size and every item in 0..size { destinations.at(item) != position }
  }

  claim if fails :repeated(position) {
    position < size and any second in 0..size {
      destinations.at(second) == position
        and any first in 0..second { destinations.at(first) == position }
    }
  }

  var seen = set_with_room(destinations.size), has_stray = false
  spec var placed = List<Int>()
  for item in 0..destinations.size {
    invariant every position in 0..size { seen.has(position) == placed.has(position) }
    invariant if has_stray {
      placed.size < item and not is_one_to_one(destinations)
    } else {
      placed.size == item
    }

    invariant if not has_stray {
      every a in 0..item {
        destinations.at(a) < size
          and seen.has(destinations.at(a))
          and every b in 0..a { destinations.at(a) != destinations.at(b) }
      }
    }

    invariant every position in 0..size {
      seen.has(position) == any earlier in 0..item { destinations.at(earlier) == position }
    }

    position = destinations.get(item)
    if position >= destinations.size {
      has_stray = true
      continue
    }

    if not seen.add(position) { fail :repeated(position) }
    spec placed = placed + [position]
  }

  if has_stray {
    absent = lowest_absent(seen)
    prove absent < size by {
      if absent >= size {
        pigeonhole(range_list(0, size), position => position, placed)
      }
    }

    fail :missing(absent)
  }
}

fn lowest_absent(set: BitSet) -> Size {
  claim not set.has(result) and every lower in 0..result { set.has(lower) }

  var number: Size = 0
  while set.has(number) { number += 1 }
  number
}

// The set has all of each cycle or none of it, and has every position below `start`.
spec fn has_whole_cycles(set: BitSet, destinations: Packed, start: Int) -> Bool {
  (every i in 0..start { set.has(i) })
    and every i in 0..destinations.size { set.has(i) == set.has(destinations.at(i)) }
}

// The same, except that it has the cycle of `start` only up to just before `at`.
spec fn has_cycle_up_to(set: BitSet, destinations: Packed, start: Int, at: Int) -> Bool {
  at < destinations.size
    and not set.has(at)
    and (at == start or set.has(start))
    and (every i in 0..start { set.has(i) })
    and every i in 0..destinations.size {
      set.has(i)
        == (destinations.at(i) != start
          and (destinations.at(i) == at or set.has(destinations.at(i))))
    }
}
