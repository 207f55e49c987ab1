// The shortcuts that let a permutation be followed backward.
//
// A shortcut leads to the one before it on its cycle. A cycle that's shorter than the spacing has
// none. On any other, the gap from one shortcut to the next is at most the spacing, which bounds a
// lookup, and at least half of it, which bounds their memory.

import bitset { BitSet }
import ./mapping { cycle_length, cycle_of, distance, is_one_to_one, walk }
import ./packed { Packed }
import ./scout { Scout }
import ./sparse { SparseMap }

part layout, proofs/gaps, proofs/swapping

pub type Spacing = Size where it >= 1

// Each method has to be given the mapping that the shortcuts were made for, as `next`.
pub type Shortcuts { pub readonly spacing: Spacing, previous: SparseMap }

// What a backward lookup found, and how many times it followed the mapping.
pub data Lookup { item: Size, steps: Size }

pub fn Shortcuts.new(next: Packed, spacing: Spacing) -> Shortcuts {
  claim result.spacing == spacing

  var shortcuts = Shortcuts { spacing, previous: SparseMap.new(next.size) }
  var visited = BitSet.new(), scout = Scout.new(next)
  for start in 0..next.size {
    if not visited.has(start) {
      shortcuts.lay(next, start, position => {
        visited.add(position)
        scout.pass(next, position)
      })
    }
  }

  shortcuts
}

// Walks forward to the first shortcut, which leads back to before `position`, and then walks
// forward again. The two walks add up to one gap.
pub fn Shortcuts.look_back(self, next: Packed, position: Size) -> Lookup {
  claim result.item < next.size and next.at(result.item) == position
  claim 1 <= result.steps <= @spacing

  var at = position, has_jumped = false
  for steps in 1..=@spacing {
    if not has_jumped and @previous.has(at) {
      at = @previous.get(at)
      has_jumped = true
    }

    following = next.get(at)
    if following == position { return Lookup { item: at, steps } }
    at = following
  }

  panic("no gap between shortcuts is longer than the spacing")
}

// Swaps two entries of the mapping, which splits a cycle or joins two. That cuts only the gaps
// that the entries are in, so only those are laid again, however long the cycles are.
pub fn Shortcuts.swap_entries(edit self, edit next: Packed, a: Size, b: Size) {
  claim @spacing == old @spacing and next.is_swap_of(old next, a, b)

  gap_starts = [@gap_start(next, a), @gap_start(next, b)]
  next.swap(a, b)

  // Laying the first gap may take in the second, and remove its shortcut.
  for gap_start in gap_starts {
    if gap_start is some(start) and @previous.has(start) {
      @lay(next, start, _ => {})
    }
  }

  // Two short cycles may have become a long one. One that's cut from inside a gap is always short.
  if gap_starts is [none, none] {
    @lay(next, a, _ => {})
  }
}

pub fn Shortcuts.count(self) -> Size { @previous.count() }

pub fn Shortcuts.memory_bytes(self) -> Int { @previous.memory_bytes() }

// The last shortcut at or before a position, or none if its cycle has none.
fn Shortcuts.gap_start(self, next: Packed, position: Size) -> Size? {
  var at = position
  loop {
    at = next.get(at)
    if @previous.has(at) { return @previous.get(at) }
    if at == position { return none }
  }
}

// Lays shortcuts from `start` up to the next one that's far enough away to keep, or else all the
// way around. `start` has to be a shortcut, unless its cycle has none. It calls `visit` with each
// position that it walks to.
fn Shortcuts.lay(edit self, next: Packed, start: Size, visit: fn(Size)) {
  claim @spacing == old @spacing

  var at = start, last = start, gap = 0
  loop {
    at = next.get(at)
    visit(at)
    gap += 1
    if at == start { break }
    if @previous.has(at) {
      if last != start or gap >= @min_gap() { break }
      @previous.remove(at)
    } else if gap == @spacing {
      @previous.put(at, last)
      (last, gap) = (at, 0)
    }
  }

  is_short_cycle = at == start and last == start and gap < @spacing
  if is_short_cycle {
    @previous.remove(start)
    return
  }

  if gap < @min_gap() { last = @move_back(next, last) }
  @previous.put(at, last)
}

// Moves a shortcut from the end of a full gap to its middle, and returns where that is.
fn Shortcuts.move_back(edit self, next: Packed, shortcut: Size) -> Size {
  earlier = @previous.get(shortcut)
  var middle = earlier
  for _ in 0..@min_gap() { middle = next.get(middle) }
  @previous.remove(shortcut)
  @previous.put(middle, earlier)
  middle
}

fn Shortcuts.min_gap(self) -> Int { @spacing.ceil_div(2) }
